// The mail that tells each person what the other has done about a handover.
import error
import format { Flat }
import json { Json }
import smtp
import time { Date }
import zone
import server/backend { Tx }
import server/jobs
import server/mail
import server/rate
import ../share/direction { isolated }
import ../share/schedule { Meeting, Minute, time_at }
import ./access
import ./account
import ./account_mail
import ./handover { Handover, Side, Stage }
import ./progress { Counts, Progress }
import ./state { database, State }

pub type Event =
  | proposed
  | confirmed
  | declined
  | called_off
  | completed
  | wrote
  | suggested
  | accepted
  | turned_down
  | taken_back
  | proposal_back
  | handover_back

Event is Json

// The subject, and what the other person has done.
table wording(event: Event) -> (Str, Str) {
  :proposed      => ("Can you make this handover?", "has proposed a handover")
  :confirmed     => ("Your handover is confirmed", "has confirmed your handover")
  :declined      => ("Your proposal was declined", "has declined your proposal")
  :called_off    => ("A handover is off", "has called off this handover")
  :completed     => ("Handed over", "says that this has been handed over")
  :wrote         => ("A message about your handover", "has left you a message about this handover")
  :suggested     => ("Can you make another time?", "has suggested another time")
  :accepted      => ("Your suggestion was accepted", "has accepted the time that you suggested")
  :turned_down   => ("Your suggestion was turned down", "has turned down the time that you suggested")
  :taken_back    => ("A suggestion was taken back", "has taken back the time that they suggested")
  :proposal_back => ("A proposal is back", "has brought back this proposal, which isn't confirmed yet")
  :handover_back => ("Your handover is back on", "has brought back this handover, which is confirmed again")
}

// Which handover a letter is about, and how it stood when that was written.
data Snapshot { item_id: Text, buyer_id: Text, counts: Flat<Counts>, was_confirmed: Bool = false }

Snapshot is Json

data Appointment { spot_id: Text, date: Date, start: Minute }

Appointment is Json

fn Appointment.of(meeting: Meeting) -> Appointment {
  Appointment { spot_id: meeting.spot_id, date: meeting.date, start: meeting.from }
}

// This is saved with the change that caused it, so it's sent even after a crash. `Flat` and `as`
// keep it in the form that earlier releases queued.
data Letter {
  event: Event,
  from_id: Text,
  to_id: Text,
  title: Text,
  present: Flat<Appointment>,
  snapshot: Snapshot? = none,  // Letters that an earlier release queued have none.
  is_unasked: Bool = false,  // It's from a buyer, about something that the seller hasn't agreed to.
  suggested: Appointment? = none,
}

Letter is Json {
  is_saved = true
  snapshot as "proposal"
}

data Letters {}

Letters is jobs.Queue {
  name = "handover_mail"
  Value = Letter
}

// Queues a mail to whichever of the two didn't make this change.
pub fn tell_other(edit tx: Tx, about: Handover, event: Event, suggested: Meeting? = none) {
  to_id = about.other_than(tx.user_id)
  letter = Letter {
    event,
    from_id: tx.user_id,
    to_id,
    title: about.terms.details.title,
    present: Flat(Appointment.of(about.terms.meeting)),
    snapshot: Snapshot {
      item_id: about.item_id,
      buyer_id: about.buyer_id,
      counts: Flat(Counts.of(about)),
      was_confirmed: about.stage is :confirmed,
    },
    is_unasked: to_id == about.seller_id
      and about.stage is :proposed
      and event is not :accepted | :turned_down,
    suggested: suggested.map(it => Appointment.of(it)),
  }

  Letters {}.add(edit tx, to_id, letter)
}

// Sends what's queued until the server stops.
pub fn send_queued() {
  // Otherwise a letter could be overtaken after it had been found to be up to date.
  options = jobs.Options { max_concurrent_per_owner: 1 }
  Letters {}.run_calls(database, :one_peer, job => {
    if not is_one_too_many(job) { send(job.value) }
  }, options)
}

// This is for each buyer and seller. It's enough for one item's proposals, messages and undos.
const unasked_mail = rate.Rate { name: "unasked_mail", n: 50, per: 24h }

fn is_one_too_many(job: jobs.Job<Letter>) -> Bool {
  Letter { from_id, to_id, is_unasked, .. } = job.value
  is_unasked and job.earlier_tries == 0 and not rate.spend(unasked_mail, "{from_id} {to_id}", 1)
}

fn send(letter: Letter) {
  // The board works without mail, and account_mail has logged what's wrong with the settings.
  (mailer, site_url) = account_mail.read_settings() catch _ { return }
  member = database.members().get(letter.to_id) else return
  if member.disabled { return }

  address =
    smtp.Address.parse_international(member.name) else fail jobs.give_up(error.other("bad address"))
  link: Href = "{site_url}/handovers"
  var message = smtp.Mail {
    sender: smtp.Mailbox { name: "Already Passing By", address: mailer.sender },
    to: [smtp.Mailbox { name: "", address }],
    subject: wording(letter.event).0,
    text: "{summary(database.state(), letter)}\n\n{link}\n",
  }

  if is_overtaken(database.state(), letter) {
    message.subject = "An earlier step in your handover"
    message.text = "{overtaken_warning}\n\n{message.text}"
  }

  jobs.require_sent(mail.try_send_smtp(mailer.relay, "", message))
}

const overtaken_warning = "This handover has changed again. The link shows how it stands now."

// A letter that has to be tried again can arrive after a later one. Any later step overtakes it,
// since even a confirmation that still stands could be taken for the answer to a later suggestion.
// But a message is still worth reading until the handover has a new time.
fn is_overtaken(db: State, letter: Letter) -> Bool {
  snapshot = letter.snapshot else return false
  latest = access.progress(db, letter.to_id, snapshot.item_id, snapshot.buyer_id)
    else panic("a letter goes to the buyer or the seller, and a handover is never removed")
  told = progress_after(letter, snapshot)
  if letter.event is :wrote { latest.has_new_time_since(told) } else { latest != told }
}

// Where the letter's own step left the handover.
fn progress_after(letter: Letter, snapshot: Snapshot) -> Progress {
  var counts = copy snapshot.counts.value
  if letter.event is :accepted { counts.moves += 1 }  // It's written before the move.
  by: Side = if letter.from_id == snapshot.buyer_id { :buyer } else { :seller }
  stage = stage_after(letter.event, by, snapshot.was_confirmed)
  Progress { counts, stage, has_suggestion: letter.event is :suggested }
}

table stage_after(event: Event, by: Side, was_confirmed: Bool) -> Stage {
  :proposed or :proposal_back               | _           | _     => :proposed
  :confirmed or :accepted or :handover_back | _           | _     => :confirmed
  :declined                                 | _           | _     => :declined
  :called_off                               | _           | _     => :called_off(by)
  :completed                                | _           | _     => :completed
  :wrote or :suggested or :turned_down or :taken_back | _ | true  => :confirmed
  :wrote or :suggested or :turned_down or :taken_back | _ | false => :proposed
}

fn summary(db: State, letter: Letter) -> Text {
  """
    {isolated(account.name_of(db, letter.from_id))} {wording(letter.event).1}:

    {letter.title}
    {times(db, letter)}
    """
}

fn times(db: State, letter: Letter) -> Text {
  present = appointment_text(db, letter.present.value)
  suggested = appointment_text(db, letter.suggested else return present)
  if letter.event is :accepted {
    "Now confirmed for: {suggested}\nInstead of: {present}"
  } else {
    "Present time: {present}\nSuggested time: {suggested}"
  }
}

fn appointment_text(db: State, at: Appointment) -> Text {
  spot = db.spots.get(at.spot_id) else panic("a spot is never removed")
  start = zone.format("%A, %B %-d at %H:%M", at.date.at(time_at(at.start)))
  "{isolated(spot.details.name)}, {start}"
}
