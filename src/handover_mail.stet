// The mail that tells each person what the other has done about a handover.
import error
import json { Json }
import smtp
import time { Date }
import zone
import server/backend { Tx }
import server/jobs
import server/mail
import server/rate
import ../share/direction { isolated }
import ../share/schedule { Meeting, Minute, time_at }
import ./access
import ./account
import ./account_mail
import ./handover { Handover, Stage }
import ./state { database, State }

pub type Event =
  | proposed
  | confirmed
  | declined
  | called_off
  | completed
  | wrote
  | suggested
  | accepted
  | turned_down
  | taken_back
  | proposal_back
  | handover_back

Event is Json

// The subject, and what the other person has done.
table wording(event: Event) -> (Str, Str) {
  :proposed      => ("Can you make this handover?", "has proposed a handover")
  :confirmed     => ("Your handover is confirmed", "has confirmed your handover")
  :declined      => ("Your proposal was declined", "has declined your proposal")
  :called_off    => ("A handover is off", "has called off this handover")
  :completed     => ("Handed over", "says that this has been handed over")
  :wrote         => ("A message about your handover", "has left you a message about this handover")
  :suggested     => ("Can you make another time?", "has suggested another time")
  :accepted      => ("Your suggestion was accepted", "has accepted the time that you suggested")
  :turned_down   => ("Your suggestion was turned down", "has turned down the time that you suggested")
  :taken_back    => ("A suggestion was taken back", "has taken back the time that they suggested")
  :proposal_back => ("A proposal is back", "has brought back this proposal, which isn't confirmed yet")
  :handover_back => ("Your handover is back on", "has brought back this handover, which is confirmed again")
}

// How far the handover had got. A buyer's first proposal for an item is number 1.
data Proposal {
  item_id: Text,
  buyer_id: Text,
  number: Int,
  suggestion_count: Int = 0,
  move_count: Int = 0,
  was_confirmed: Bool = false,
  undo_count: Int = 0,
}

Proposal is Json

data Appointment { spot_id: Text, date: Date, start: Minute }

Appointment is Json

// This is saved with the change that caused it, so it's sent even after a crash.
data Letter {
  event: Event,
  from_id: Text,
  to_id: Text,
  title: Text,
  spot_id: Text,
  date: Date,
  start: Minute,
  proposal: Proposal? = none,  // Letters that an earlier release queued have none.
  is_unasked: Bool = false,  // It's from a buyer, about something that the seller hasn't agreed to.
  suggested: Appointment? = none,
}

Letter is Json { is_saved = true }

data Letters {}

Letters is jobs.Queue {
  name = "handover_mail"
  Value = Letter
}

// Queues a mail to whichever of the two didn't make this change.
pub fn tell_other(edit tx: Tx, about: Handover, event: Event, suggested: Meeting? = none) {
  meeting = about.terms.meeting
  to_id = about.other_than(tx.user_id)
  letter = Letter {
    event,
    from_id: tx.user_id,
    to_id,
    title: about.terms.details.title,
    spot_id: meeting.spot_id,
    date: meeting.date,
    start: meeting.from,
    proposal: Proposal {
      item_id: about.item_id,
      buyer_id: about.buyer_id,
      number: about.proposal_count,
      suggestion_count: about.suggestion_count(),
      move_count: about.move_count,
      was_confirmed: about.stage is :confirmed,
      undo_count: about.undo_count(),
    },
    is_unasked: to_id == about.seller_id
      and about.stage is :proposed
      and event is not :accepted | :turned_down,
    suggested: suggested.map(it => Appointment {
      spot_id: it.spot_id,
      date: it.date,
      start: it.from,
    }),
  }

  Letters {}.add(edit tx, to_id, letter)
}

// Sends what's queued until the server stops.
pub fn send_queued() {
  // Otherwise a letter could be overtaken after it had been found to be up to date.
  options = jobs.Options { max_concurrent_per_owner: 1 }
  Letters {}.run_calls(database, :one_peer, job => {
    if not is_one_too_many(job) { send(job.value) }
  }, options)
}

// This is for each buyer and seller. It's enough for one item's proposals, messages and undos.
const unasked_mail = rate.Rate { name: "unasked_mail", n: 50, per: 24h }

fn is_one_too_many(job: jobs.Job<Letter>) -> Bool {
  Letter { from_id, to_id, is_unasked, .. } = job.value
  is_unasked and job.earlier_tries == 0 and not rate.spend(unasked_mail, "{from_id} {to_id}", 1)
}

fn send(letter: Letter) {
  // The board works without mail, and account_mail has logged what's wrong with the settings.
  (mailer, site_url) = account_mail.read_settings() catch _ { return }
  member = database.members().get(letter.to_id) else return
  if member.disabled { return }

  address =
    smtp.Address.parse_international(member.name) else fail jobs.give_up(error.other("bad address"))
  link: Href = "{site_url}/handovers"
  var message = smtp.Mail {
    sender: smtp.Mailbox { name: "Already Passing By", address: mailer.sender },
    to: [smtp.Mailbox { name: "", address }],
    subject: wording(letter.event).0,
    text: "{summary(database.state(), letter)}\n\n{link}\n",
  }

  if is_overtaken(database.state(), letter) {
    message.subject = "An earlier step in your handover"
    message.text = "{overtaken_warning}\n\n{message.text}"
  }

  jobs.require_sent(mail.try_send_smtp(mailer.relay, "", message))
}

const overtaken_warning = "This handover has changed again. The link shows how it stands now."

// A letter that has to be tried again can arrive after a later one.
fn is_overtaken(db: State, letter: Letter) -> Bool {
  sent = letter.proposal else return false
  latest = access.progress(db, letter.to_id, sent.item_id, sent.buyer_id)
    else panic("a letter goes to the buyer or the seller, and a handover is never removed")
  if sent.number != latest.proposal_count { return true }
  if letter.event is :wrote { return sent.move_count != latest.move_count }

  // Even a confirmation that still stands could be taken for the answer to a later suggestion.
  sent.suggestion_count != latest.suggestion_count
    or sent.undo_count != latest.undo_count
    or not is_news(letter.event, latest.stage, latest.has_suggestion, sent.was_confirmed)
}

table is_news(event: Event, stage: Stage, has_suggestion: Bool, was_confirmed: Bool) -> Bool {
  :proposed or :proposal_back | :proposed      | _    | _    => true
  :confirmed or :accepted     | :confirmed     | _    | _    => true
  :handover_back              | :confirmed     | _    | _    => true
  :declined                   | :declined      | _    | _    => true
  :called_off                 | :called_off(_) | _    | _    => true
  :completed                  | :completed     | _    | _    => true
  :suggested                  | _              | true | _    => true
  :turned_down or :taken_back | :proposed      | _    | _    => true
  :turned_down or :taken_back | :confirmed     | _    | true => true
  _                           | _              | _    | _    => false
}

fn summary(db: State, letter: Letter) -> Text {
  """
    {isolated(account.name_of(db, letter.from_id))} {wording(letter.event).1}:

    {letter.title}
    {times(db, letter)}
    """
}

fn times(db: State, letter: Letter) -> Text {
  Letter { spot_id, date, start, .. } = letter
  own = appointment_text(db, Appointment { spot_id, date, start })
  suggested = appointment_text(db, letter.suggested else return own)
  if letter.event is :accepted {
    "Now confirmed for: {suggested}\nInstead of: {own}"
  } else {
    "Present time: {own}\nSuggested time: {suggested}"
  }
}

fn appointment_text(db: State, at: Appointment) -> Text {
  spot = db.spots.get(at.spot_id) else panic("a spot is never removed")
  start = zone.format("%A, %B %-d at %H:%M", at.date.at(time_at(at.start)))
  "{isolated(spot.details.name)}, {start}"
}
