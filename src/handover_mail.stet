// The mail that tells each person what the other has done about a handover.
import error
import json { Json }
import smtp
import time { Date }
import zone
import server/backend { Tx }
import server/jobs
import server/mail
import server/rate
import ../share/schedule { Minute, time_at }
import ./access
import ./account
import ./account_mail
import ./handover { Handover, Stage }
import ./state { database, State }

pub type Event = proposed | confirmed | declined | called_off | completed | wrote

Event is Json

// The subject, and what the other person has done.
table wording(event: Event) -> (Str, Str) {
  :proposed   => ("Can you make this handover?", "has proposed a handover")
  :confirmed  => ("Your handover is confirmed", "has confirmed your handover")
  :declined   => ("Your proposal was declined", "has declined your proposal")
  :called_off => ("A handover is off", "has called off this handover")
  :completed  => ("Handed over", "says that this has been handed over")
  :wrote      => ("A message about your handover", "has left you a message about this handover")
}

// A buyer's first proposal for an item is number 1.
data Proposal { item_id: Text, buyer_id: Text, number: Int }

Proposal is Json

// This is saved with the change that caused it, so it's sent even after a crash.
data Letter {
  event: Event,
  from_id: Text,
  to_id: Text,
  title: Text,
  spot_id: Text,
  date: Date,
  start: Minute,
  proposal: Proposal? = none,  // Letters that an earlier release queued have none.
  is_unasked: Bool = false,  // It's from a buyer, about something that the seller hasn't agreed to.
}

Letter is Json { is_saved = true }

data Letters {}

Letters is jobs.Queue {
  name = "handover_mail"
  Value = Letter
}

// Queues a mail to whichever of the two didn't make this change.
pub fn tell_other(edit tx: Tx, about: Handover, event: Event) {
  meeting = about.terms.meeting
  to_id = about.other_than(tx.user_id)
  letter = Letter {
    event,
    from_id: tx.user_id,
    to_id,
    title: about.terms.details.title,
    spot_id: meeting.spot_id,
    date: meeting.date,
    start: meeting.from,
    proposal: Proposal {
      item_id: about.item_id,
      buyer_id: about.buyer_id,
      number: about.proposal_count,
    },
    is_unasked: to_id == about.seller_id and about.stage is :proposed,
  }

  Letters {}.add(edit tx, to_id, letter)
}

// Sends what's queued until the server stops.
pub fn send_queued() {
  // Otherwise a letter could be overtaken after it had been found to be up to date.
  options = jobs.Options { max_concurrent_per_owner: 1 }
  Letters {}.run_calls(database, :one_peer, job => {
    if not is_one_too_many(job) { send(job.value) }
  }, options)
}

// This is for each buyer and seller. It's enough for all the proposals and messages for one item.
const unasked_mail = rate.Rate { name: "unasked_mail", n: 50, per: 24h }

fn is_one_too_many(job: jobs.Job<Letter>) -> Bool {
  Letter { from_id, to_id, is_unasked, .. } = job.value
  is_unasked and job.earlier_tries == 0 and not rate.spend(unasked_mail, "{from_id} {to_id}", 1)
}

fn send(letter: Letter) {
  // The board works without mail, and account_mail has logged what's wrong with the settings.
  (mailer, site_url) = account_mail.read_settings() catch _ { return }
  member = database.members().get(letter.to_id) else return
  if member.disabled { return }

  address =
    smtp.Address.parse_international(member.name) else fail jobs.give_up(error.other("bad address"))
  link: Href = "{site_url}/handovers"
  var message = smtp.Mail {
    sender: smtp.Mailbox { name: "Already Passing By", address: mailer.sender },
    to: [smtp.Mailbox { name: "", address }],
    subject: wording(letter.event).0,
    text: "{summary(database.state(), letter)}\n\n{link}\n",
  }

  if is_overtaken(database.state(), letter) {
    message.subject = "An earlier step in your handover"
    message.text = "{overtaken_warning}\n\n{message.text}"
  }

  jobs.require_sent(mail.try_send_smtp(mailer.relay, "", message))
}

const overtaken_warning = "This handover has changed again. The link shows how it stands now."

// A letter that has to be tried again can arrive after a later one.
fn is_overtaken(db: State, letter: Letter) -> Bool {
  Proposal { item_id, buyer_id, number } = letter.proposal else return false
  (stage, latest_number) = access.progress(db, letter.to_id, item_id, buyer_id)
    else panic("a letter goes to the buyer or the seller, and a handover is never removed")
  number != latest_number or not is_news(letter.event, stage)
}

table is_news(event: Event, stage: Stage) -> Bool {
  :proposed   | :proposed      => true
  :confirmed  | :confirmed     => true
  :declined   | :declined      => true
  :called_off | :called_off(_) => true
  :completed  | :completed     => true
  :wrote      | _              => true
  _           | _              => false
}

fn summary(db: State, letter: Letter) -> Text {
  spot = db.spots.get(letter.spot_id) else panic("a spot is never removed")
  start = zone.format("%A, %B %-d at %H:%M", letter.date.at(time_at(letter.start)))
  """
    {account.name_of(db, letter.from_id)} {wording(letter.event).1}:

    {letter.title}
    {spot.details.name}, {start}
    """
}
