// The mail that tells each person what the other has done about a handover.
import error
import json { Json }
import smtp
import time { Date }
import zone
import server/backend { Tx }
import server/jobs
import server/mail
import ../share/schedule { Minute, time_at }
import ./account
import ./account_mail
import ./handover { Handover }
import ./state { database, State }

pub type Event = proposed | confirmed | declined | called_off | completed | wrote

Event is Json

// The subject, and what the other person has done.
table wording(event: Event) -> (Str, Str) {
  :proposed   => ("Can you make this handover?", "has proposed a handover")
  :confirmed  => ("Your handover is confirmed", "has confirmed your handover")
  :declined   => ("Your proposal was declined", "has declined your proposal")
  :called_off => ("A handover is off", "has called off this handover")
  :completed  => ("Handed over", "says that this has been handed over")
  :wrote      => ("A message about your handover", "has left you a message about this handover")
}

// This is saved with the change that caused it, so it's sent even after a crash.
data Letter {
  event: Event,
  from_id: Text,
  to_id: Text,
  title: Text,
  spot_id: Text,
  date: Date,
  start: Minute,
}

Letter is Json { is_saved = true }

data Letters {}

Letters is jobs.Queue {
  name = "handover_mail"
  Value = Letter
}

// Queues a mail to whichever of the two didn't make this change.
pub fn tell_other(edit tx: Tx, about: Handover, event: Event) {
  meeting = about.terms.meeting
  to_id = about.other_than(tx.user_id)
  letter = Letter {
    event,
    from_id: tx.user_id,
    to_id,
    title: about.terms.details.title,
    spot_id: meeting.spot_id,
    date: meeting.date,
    start: meeting.from,
  }

  Letters {}.add(edit tx, to_id, letter)
}

// Sends what's queued until the server stops.
pub fn send_queued() {
  Letters {}.run_calls(database, :one_peer, job => send(job.value))
}

fn send(letter: Letter) {
  // The board works without mail, and account_mail has logged what's wrong with the settings.
  (mailer, site_url) = account_mail.read_settings() catch _ { return }
  member = database.members().get(letter.to_id) else return
  if member.disabled { return }

  address =
    smtp.Address.parse_international(member.name) else fail jobs.give_up(error.other("bad address"))
  link: Href = "{site_url}/handovers"
  message = smtp.Mail {
    sender: smtp.Mailbox { name: "Already Passing By", address: mailer.sender },
    to: [smtp.Mailbox { name: "", address }],
    subject: wording(letter.event).0,
    text: "{summary(database.state(), letter)}\n\n{link}\n",
  }

  jobs.require_sent(mail.try_send_smtp(mailer.relay, "", message))
}

fn summary(db: State, letter: Letter) -> Text {
  spot = db.spots.get(letter.spot_id) else panic("a spot is never removed")
  start = zone.format("%A, %B %-d at %H:%M", letter.date.at(time_at(letter.start)))
  """
    {account.name_of(db, letter.from_id)} {wording(letter.event).1}:

    {letter.title}
    {spot.details.name}, {start}
    """
}
