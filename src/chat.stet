// The notes that a buyer and a seller leave each other, such as "I'll have a red umbrella".
import calls
import server/backend { Tx, User }
import ./access
import ./arranging
import ./handover { Handover }
import ./handover_mail { tell_other }
import ./state { State }

pub type MessageText = handover.MessageText
pub data Message { is_mine: Bool, text: Text, sent_at: Moment }

// This is for each person, so that neither can use up the other's share.
const max_messages = 30

pub fn shown(user: User, saved: Handover) -> List<Message> {
  own_side = access.side(user, saved)
  saved.messages.map(message => Message {
    is_mine: message.by == own_side,
    text: message.text,
    sent_at: message.sent_at,
  })
}

export mutation send(user: User, edit db: State, edit tx: Tx, id: Text, text: MessageText) {
  var saved = access.own_handover(db, user, id)
  if access.step_refusal(user, saved, :write, db.clock(tx.now)) is some(reason) {
    fail calls.forbidden(reason)
  }

  by = access.side(user, saved)
  if saved.messages.count(message => message.by == by) >= max_messages {
    fail calls.invalid("You can send up to {max_messages} messages about one handover.")
  }

  saved.messages.push(handover.Message { by, text, sent_at: tx.now })
  tell_other(edit tx, saved, :wrote)
  arranging.save(edit db, id, saved)
}
