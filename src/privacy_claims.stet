// Proves that nobody can learn about a stranger's handover by trying to take a step with it.
// Nothing calls this code.
import calls { Seen }
import server/backend { Tx, User }
import ./arranging { Plan }
import ./chat { MessageText }
import ./state { State }

// Every mutation that names a handover. Add a case for each new one.
pub type Attempt = confirm | decline | call_off | complete | write(MessageText)

// They get the refusal that they'd get if there were no such handover, whatever is in it.
pub fn stranger_learns_nothing(
  user: User,
  edit db: State,
  edit tx: Tx,
  guess: Seen<Plan>,
  attempt: Attempt,
) -> ProofOnly<Bool> fails nothing {
  spec saved = (old db).saved_handover(guess.value.id)
  claim if saved?.buyer_id != user.id and saved?.seller_id != user.id { result }

  with_it = refusal(() => make(user, edit db, edit tx, guess, attempt))
  db.handovers.remove(guess.value.id)
  without_it = refusal(() => make(user, edit db, edit tx, guess, attempt))
  proof_only(with_it is not none and identical(with_it, without_it))
}

fn make(user: User, edit db: State, edit tx: Tx, guess: Seen<Plan>, attempt: Attempt) {
  match attempt {
    :confirm => arranging.confirm(user, edit db, edit tx, guess)
    :decline => arranging.decline(user, edit db, edit tx, guess)
    :call_off => arranging.call_off(user, edit db, edit tx, guess)
    :complete => arranging.complete(user, edit db, edit tx, guess)
    :write(text) => chat.send(user, edit db, edit tx, guess.value.id, text)
  }
}

fn refusal<E>(call: fn() fails E) -> E? {
  call() catch failure { return failure }
  none
}
