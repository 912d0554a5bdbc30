// Proves that nobody can learn about a stranger's handover by trying to take a step with it, or
// about someone's week from the words of a warning. Nothing calls this code.
import calls { Seen }
import server/backend { Tx, User }
import server/private_rows { Private }
import ../share/schedule { Meeting }
import ./agenda
import ./arranging { Plan }
import ./chat { MessageText }
import ./handover { Handover }
import ./moving { Move }
import ./routine { Routine }
import ./state { State }

// Every export that names a handover. Add a case for each new one.
pub type Attempt =
  | confirm
  | decline
  | call_off
  | undo
  | complete
  | write(MessageText)
  | see_overlaps
  | suggest(Meeting)
  | accept(Meeting, Int)
  | turn_down(Meeting, Int)
  | take_back(Meeting, Int)

// They get the refusal that they'd get if there were no such handover, whatever is in it.
pub fn stranger_learns_nothing(
  user: User,
  edit db: State,
  edit tx: Tx,
  guess: Seen<Plan>,
  attempt: Attempt,
) -> ProofOnly<Bool> fails nothing {
  spec saved = (old db).saved_handover(guess.value.id)
  claim if saved?.buyer_id != user.id and saved?.seller_id != user.id { result }

  with_it = refusal(() => make(user, edit db, edit tx, guess, attempt))
  db.handovers.remove(guess.value.id)
  without_it = refusal(() => make(user, edit db, edit tx, guess, attempt))
  proof_only(with_it is not none and identical(with_it, without_it))
}

fn make(user: User, edit db: State, edit tx: Tx, guess: Seen<Plan>, attempt: Attempt) {
  match attempt {
    :confirm => arranging.confirm(user, edit db, edit tx, guess)
    :decline => arranging.decline(user, edit db, edit tx, guess)
    :call_off => arranging.call_off(user, edit db, edit tx, guess)
    :undo => arranging.undo(user, edit db, edit tx, guess)
    :complete => arranging.complete(user, edit db, edit tx, guess)
    :write(text) => chat.send(user, edit db, edit tx, guess.value.id, text)
    :see_overlaps => _ = moving.overlaps(user, db, tx.now, guess.value.id)
    :suggest(meeting) => moving.suggest(user, edit db, edit tx, guess, meeting)
    :accept(meeting, number) => moving.accept(user, edit db, edit tx, move(guess, meeting, number))
    :turn_down(meeting, number) =>
      moving.turn_down(user, edit db, edit tx, move(guess, meeting, number))
    :take_back(meeting, number) =>
      moving.take_back(user, edit db, edit tx, move(guess, meeting, number))
  }
}

fn move(guess: Seen<Plan>, meeting: Meeting, number: Int) -> Seen<Move> {
  Seen.of(Move { plan: guess.value, meeting, number })
}

fn refusal<E>(call: fn() fails E) -> E? {
  call() catch failure { return failure }
  none
}

// Any two weeks of the other person's give the same warning, if the handover fits both or neither.
pub fn warning_never_says_why(
  user: User,
  edit db: State,
  saved: Handover,
  week: Routine,
  other_week: Routine,
) -> ProofOnly<Bool> {
  claim if week.covers(saved.terms.meeting) == other_week.covers(saved.terms.meeting) { result }

  them = saved.other_than(user.id)
  db.routines.put(them, Private(them, week))
  first = agenda.warning(db, user, saved)
  db.routines.put(them, Private(them, other_week))
  proof_only(agenda.warning(db, user, saved) == first)
}
