// Agreeing on another time or spot for a handover, which stands as it was in the meantime.
part moving_claims

import calls { Seen }
import server/backend { Now, Tx, User }
import ../share/schedule { Meeting }
import ./access
import ./arranging { Plan }
import ./board { Overlap }
import ./handover { Handover, Suggestion }
import ./handover_mail { tell_other }
import ./meeting_specs { contains }
import ./obstacles { need_to_move }
import ./slots
import ./state { State }
import ./town_clock { TownClock }

// A suggestion and its handover, as someone saw them when they replied. The `number` tells it from
// an earlier one for the same time.
pub data Move { plan: Plan, meeting: Meeting, number: Int }

pub fn move_of(db: State, id: Str, saved: Handover, waiting: Suggestion) -> Move {
  plan = arranging.plan_of(db, id, saved)
  Move { plan, meeting: waiting.meeting, number: saved.suggestion_count() }
}

// What the user can suggest. The handover's own time isn't among the slots.
export query overlaps(user: User, db: State, now: Now, id: Text) -> List<Overlap> {
  // All that's shown is in both people's times, and each slot will have ten real minutes.
  claim if succeeds {
    every overlap in result {
      db.saved_handover(id) is some(deal)
        and access.could_meet(db, deal.buyer_id, deal.seller_id, overlap.whole, db.clock(now))
        and every slot in overlap.slots {
          contains(overlap.whole, slot) and db.clock(now).is_ahead(slot)
        }
    }
  }

  // Nobody is shown any through a handover that they couldn't move.
  claim if succeeds and not result.is_empty() {
    db.saved_handover(id) is some(deal) and access.is_movable_by(db, user, deal)
  }

  (saved, clock) = (access.own_handover(db, user, id), db.clock(now))
  access.handover_overlaps(db, user, saved, clock)
    .map(whole => with_other_slots(whole, saved.terms.meeting, clock))
    .filter(overlap => not overlap.slots.is_empty())
}

fn with_other_slots(whole: Meeting, present: Meeting, clock: TownClock) -> Overlap {
  claim result.whole == whole
  claim every slot in result.slots { contains(whole, slot) and clock.is_ahead(slot) }

  others = slots.within(whole, clock).filter(slot => slot != present)
  Overlap { whole, slots: others, skipped: slots.skipped(whole, clock) }
}

// This replaces the handover's suggestion, whichever of the two made that.
export mutation suggest(
  user: User,
  edit db: State,
  edit tx: Tx,
  seen: Seen<Plan>,
  meeting: Meeting,
) {
  var saved = arranging.as_seen(db, user, seen, :suggest, tx.now)

  // This comes first, or someone who is shown no overlaps could find them by trying times.
  if access.suggestion_refusal(db, user, saved, db.clock(tx.now)) is some(reason) {
    fail calls.forbidden(reason)
  }

  if meeting == saved.terms.meeting {
    fail calls.invalid("That's the time and spot that this handover already has.")
  }

  arranging.check_can_go_ahead(db, user, saved.at_meeting(meeting), need_to_move(saved), tx.now)
  by = access.side(user, saved)
  saved.suggestion = Suggestion { by, meeting }
  saved.suggestions_by(by) += 1
  tell_other(edit tx, saved, :suggested, suggested: meeting)
  arranging.save(edit db, seen.value.id, saved)
}

// This also confirms a proposal, since the seller has chosen the time and the buyer agrees to it.
export mutation accept(user: User, edit db: State, edit tx: Tx, seen: Seen<Move>) {
  saved = as_seen(db, user, seen, :answer)
  var moved = saved.at_meeting(seen.value.meeting)
  arranging.check_can_go_ahead(db, user, moved, need_to_move(saved), tx.now)
  moved.move_count += 1
  tell_other(edit tx, saved, :accepted, suggested: seen.value.meeting)
  arranging.save(edit db, seen.value.plan.id, moved.at_stage(:confirmed))
}

export mutation turn_down(user: User, edit db: State, edit tx: Tx, seen: Seen<Move>) {
  saved = as_seen(db, user, seen, :answer)
  tell_other(edit tx, saved, :turned_down, suggested: seen.value.meeting)
  arranging.save(edit db, seen.value.plan.id, Handover { ..saved, suggestion: none })
}

export mutation take_back(user: User, edit db: State, edit tx: Tx, seen: Seen<Move>) {
  saved = as_seen(db, user, seen, :take_back)
  tell_other(edit tx, saved, :taken_back, suggested: seen.value.meeting)
  arranging.save(edit db, seen.value.plan.id, Handover { ..saved, suggestion: none })
}

// Returns the saved handover, if it and its suggestion are still as the user saw them, and they may
// give this reply.
fn as_seen(db: State, user: User, seen: Seen<Move>, reply: access.Reply) -> Handover {
  saved = access.own_handover(db, user, seen.value.plan.id)
  waiting = saved.suggestion else fail calls.forbidden("That suggestion is no longer waiting.")
  seen.check_unchanged(move_of(db, seen.value.plan.id, saved, waiting))
  if access.reply_refusal(user, saved, waiting, reply) is some(reason) {
    fail calls.forbidden(reason)
  }

  saved
}
