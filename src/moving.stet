// Agreeing on another time or spot for a handover, which stands as it was in the meantime.
import server/backend { Now, User }
import ./access
import ./board { Overlap }
import ./slots
import ./state { State }

// What the user can suggest. The handover's own time isn't among the slots.
export query overlaps(user: User, db: State, now: Now, id: Text) -> List<Overlap> {
  (saved, clock) = (access.own_handover(db, user, id), db.clock(now))
  access.handover_overlaps(db, user, saved, clock)
    .map(whole => Overlap {
      whole,
      slots: slots.within(whole, clock).filter(slot => slot != saved.terms.meeting),
    })
    .filter(overlap => not overlap.slots.is_empty())
}
