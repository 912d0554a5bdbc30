// The handovers that a buyer can choose from, within one overlap.
import ../share/schedule { Meeting, handover_minutes }
import ./meeting_specs { contains }
import ./town_clock { TownClock }

// These begin at the first and last minutes that fit, and at every fifth minute between them.
pub fn within(overlap: Meeting, clock: TownClock) -> List<Meeting> {
  // Each is within the overlap, has yet to begin, and will have ten real minutes.
  claim every slot in result { contains(overlap, slot) and clock.is_ahead(slot) }

  last = overlap.to - handover_minutes
  var found = List<Meeting>()
  for from in overlap.from..=last {
    if from == overlap.from or from == last or from % 5 == 0 {
      found.push(Meeting { ..overlap, from, to: from + handover_minutes })
    }
  }

  found
}
