// The handovers that a buyer can choose from, within one overlap.
import ../share/schedule { Meeting, Minute, handover_minutes }
import ./meeting_specs { contains }
import ./town_clock { TownClock }

// These begin at the first and last minutes that fit, and at every fifth minute between them.
pub fn within(overlap: Meeting, clock: TownClock) -> List<Meeting> {
  // Each is within the overlap, has yet to begin, and will have ten real minutes.
  claim every slot in result { contains(overlap, slot) and clock.is_ahead(slot) }

  last = overlap.to - handover_minutes
  var found = List<Meeting>()
  for from in overlap.from..=last {
    if from != overlap.from and from != last and from % 5 != 0 { continue }
    if clock.skips(overlap.date, from) { continue }
    if first_ten_minutes(Meeting { ..overlap, from }, clock) is some(slot) { found.push(slot) }
  }

  found
}

// These span more than ten on the clock's face if it jumps forward during them.
fn first_ten_minutes(rest: Meeting, clock: TownClock) -> Meeting? {
  for to in rest.from + handover_minutes..=rest.to {
    slot = Meeting { ..rest, to }
    if clock.is_ahead(slot) { return slot }
  }

  none
}

// The minutes of the overlap that the clocks jump over.
pub fn skipped(overlap: Meeting, clock: TownClock) -> List<Minute> {
  var found = List<Minute>()
  real_length = clock.end_of(overlap) - clock.start_of(overlap)
  if real_length >= 1m * (overlap.to - overlap.from) { return found }
  for minute in overlap.from..overlap.to {
    if clock.skips(overlap.date, minute) { found.push(minute) }
  }

  found
}
