// The times that a buyer can choose from, within one overlap.
import ../../share/schedule { Meeting, Minute, WallTime, handover_minutes }

// How long a seller is given to answer, where the overlap allows it.
const notice_minutes = 30

// These are the first and last that fit, and every fifth minute between them.
pub fn start_times(overlap: Meeting) -> List<Minute> {
  claim every start in result { overlap.from <= start and start + 10 <= overlap.to }

  last = overlap.to - handover_minutes
  var starts = List<Minute>()
  for minute in overlap.from..=last {
    if minute == overlap.from or minute == last or minute % 5 == 0 { starts.push(minute) }
  }

  starts
}

pub fn usual_start(overlap: Meeting, now: WallTime) -> Minute {
  if overlap.date != now.date { return overlap.from }
  start_times(overlap).first_where(start => start >= now.minute + notice_minutes)
    else (overlap.to - handover_minutes)
}
