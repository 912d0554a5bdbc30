// One person's usual week, and where it overlaps another's.
import time { Date }
import ../share/schedule { Absence, Meeting, Visit, WallTime, handover_minutes }
import ./meeting_specs { began_today, contains, is_soonest_first }

pub data Routine { visits: List<Visit> = [], absences: List<Absence> = [] }

// Whether they're at the meeting's spot for the whole of it.
pub fn Routine.covers(self, meeting: Meeting) -> Bool {
  // The code and its claims both rest on this function, so this says it again without the helpers.
  spec is_home = every absence in @absences {
    meeting.date < absence.first or absence.last < meeting.date
  }

  spec is_there = any visit in @visits {
    (visit.spot_id, visit.weekday) == (meeting.spot_id, meeting.date.weekday())
      and visit.from <= meeting.from < meeting.to <= visit.to
  }

  claim result == (is_home and is_there)

  not @is_away(meeting.date) and @visits.any(visit => is_during(meeting, visit))
}

fn is_during(meeting: Meeting, visit: Visit) -> Bool {
  visit.spot_id == meeting.spot_id
    and visit.weekday == meeting.date.weekday()
    and visit.from <= meeting.from
    and meeting.to <= visit.to
}

fn Routine.is_away(self, date: Date) -> Bool {
  @absences.any(absence => absence.first <= date <= absence.last)
}

// Returns the overlaps on each of `dates`, leaving out whatever has gone by today.
pub fn overlaps(mine: Routine, theirs: Routine, dates: [Date], now: WallTime) -> List<Meeting> {
  claim every overlap in result { mine.covers(overlap) and theirs.covers(overlap) }
  claim every overlap in result { is_searched(overlap, dates, now) }
  claim if are_in_order(dates) { is_soonest_first(result) }
  claim every chance: Meeting {
    if is_searched(chance, dates, now) and mine.covers(chance) and theirs.covers(chance) {
      any overlap in result { contains(overlap, chance) }
    }
  }

  dates.flat_map(date => {
    overlaps_on(mine, theirs, date, if date == now.date { now.minute + 1 } else { 0 })
  })
}

// Returns the times on `date`, from the minute `earliest` on, when both are at one spot for long
// enough. The soonest is first.
fn overlaps_on(mine: Routine, theirs: Routine, date: Date, earliest: Int) -> List<Meeting> {
  // Nobody is sent to a spot when they or the other person wouldn't be there, or for too short a
  // time.
  claim every overlap in result { mine.covers(overlap) and theirs.covers(overlap) }
  claim every overlap in result {
    is_from(overlap, date, earliest) and overlap.to - overlap.from >= 10
  }

  claim is_soonest_first(result)

  // No chance to meet is missed.
  claim every chance: Meeting {
    if is_from(chance, date, earliest) and mine.covers(chance) and theirs.covers(chance) {
      any overlap in result { contains(overlap, chance) }
    }
  }

  if mine.is_away(date) or theirs.is_away(date) { return [] }
  var found = List<Meeting>()
  for done, visit in mine.visits {
    invariant every overlap in found {
      mine.covers(overlap) and theirs.covers(overlap) and is_from(overlap, date, earliest)
    }

    invariant every i in 0..done {
      every chance: Meeting {
        if is_from(chance, date, earliest)
            and is_during(chance, mine.visits[i])
            and theirs.covers(chance) {
          any overlap in found { contains(overlap, chance) }
        }
      }
    }

    found.append(common_parts(visit, theirs.visits, date, earliest))
  }

  found.sort_by(overlap => overlap.from)
  found
}

fn common_parts(mine: Visit, theirs: [Visit], date: Date, earliest: Int) -> List<Meeting> {
  claim every part in result {
    is_from(part, date, earliest)
      and is_during(part, mine)
      and theirs.any(visit => is_during(part, visit))
  }

  claim every chance: Meeting {
    if is_from(chance, date, earliest)
        and is_during(chance, mine)
        and theirs.any(visit => is_during(chance, visit)) {
      any part in result { contains(part, chance) }
    }
  }

  theirs.filter_map(visit => common_part(mine, visit, date, earliest))
}

fn common_part(mine: Visit, theirs: Visit, date: Date, earliest: Int) -> Meeting? {
  if mine.spot_id != theirs.spot_id { return none }
  if mine.weekday != date.weekday() or theirs.weekday != date.weekday() { return none }
  from = max(max(mine.from, theirs.from), earliest)
  to = min(mine.to, theirs.to)
  if from > to - handover_minutes { return none }
  Meeting { spot_id: mine.spot_id, date, from, to }
}

spec fn is_from(meeting: Meeting, date: Date, earliest: Int) -> Bool {
  meeting.date == date and meeting.from >= earliest
}

spec fn is_searched(meeting: Meeting, dates: [Date], now: WallTime) -> Bool {
  dates.has(meeting.date) and not began_today(meeting, now)
}

spec fn are_in_order(dates: [Date]) -> Bool {
  every i, sooner in dates {
    every j, later in dates {
      if i < j { sooner.day_number() < later.day_number() }
    }
  }
}

// The visit to another spot that a new one would run into.
pub data Clash { visit: Visit }

// Visits to one spot that touch are joined, so that an overlap can span both.
pub fn Routine.add(edit self, added: Visit) {
  if @visits.first_where(visit => clashes(visit, added)) is some(visit) { fail Clash { visit } }

  var from = added.from, to = added.to
  for visit in @visits.filter(other => joins(other, added)) {
    from = min(from, visit.from)
    to = max(to, visit.to)
  }

  @visits.retain(visit => not joins(visit, added))
  @visits.push(Visit { ..added, from, to })
  @visits.sort_by(visit => (visit.weekday, visit.from))
}

fn clashes(a: Visit, b: Visit) -> Bool {
  a.spot_id != b.spot_id and a.weekday == b.weekday and a.from < b.to and b.from < a.to
}

fn joins(a: Visit, b: Visit) -> Bool {
  a.spot_id == b.spot_id and a.weekday == b.weekday and a.from <= b.to and b.from <= a.to
}
