// What someone has picked, and what that comes to while their overlaps change under it.
import ../../share/schedule { Meeting, WallTime, handover_minutes }
import ../../src/board { Overlap }

// How long the other person is given to answer, where the overlap allows it.
const notice_minutes = 30

// `overlap` is as it was when they picked, and `time` is none if they picked only that. A pick that
// has once been impossible `is_lost`, even if it could be sent again.
pub data Pick { overlap: Meeting, time: Meeting? = none, is_lost: Bool = false }

// The overlap whose times are shown, and the time that a press would send.
pub data Choice { overlap: Overlap?, time: Meeting? }

// `present` is the time that a handover already has, which can't be suggested for it.
pub fn choice_for(pick: Pick?, overlaps: [Overlap], present: Meeting?, now: WallTime) -> Choice {
  // No other time takes the place of one that was picked, and nothing takes that of a lost pick.
  claim if pick?.time is some(picked) { result.time is none or result.time == picked }
  claim if pick?.is_lost == true { result.time is none }

  // A time stays picked while it's within an overlap, unless the clocks skip part of that.
  claim if pick is some(kept)
      and not kept.is_lost
      and kept.time is some(picked)
      and picked != present {
    every overlap in overlaps {
      if (overlap.whole.spot_id, overlap.whole.date) == (picked.spot_id, picked.date)
          and overlap.whole.from <= picked.from
          and picked.to <= overlap.whole.to
          and overlap.skipped.is_empty() {
        result.time == picked
      }
    }
  }

  made = pick else {
    first = overlaps.first() else return Choice { overlap: none, time: none }
    return Choice { overlap: first, time: usual_slot(first.slots, now) }
  }

  if not made.is_lost
      and made.time is some(time)
      and time != present
      and overlaps.first_where(it => is_within(time, it.whole) and has_room(it, time))
        is some(around) {
    return Choice { overlap: around, time }
  }

  rest = overlaps.first_where(it => has_room(it, made.overlap))
    else return Choice { overlap: none, time: none }
  if made.is_lost or made.time is not none { return Choice { overlap: rest, time: none } }

  // An overlap that has grown still starts out on a time that was in it when it was picked.
  seen = rest.slots.filter(slot => is_within(slot, made.overlap))
  Choice { overlap: rest, time: usual_slot(if seen.is_empty() { rest.slots } else { seen }, now) }
}

fn is_within(part: Meeting, whole: Meeting) -> Bool {
  is_same_spot_and_day(part, whole) and whole.from <= part.from and part.to <= whole.to
}

fn is_same_spot_and_day(a: Meeting, b: Meeting) -> Bool {
  a.spot_id == b.spot_id and a.date == b.date
}

// Whether ten real minutes of `wanted` are in the overlap.
fn has_room(overlap: Overlap, wanted: Meeting) -> Bool {
  whole = overlap.whole
  (from, to) = (max(whole.from, wanted.from), min(whole.to, wanted.to))
  is_same_spot_and_day(whole, wanted)
    and to - from - overlap.skipped.count(minute => from <= minute < to) >= handover_minutes
}

fn usual_slot(slots: [Meeting], now: WallTime) -> Meeting {
  slots.first_where(slot => slot.date != now.date or slot.from >= now.minute + notice_minutes)
    else slots.last()
    else panic("an overlap has room for a handover")
}

// A time that was picked at an overlap's edge is no longer among its slots once that has grown.
pub fn slots_with(slots: [Meeting], chosen: Meeting?) -> List<Meeting> {
  var offered = slots.filter(slot => slot.from != chosen?.from)
  if chosen is some(time) { offered.push(time) }
  offered.sorted_by(slot => slot.from)
}
