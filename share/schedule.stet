// Times at spots. They're all as the town's own clocks and calendars show them.
import time { Date, TimeOfDay }

pub const handover_minutes = 10

// How many days are searched for an overlap, counting today.
pub const days_ahead = 14

pub type Weekday = Int where 1 <= it <= 7      // Monday is 1.
pub type Minute = Int where 0 <= it < 24 * 60  // since midnight

pub data WallTime { date: Date, minute: Minute }

// A time when someone is usually at a spot.
pub data Visit { spot_id: Text, weekday: Weekday, from: Minute, to: Minute }
  where to - from >= handover_minutes

// Days on which someone's usual week doesn't apply, including `first` and `last`.
pub data Absence { first: Date, last: Date } where first <= last

// A time at a spot on one date. Both a whole overlap and the part of it that's chosen for a
// handover are Meetings, so neither can be too short.
pub data Meeting { spot_id: Text, date: Date, from: Minute, to: Minute }
  where to - from >= handover_minutes, "A handover needs at least ten minutes."

pub fn minute_of(clock_time: TimeOfDay) -> Minute { clock_time.hour * 60 + clock_time.minute }

pub fn time_at(minute: Minute) -> TimeOfDay { TimeOfDay.from_ms_since_midnight(minute * 60_000) }

pub fn weekday_name(weekday: Weekday) -> Str { weekday_names[weekday - 1] }

const weekday_names: [Str; 7] = [
  "Monday", "Tuesday", "Wednesday", "Thursday", "Friday", "Saturday", "Sunday",
]
