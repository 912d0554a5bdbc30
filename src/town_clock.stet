// Relates the town's clocks to real time. The two differ on the nights when the clocks change.
import time { Date }
import tzdata
import zone { LocalTime, Zone }
import ../share/schedule {
  Meeting, Minute, WallTime, days_ahead, handover_minutes, minute_of, time_at,
}

pub type TownClock { local: Zone, now: Moment }

pub fn TownClock.new(zone_name: Str, now: Moment) -> TownClock {
  local = tzdata.load(zone_name) else panic("a zone is checked before it's saved")
  TownClock { local, now }
}

pub fn TownClock.wall_time(self) -> WallTime { @wall_time_at(@now) }

// Every time up to this one has gone by. It's `wall_time`, except while the clocks repeat an hour.
pub fn TownClock.latest_time_shown(self) -> WallTime {
  current = @wall_time()
  change = @local.previous_change(@now + 1ms) else return current
  last = @wall_time_at(change - 1ms)
  if (last.date, last.minute) > (current.date, current.minute) { last } else { current }
}

fn TownClock.wall_time_at(self, moment: Moment) -> WallTime {
  shown = @local.to_local(moment)
  WallTime { date: shown.date, minute: minute_of(shown.time) }
}

// The dates on which a handover can be arranged.
pub fn TownClock.coming_days(self) -> List<Date> {
  today = @wall_time().date
  today.through(today.plus_days(days_ahead - 1) else today)
}

// Whether the meeting has yet to begin, and will have ten real minutes.
pub fn TownClock.is_ahead(self, meeting: Meeting) -> Bool {
  not @has_begun(meeting) and @end_of(meeting) - @start_of(meeting) >= 1m * handover_minutes
}

pub fn TownClock.has_begun(self, meeting: Meeting) -> Bool { @start_of(meeting) <= @now }

pub fn TownClock.has_ended(self, meeting: Meeting) -> Bool { @end_of(meeting) <= @now }

pub fn TownClock.start_of(self, meeting: Meeting) -> Moment {
  @moment_at(meeting.date, meeting.from)
}

pub fn TownClock.end_of(self, meeting: Meeting) -> Moment { @moment_at(meeting.date, meeting.to) }

// A time that the clocks repeat is taken the first time, and one that they skip is when they jump.
fn TownClock.moment_at(self, date: Date, minute: Minute) -> Moment {
  match @local.to_moment(LocalTime { date, time: time_at(minute) }) {
    :unique(moment) | :ambiguous(moment, _) => moment
    :skipped(earlier, _) => @local.next_change(earlier) else panic("only a change skips a time")
  }
}
