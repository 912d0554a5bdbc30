// Relates the town's clocks to real time. The two differ on the nights when the clocks change.
import time { Date }
import tzdata
import zone { LocalTime, Zone }
import ../share/schedule {
  Meeting, Minute, WallTime, days_ahead, handover_minutes, minute_of, time_at,
}
import ./meeting_specs { began_today, contains }

pub type TownClock { local: Zone, pub readonly now: Moment }

pub fn TownClock.new(zone_name: Str, now: Moment) -> TownClock {
  local = tzdata.load(zone_name) else panic("a zone is checked before it's saved")
  TownClock { local, now }
}

pub fn TownClock.wall_time(self) -> WallTime { @wall_time_at(@now) }

// Every time up to this one has gone by. It's `wall_time`, except while the clocks repeat an hour.
pub fn TownClock.latest_time_shown(self) -> WallTime {
  current = @wall_time()
  change = @local.previous_change(@now + 1ms) else return current
  last = @wall_time_at(change - 1ms)
  if (last.date, last.minute) > (current.date, current.minute) { last } else { current }
}

fn TownClock.wall_time_at(self, moment: Moment) -> WallTime {
  shown = @local.to_local(moment)
  WallTime { date: shown.date, minute: minute_of(shown.time) }
}

// The dates on which a handover can be arranged.
pub fn TownClock.coming_days(self) -> List<Date> {
  spec first = @wall_time().date
  claim every i, date in result { date.day_number() == first.day_number() + i }
  claim every date: Date {
    if first.year < 9999 {
      result.has(date) == (0 <= date.day_number() - first.day_number() < 14)
    }
  }

  today = @wall_time().date
  today.through(today.plus_days(days_ahead - 1) else today)
}

// Whether the meeting has yet to begin, and will have ten real minutes.
pub fn TownClock.is_ahead(self, meeting: Meeting) -> Bool {
  not @has_begun(meeting) and @end_of(meeting) - @start_of(meeting) >= 1m * handover_minutes
}

// Whether the meeting is ahead, along with every longer one around it that's still to come. In a
// real zone that's the same as `is_ahead`, but a proof knows too little about zones to tell.
pub spec fn TownClock.is_plainly_ahead(self, meeting: Meeting) -> Bool {
  not began_today(meeting, @latest_time_shown()) and every whole: Meeting {
    if contains(whole, meeting) and not began_today(whole, @latest_time_shown()) {
      @is_ahead(whole)
    }
  }
}

pub fn TownClock.has_begun(self, meeting: Meeting) -> Bool { @start_of(meeting) <= @now }

pub fn TownClock.has_ended(self, meeting: Meeting) -> Bool { @end_of(meeting) <= @now }

pub fn TownClock.start_of(self, meeting: Meeting) -> Moment {
  @moment_at(meeting.date, meeting.from)
}

pub fn TownClock.end_of(self, meeting: Meeting) -> Moment { @moment_at(meeting.date, meeting.to) }

pub fn TownClock.skips(self, date: Date, minute: Minute) -> Bool {
  @local.to_moment(LocalTime { date, time: time_at(minute) }) is :skipped(_, _)
}

// A time that the clocks repeat is taken the first time, and one that they skip is when they jump.
fn TownClock.moment_at(self, date: Date, minute: Minute) -> Moment {
  match @local.to_moment(LocalTime { date, time: time_at(minute) }) {
    :unique(moment) | :ambiguous(moment, _) => moment
    :skipped(earlier, _) => @local.next_change(earlier) else panic("only a change skips a time")
  }
}
