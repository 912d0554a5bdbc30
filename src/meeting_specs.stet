// How claims compare meetings. No code can call these, so they share none of its mistakes.
import ../share/schedule { Meeting, WallTime }

pub spec fn contains(whole: Meeting, part: Meeting) -> Bool {
  whole.spot_id == part.spot_id
    and whole.date == part.date
    and whole.from <= part.from
    and part.to <= whole.to
}

pub spec fn began_today(meeting: Meeting, now: WallTime) -> Bool {
  meeting.date == now.date and meeting.from <= now.minute
}

pub spec fn begins_by(a: Meeting, b: Meeting) -> Bool {
  a.date.day_number() < b.date.day_number()
    or (a.date.day_number() == b.date.day_number() and a.from <= b.from)
}

pub spec fn is_soonest_first(meetings: [Meeting]) -> Bool {
  every i, sooner in meetings {
    every j, later in meetings {
      if i < j { begins_by(sooner, later) }
    }
  }
}
