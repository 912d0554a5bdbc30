fn clock_at(zone_name: Str, now: Str) -> TownClock {
  TownClock(zone_name, time.parse(now) else never)
}

fn in_march(day: Int, from: Int, to: Int) -> Meeting {
  Meeting { spot_id: "gate", date: Date { year: 2027, month: 3, day }, from, to }
}

test "the coming days are the town's, and not UTC's" {
  days = clock_at("Pacific/Auckland", "2027-03-01T12:00:00Z").coming_days()
  expect days.size == 14 and "{days[0]} {days[13]}" == "2027-03-02 2027-03-15"
}

test "a meeting is ahead until it begins" {
  nine_o_clock = in_march(1, 540, 550)
  expect clock_at("America/New_York", "2027-03-01T13:59:59Z").is_ahead(nine_o_clock)
  expect not clock_at("America/New_York", "2027-03-01T14:00:00Z").is_ahead(nine_o_clock)
}

// New York's clocks go from 2:00 to 3:00 on March 14.
test "the hour that the clocks skip doesn't count toward ten minutes" {
  clock = clock_at("America/New_York", "2027-03-01T12:00:00Z")
  expect not clock.is_ahead(in_march(14, 115, 184))
  expect clock.is_ahead(in_march(14, 115, 185))
  expect not clock.is_ahead(in_march(14, 130, 170))
}

test "a meeting that begins or ends in the skipped hour keeps the minutes outside it" {
  clock = clock_at("America/New_York", "2027-03-01T12:00:00Z")
  expect clock.is_ahead(in_march(14, 110, each(120, 148)))
  expect not clock.is_ahead(in_march(14, 111, 148))
  expect clock.is_ahead(in_march(14, 163, each(190, 200)))
  expect not clock.is_ahead(in_march(14, 163, 189))
}

// They go from 2:00 back to 1:00 on November 7, at 6:00 UTC.
test "while the clocks repeat an hour, all of it has gone by" {
  minutes = ["05:20:00", "05:59:59", "06:00:00", "06:59:59", "07:00:00"].map(utc => {
    Int(clock_at("America/New_York", "2027-11-07T{utc}Z").latest_time_shown().minute)
  })

  expect minutes == [80, 119, 119, 119, 120]
}

// This is why a meeting that `is_ahead` also `is_plainly_ahead`, which the proofs can't show.
test "in every zone, times stay in order as the clocks change, and have gone by once shown" {
  new_year = time.parse("2027-01-01T00:00:00Z") else never
  var change_count = 0
  for name in tzdata.names() {
    var clock = TownClock(name, new_year)
    while clock.local.next_change(clock.now) is some(change) and change < new_year + 24h * 365 {
      change_count += 1
      for offset in [-61m, -1ms, 0s, 29m, 59m, 60m, 121m] {
        clock.now = change + offset
        latest = clock.latest_time_shown()
        moments = List.filled_by(24 * 60, minute => clock.moment_at(latest.date, minute))
        expect moments == moments.sorted()
        expect moments.count(moment => moment <= clock.now) == latest.minute + 1
      }
    }
  }

  expect change_count > 100
}
