const monday = Date { year: 2027, month: 3, day: 1 }

fn visit(spot_id: Str, from: Int, to: Int) -> Visit { Visit { spot_id, weekday: 1, from, to } }

fn shared_minutes(mine: Visit, theirs: Visit, earliest: Int = 0) -> List<(Int, Int)> {
  found = overlaps_on(Routine { visits: [mine] }, Routine { visits: [theirs] }, monday, earliest)
  found.map(overlap => (Int(overlap.from), Int(overlap.to)))
}

test "ten shared minutes are enough, and nine aren't" {
  mine = visit("gate", 500, 530)
  expect shared_minutes(mine, visit("gate", 520, 560)) == [(520, 530)]
  expect shared_minutes(mine, visit("gate", 521, 560)).is_empty()
  expect shared_minutes(mine, mine, earliest: 520) == [(520, 530)]
  expect shared_minutes(mine, mine, earliest: 521).is_empty()
}

test "another spot or another day is no overlap" {
  mine = visit("gate", 500, 530)
  expect shared_minutes(mine, visit("park", 500, 530)).is_empty()
  expect shared_minutes(mine, Visit { ..mine, weekday: 2 }).is_empty()
}

test "an absence includes its first and last days" {
  away = Routine { absences: [Absence { first: monday.with_day(2), last: monday.with_day(3) }] }
  expect [1, 2, 3, 4].map(day => away.is_away(monday.with_day(day))) == [false, true, true, false]
}

test "visits to one spot are joined, and nobody is at two spots at once" {
  var week = Routine { visits: [visit("gate", 500, 520), visit("gate", 540, 560)] }
  week.add(visit("gate", 520, 540))
  expect week.visits == [visit("gate", 500, 560)]
  expect week.add(visit("park", 559, 600)) fails Clash { .. }
  week.add(visit("park", 560, 600))
}

// These are few and small, so that generated visits often meet.
type SketchedMinutes = Int where 0 <= it <= 40
data Sketch { is_at_gate: Bool, is_monday: Bool, from: SketchedMinutes, extra: SketchedMinutes }

const sketched_day = 90

// Returns the routine, and where its owner is in each minute of Monday.
fn routine_and_diary(sketches: [Sketch]) -> (Routine, List<Text>) {
  var week = Routine {}, diary = List.filled(sketched_day, Text(""))
  for sketch in sketches {
    added = Visit {
      spot_id: if sketch.is_at_gate { "gate" } else { "park" },
      weekday: if sketch.is_monday { 1 } else { 2 },
      from: sketch.from,
      to: sketch.from + 10 + sketch.extra,
    }

    week.add(added) catch _ { continue }
    if sketch.is_monday {
      for minute in added.from..added.to { diary[minute] = added.spot_id }
    }
  }

  (week, diary)
}

test "overlaps match two diaries that are compared minute by minute" (
  mine: List<Sketch>,
  theirs: List<Sketch>,
) {
  ((my_week, my_diary), (their_week, their_diary)) =
    (routine_and_diary(mine), routine_and_diary(theirs))
  var expected = List<Meeting>(), spot_id = Text(""), since = 0
  for minute in 0..=sketched_day {
    are_together = minute < sketched_day and my_diary[minute] == their_diary[minute]
    here: Text = if are_together { my_diary[minute] } else { "" }
    if here == spot_id { continue }
    if spot_id != "" and minute - since >= 10 {
      expected.push(Meeting { spot_id, date: monday, from: since, to: minute })
    }

    (spot_id, since) = (here, minute)
  }

  expect overlaps_on(my_week, their_week, monday, 0) == expected
}
