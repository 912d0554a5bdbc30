// A member's own week.
import calls { Seen }
import time { TimeOfDay }
import server/backend { User }
import server/private_rows { Private }
import ../share/schedule { Visit, Weekday, handover_minutes, minute_of, weekday_name }
import ./access
import ./routine { Routine }
import ./state { State }

pub data Week { visits: List<Visit> }

// What the form holds: one time at one spot, on any number of days.
pub data Habit { spot_id: Text, weekdays: List<Weekday>, from: TimeOfDay, to: TimeOfDay }

// The board compares every visit with every seller's, so this bounds its work.
const max_visits = 70

export query mine(user: User, db: State) -> Week {
  Week { visits: access.own_routine(db, user).visits }
}

export mutation add(user: User, edit db: State, habit: Habit) {
  save(edit db, user, with_habit(db, access.own_routine(db, user), habit))
}

export mutation replace(user: User, edit db: State, seen: Seen<Visit>, habit: Habit) {
  others = without_visit(access.own_routine(db, user), seen)
  save(edit db, user, with_habit(db, others, habit))
}

export mutation remove(user: User, edit db: State, seen: Seen<Visit>) {
  save(edit db, user, without_visit(access.own_routine(db, user), seen))
}

fn save(edit db: State, user: User, take changed: Routine) {
  db.routines.put(user.id, Private(user.id, changed))
}

fn without_visit(take week: Routine, seen: Seen<Visit>) -> Routine {
  position = week.visits.find(seen.value)
    else fail calls.invalid("That time has been changed or removed since you saw it.")
  _ = week.visits.remove(position)
  week
}

fn with_habit(db: State, take week: Routine, habit: Habit) -> Routine {
  if not access.spot(db, habit.spot_id).is_open { fail calls.invalid("That spot has been closed.") }
  if habit.weekdays.is_empty() { fail calls.invalid("Choose at least one day.") }

  (from, to) = (minute_of(habit.from), minute_of(habit.to))
  if to - from < handover_minutes {
    fail calls.invalid(
      "A handover takes ten minutes, so leave at least that long after you arrive."
    )
  }

  for weekday in Set.of(habit.weekdays) {
    week.add(Visit { spot_id: habit.spot_id, weekday, from, to }) catch clash {
      elsewhere = access.spot(db, clash.visit.spot_id).details.name
      fail calls.invalid("On {weekday_name(weekday)}s you're already at {elsewhere} then.")
    }
  }

  if week.visits.size > max_visits {
    fail calls.invalid("A week can have up to {max_visits} times. Remove one first.")
  }

  week
}
