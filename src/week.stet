// A member's own week.
import calls { Seen }
import time { Date, TimeOfDay }
import server/backend { Now, User }
import server/private_rows { Private }
import ../share/direction { isolated }
import ../share/schedule { Absence, Visit, Weekday, handover_minutes, minute_of, weekday_name }
import ./access
import ./routine { Routine }
import ./state { State }

pub data Week { visits: List<Visit>, absences: List<Absence> }

// What the form holds: one time at one spot, on any number of days.
pub data Habit { spot_id: Text, weekdays: List<Weekday>, from: TimeOfDay, to: TimeOfDay }

// The board compares every visit with every seller's, so these bound its work.
const max_visits = 70
const max_absences = 20

export query mine(user: User, db: State, now: Now) -> Week {
  Routine { visits, absences } = access.own_routine(db, user)
  today = db.clock(now).wall_time().date
  Week { visits, absences: absences.filter(absence => absence.last >= today) }
}

export mutation add(user: User, edit db: State, habit: Habit) {
  save(edit db, user, with_habit(db, access.own_routine(db, user), habit))
}

export mutation replace(user: User, edit db: State, seen: Seen<Visit>, habit: Habit) {
  others = without_visit(access.own_routine(db, user), seen)
  save(edit db, user, with_habit(db, others, habit))
}

export mutation remove(user: User, edit db: State, seen: Seen<Visit>) {
  save(edit db, user, without_visit(access.own_routine(db, user), seen))
}

export mutation add_absence(user: User, edit db: State, now: Now, first: Date, last: Date) {
  today = db.clock(now).wall_time().date
  if last < first {
    fail calls.invalid("The last day can't be before the first.")
  }

  if last < today { fail calls.invalid("Those days have already passed.") }

  added = Absence { first, last }
  var week = access.own_routine(db, user)
  week.absences.retain(absence => absence.last >= today and absence != added)
  if week.absences.size >= max_absences {
    fail calls.invalid("You can list up to {max_absences} times away. Remove one first.")
  }

  week.absences.push(added)
  week.absences.sort_by(absence => absence.first)
  save(edit db, user, week)
}

export mutation remove_absence(user: User, edit db: State, removed: Absence) {
  var week = access.own_routine(db, user)
  position = week.absences.find(removed) else fail calls.invalid("Those days aren't on your list.")
  _ = week.absences.remove(position)
  save(edit db, user, week)
}

fn save(edit db: State, user: User, take changed: Routine) {
  db.routines.put(user.id, Private(user.id, changed))
}

fn without_visit(take week: Routine, seen: Seen<Visit>) -> Routine {
  position = week.visits.find(seen.value)
    else fail calls.invalid("That time has been changed or removed since you saw it.")
  _ = week.visits.remove(position)
  week
}

fn with_habit(db: State, take week: Routine, habit: Habit) -> Routine {
  if not access.spot(db, habit.spot_id).is_open { fail calls.invalid("That spot has been closed.") }
  if habit.weekdays.is_empty() { fail calls.invalid("Choose at least one day.") }

  (from, to) = (minute_of(habit.from), minute_of(habit.to))
  if to - from < handover_minutes {
    fail calls.invalid(
      "A handover takes ten minutes, so leave at least that long after you arrive."
    )
  }

  for weekday in Set.of(habit.weekdays) {
    week.add(Visit { spot_id: habit.spot_id, weekday, from, to }) catch clash {
      elsewhere = isolated(access.spot(db, clash.visit.spot_id).details.name)
      fail calls.invalid("On {weekday_name(weekday)}s you're already at {elsewhere} then.")
    }
  }

  if week.visits.size > max_visits {
    fail calls.invalid("A week can have up to {max_visits} times. Remove one first.")
  }

  week
}
