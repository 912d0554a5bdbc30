// Who may see and do what. Queries and mutations get their rows from these functions, and don't
// test the user themselves.
import calls
import server/backend { User }
import server/private_rows
import ./routine { Routine }
import ./state { Spot, State }

// ## Spots

// Every member may see every spot. These are in the order in which they were added.
pub fn spots(db: State, _user: User) -> List<(Text, Spot)> { db.spots.all().to_list() }

pub fn spot(db: State, id: Str) -> Spot {
  db.spots.get(id) else fail calls.not_found("That isn't one of the meeting spots.")
}

// ## Routines

pub fn own_routine(db: State, user: User) -> Routine {
  stored = db.routines.get(user.id) else return Routine {}
  stored.read(private_rows.read_as(user.id)) else Routine {}
}
