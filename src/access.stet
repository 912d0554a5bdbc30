// Who may see and do what. Queries and mutations get their rows from these functions, and don't
// test the user themselves.
import calls
import server/backend { User }
import ./state { Spot, State }

// Every member may see every spot. These are in the order in which they were added.
pub fn spots(db: State, _user: User) -> List<(Text, Spot)> { db.spots.all().to_list() }

pub fn spot(db: State, id: Str) -> Spot {
  db.spots.get(id) else fail calls.not_found("That isn't one of the meeting spots.")
}
