// The meeting spots, which organizers list and every member sees.
import calls { Edit }
import unicode
import server/backend { Staff, Tx, User }
import ../share/spot_details { SpotDetails }
import ./access
import ./state { State }

// `hue` picks one of the page's colors, so that a spot looks the same on every screen.
pub data Spot { key id: Text, details: SpotDetails, is_open: Bool, hue: Int }

const hue_count = 6

export query list(user: User, db: State) -> List<Spot> { all(db, user) }

pub fn all(db: State, user: User) -> List<Spot> {
  var shown = List<Spot>()
  for position, (id, saved) in access.spots(db, user) {
    hue = position % hue_count + 1
    shown.push(Spot { id, details: saved.details, is_open: saved.is_open, hue })
  }

  shown
}

export mutation add(_staff: Staff, edit db: State, edit tx: Tx, details: SpotDetails) -> Text {
  id = tx.new_id()
  check_name_is_free(db, id, details.name)
  db.spots.insert(id, state.Spot { details })
  id
}

export mutation update(
  _staff: Staff,
  edit db: State,
  id: Text,
  change: Edit<SpotDetails>,
) -> SpotDetails {
  saved = access.spot(db, id)
  details = change.over(saved.details)
  check_name_is_free(db, id, details.name)
  if details.name != saved.details.name { db.calendar_revision += 1 }
  db.spots.put(id, state.Spot { ..saved, details })
  details
}

export mutation set_open(_staff: Staff, edit db: State, id: Text, is_open: Bool) {
  saved = access.spot(db, id)
  db.spots.put(id, state.Spot { ..saved, is_open })
}

// With two spots of one name, people would wait for each other at different ones.
fn check_name_is_free(db: State, id: Str, name: Str) {
  if db.spots.find(it => it.name, unicode.name_key(name)) is some((other_id, _))
      and other_id != id {
    fail calls.invalid("There's already a spot with that name.")
  }
}
