// The board's settings.
import calls { Edit }
import tzdata
import server/backend { Staff, User }
import ../share/town_settings { TownSettings }
import ./state { State, Town }

// This is all that a visitor sees.
pub data Welcome { name: Text, is_invitation_only: Bool }

export query welcome(_user: User?, db: State) -> Welcome by anyone {
  Welcome { name: db.town.name, is_invitation_only: db.is_invitation_only() }
}

export query settings(_user: User, db: State) -> TownSettings { shown(db.town) }

fn shown(saved: Town) -> TownSettings {
  Town { name, zone, currency, is_invitation_only } = saved
  TownSettings { name, zone, currency, is_invitation_only }
}

// This leaves out names such as EST, which have no summer time and are seldom what's meant.
export query zones(_staff: Staff) -> List<Text> {
  tzdata.names().filter(name => name == "UTC" or (name.has('/') and not name.starts_with("Etc/")))
}

export mutation update(_staff: Staff, edit db: State, change: Edit<TownSettings>) -> TownSettings {
  TownSettings { name, zone, currency, is_invitation_only } = change.over(shown(db.town))
  if tzdata.load(zone) is none { fail calls.invalid("Choose a time zone from the list.") }
  save(edit db, Town { name, zone, currency, is_invitation_only })
  shown(db.town)
}

fn save(edit db: State, changed: Town) {
  if db.currency_of_old_terms is none { db.currency_of_old_terms = db.town.currency }
  if changed.zone != db.town.zone { db.calendar_revision += 1 }
  db.town = changed
}
