// Joining, signing in, and a user's own account.
import calls { Edit }
import server/backend { Password, Session, User }
import ./access
import ./account_mail
import ./naming
import ./roles { Role }
import ./state { database, State }

pub type UserName = state.UserName

pub fn name_of(db: State, user_id: Str) -> Text { db.names.get(user_id) else "" }

pub data Me { name: UserName, is_organizer: Bool, is_admin: Bool, has_week: Bool, is_alone: Bool }

export query me(user: User, db: State) -> Me {
  Me {
    name: own_name(db, user),
    is_organizer: user.role >= Role.organizer.rank(),
    is_admin: user.role >= Role.admin.rank(),
    has_week: access.own_routine(db, user).visits.any(visit => db.is_open(visit.spot_id)),
    is_alone: is_alone(db, user),
  }
}

fn is_alone(db: State, user: User) -> Bool {
  for row in db.names.all() {
    if row.key() != user.id and not db.departures.has(row.key()) { return false }
  }

  true
}

export mutation rename(user: User, edit db: State, change: Edit<UserName>) -> UserName {
  name = change.over(own_name(db, user))
  naming.give(edit db, user.id, name)
  name
}

fn own_name(db: State, user: User) -> UserName {
  db.names.get(user.id) else panic("every account is made with a name")
}

// The page calls this twice: the first call mails a code, and the second brings it. Without that, a
// stranger could take someone's address, and be taken for them. The function that's passed last
// runs in the transaction that adds the user.
export mutation join(
  edit session: Session,
  name: UserName,
  email: Text,
  password: Password,
  code: Text?,
) by anyone {
  safe to repeat

  if database.state().is_invitation_only() {
    fail calls.forbidden("You need an invitation to join.")
  }

  account_mail.check_can_send()
  backend.sign_up_with_code(edit session, email, password, code, database, (draft, user) => {
    naming.give(edit draft.state, user.id, name)
  })
}

export mutation sign_in(edit session: Session, email: Text, password: Password) by anyone {
  safe to repeat

  backend.sign_in(edit session, email, password, database)
}

export mutation change_password(
  edit session: Session,
  user: User,
  old_password: Password,
  new_password: Password,
) {
  backend.change_password(edit session, user, old_password, new_password, database, (_, _) => {})
}
