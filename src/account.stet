// Signing in, and a user's own account. Nobody joins by themselves: a director invites them.
import calls { Edit }
import server/backend { Password, Session, Tx, User }
import ./access
import ./state { database, State }

pub type UserName = state.UserName

pub fn name_of(db: State, user_id: Str) -> Text { db.names.get(user_id) else "" }

pub data OwnGroup { id: Text, name: Text }

// `group` is the one that they lead.
pub data Profile { name: Text, is_director: Bool, group: OwnGroup? }

export query profile(user: User, db: State) -> Profile {
  Profile {
    name: name_of(db, user.id),
    is_director: access.is_director(user),
    group: access.group_led_by(db, user.id).map(((id, group)) => OwnGroup { id, name: group.name }),
  }
}

export mutation rename(edit db: State, edit tx: Tx, name: Edit<UserName>) -> UserName {
  new_name = name.over(db.names.get(tx.user_id) else panic("every account has a name"))
  db.names.put(tx.user_id, new_name)
  new_name
}

export mutation sign_in(edit session: Session, email: Text, password: Password) by anyone {
  safe to repeat

  backend.sign_in(edit session, email, password, database)
}

export mutation change_password(
  edit session: Session,
  user: User,
  old_password: Password,
  new_password: Password,
) {
  backend.change_password(edit session, user, old_password, new_password, database, (_, _) => {})
}
