// Signing in, and a user's own account.
import calls { Edit }
import server/backend { Password, Session, User }
import ../share/names { Name }
import ./roles { Role }
import ./state { database, State }

pub data Me { name: Name, role: Role, hotel_id: Text? }

pub fn name_of(db: State, user_id: Str) -> Name { db.names.get(user_id) else "Unnamed" }

export query me(user: User, db: State) -> Me {
  Me {
    name: name_of(db, user.id),
    role: roles.with_rank(user.role),
    hotel_id: db.hotel_of(user.id),
  }
}

export mutation rename(user: User, edit db: State, change: Edit<Name>) -> Name {
  name = change.over(name_of(db, user.id))
  db.names.put(user.id, name)
  name
}

export mutation sign_in(edit session: Session, email: Text, password: Password) by anyone {
  safe to repeat

  backend.sign_in(edit session, email, password, database)
}

export mutation change_password(
  edit session: Session,
  user: User,
  old_password: Password,
  new_password: Password,
) {
  backend.change_password(edit session, user, old_password, new_password, database, (_, _) => {})
}
