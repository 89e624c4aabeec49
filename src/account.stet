// Signing in, and a user's own account.
import calls { Edit }
import server/backend { Password, Session, User }
import ../share/roles { Role }
import ./rows
import ./state { database, State }

pub type UserName = rows.UserName

pub data Me { name: UserName, role: Role, is_senior: Bool }

pub fn name_of(db: State, user_id: Str) -> UserName { db.names.get(user_id) else "Someone" }

export query me(user: User, db: State) -> Me {
  Me {
    name: name_of(db, user.id),
    role: roles.with_rank(user.role),
    is_senior: roles.is_senior(user.role),
  }
}

export mutation rename(user: User, edit db: State, name: Edit<UserName>) -> UserName {
  new_name = name.over(name_of(db, user.id))
  db.names.put(user.id, new_name)
  new_name
}

// The page never calls this. It only tells anyone else who does why they can't join.
// allow(unread): a call is only answered if it has these arguments, under these names.
export mutation join(
  edit session: Session,
  name: UserName,
  email: Text,
  password: Password,
  code: Text?,
) by anyone {
  safe to repeat

  fail calls.forbidden("You need an invitation to join.")
}

export mutation sign_in(edit session: Session, email: Text, password: Password) by anyone {
  safe to repeat

  backend.sign_in(edit session, email, password, database)
}

export mutation change_password(
  edit session: Session,
  user: User,
  old_password: Password,
  new_password: Password,
) {
  backend.change_password(edit session, user, old_password, new_password, database, (_, _) => {})
}
