// Signing in, and a user's own account. Nobody joins by themselves: see people.stet.
import server/backend { Password, Session, User }
import ../share/roles { Role }
import ../share/words { UserName }
import ./state { database, State }

pub data Me { name: UserName, role: Role }

export query me(user: User, db: State) -> Me {
  Me { name: db.person_name(user.id), role: roles.with_rank(user.role) }
}

export mutation sign_in(edit session: Session, email: Text, password: Password) by anyone {
  safe to repeat

  backend.sign_in(edit session, email, password, database)
}

export mutation change_password(
  edit session: Session,
  user: User,
  old_password: Password,
  new_password: Password,
) {
  backend.change_password(edit session, user, old_password, new_password, database, (_, _) => {})
}
