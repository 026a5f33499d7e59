// Signing in, and a user's own account. Nobody joins by themselves: people.stet invites them.
import server/backend { Password, Session, User }
import ./records
import ./roles
import ./state { database, State }

pub type UserName = records.UserName

pub fn name_of(db: State, user_id: Str) -> Text { db.names.get(user_id) else "" }

pub data Me { id: Text, name: Text, is_manager: Bool, desk: Text? }

export query me(user: User, db: State) -> Me {
  Me {
    id: user.id,
    name: name_of(db, user.id),
    is_manager: roles.with_rank(user.role) is :manager,
    desk: db.desks.get(user.id),
  }
}

export mutation sign_in(edit session: Session, email: Text, password: Password) by anyone {
  safe to repeat

  backend.sign_in(edit session, email, password, database)
}

export mutation change_password(
  edit session: Session,
  user: User,
  old_password: Password,
  new_password: Password,
) {
  backend.change_password(edit session, user, old_password, new_password, database, (_, _) => {})
}
