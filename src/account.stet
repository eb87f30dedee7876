// Signing in, and a user's own account.
import server/backend { Password, Session, User }
import ./access
import ./state { database, State }

pub type UserName = state.UserName

pub fn name_of(db: State, user_id: Str) -> Text { db.names.get(user_id) else "" }

// `school_name` is none until the book has been opened.
pub data Me { id: Text, name: Text, school_name: Text?, is_office: Bool, is_head: Bool }

export query me(user: User, db: State) -> Me {
  viewer = access.viewer(user)
  Me {
    id: user.id,
    name: name_of(db, user.id),
    school_name: db.school?.name,
    is_office: viewer.is_office,
    is_head: viewer.is_head,
  }
}

export mutation sign_in(edit session: Session, email: Text, password: Password) by anyone {
  safe to repeat

  backend.sign_in(edit session, email, password, database)
}

export mutation change_password(
  edit session: Session,
  user: User,
  old_password: Password,
  new_password: Password,
) {
  backend.change_password(edit session, user, old_password, new_password, database, (_, _) => {})
}
