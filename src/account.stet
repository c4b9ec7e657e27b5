// Joining, signing in, and a user's own account.
import server/backend { Password, Session, User }
import ./account_mail
import ./roles
import ./roles { Duty, Role }
import ./state { database, Stamp, State }

pub type UserName = state.UserName

pub fn name_of(db: State, user_id: Str) -> Text { db.names.get(user_id) else "" }

// A Stamp as the page shows it.
pub data Byline { name: Text, at: Moment }

pub fn byline(db: State, stamp: Stamp) -> Byline {
  Byline { name: name_of(db, stamp.user_id), at: stamp.at }
}

// Who is signed in, and what the page should offer them.
pub data Me { name: Text, role: Role, duties: List<Duty> }

// Returns none for a visitor.
export query me(user: User?, db: State) -> Me? by anyone { user.map(it => describe(db, it)) }

// The same, for a screen that a visitor has to sign in to.
export query profile(user: User, db: State) -> Me { describe(db, user) }

fn describe(db: State, user: User) -> Me {
  role = roles.with_rank(user.role)
  Me { name: name_of(db, user.id), role, duties: Duty.all.filter(duty => role.may(duty)) }
}

// Anyone may join, as a gardener. The page calls this twice: the first call mails a code, and the
// second brings it. Without that, a stranger could take someone's address, and be given their role
// by an admin who goes by it.
export mutation join(
  edit session: Session,
  name: UserName,
  email: Text,
  password: Password,
  code: Text?,
) by anyone {
  safe to repeat

  account_mail.check_can_send()
  backend.sign_up_with_code(edit session, email, password, code, database, (draft, user) => {
    draft.state.names.insert(user.id, name)
  })
}

export mutation sign_in(edit session: Session, email: Text, password: Password) by anyone {
  safe to repeat

  backend.sign_in(edit session, email, password, database)
}

export mutation change_password(
  edit session: Session,
  user: User,
  old_password: Password,
  new_password: Password,
) {
  backend.change_password(edit session, user, old_password, new_password, database, (_, _) => {})
}
