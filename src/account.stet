// Signing in, and a user's own account. People get one by invitation (people.stet).
import calls
import time
import server/backend { Now, Password, Session, User }
import ../share/joining { anyone_may_join }
import ../share/period { date_of }
import ./account_mail
import ./roles { Role }
import ./state { database, State }

pub type UserName = state.UserName

pub fn name_of(db: State, user_id: Str) -> Text { db.names.get(user_id) else "" }

pub data Me { name: Text, role: Role, may_book: Bool, is_editor: Bool, today: time.Date }

export query me(user: User, now: Now, db: State) -> Me {
  Me {
    name: name_of(db, user.id),
    role: roles.with_rank(user.role),
    may_book: state.may_book(user),
    is_editor: state.is_editor(user),
    today: date_of(db.today(now)),
  }
}

// This refuses everyone, since share/joining.stet has switched off joining without an invitation.
// If that were switched on, a first call would mail a code, and a second would bring it to show
// whose address it is.
export mutation join(
  edit session: Session,
  name: UserName,
  email: Text,
  password: Password,
  code: Text?,
) by anyone {
  safe to repeat

  if not anyone_may_join { fail calls.forbidden("You need an invitation to join.") }
  account_mail.check_can_send()
  backend.sign_up_with_code(edit session, email, password, code, database, (draft, user) => {
    draft.state.names.insert(user.id, name)
  })
}

export mutation sign_in(edit session: Session, email: Text, password: Password) by anyone {
  safe to repeat

  backend.sign_in(edit session, email, password, database)
}

export mutation change_password(
  edit session: Session,
  user: User,
  old_password: Password,
  new_password: Password,
) {
  backend.change_password(edit session, user, old_password, new_password, database, (_, _) => {})
}
