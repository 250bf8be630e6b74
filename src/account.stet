// Signing in, and a user's own account.
import calls { Edit }
import server/backend { Password, Session, Tx, User }
import ./roles { Role }
import ./state { database, State }

pub type UserName = state.UserName

pub fn name_of(db: State, user_id: Str) -> Text { db.employees.get(user_id)?.name else "" }

export query my_name(user: User, db: State) -> UserName {
  db.employees.get(user.id)?.name else panic("every account is saved with a name")
}

// The first admin starts out as "Admin", which is no name for a seating plan.
export mutation rename(edit db: State, edit tx: Tx, change: Edit<UserName>) -> UserName {
  employee = db.employees.get(tx.user_id) else panic("every account is saved with a name")
  name = change.over(employee.name)
  db.employees.put(tx.user_id, state.Employee { ..employee, name })
  name
}

export query is_staff(user: User) -> Bool { user.role >= Role.staff.rank() }
export query is_admin(user: User) -> Bool { user.role >= Role.admin.rank() }

// Anyone with an account can see who is in the office on which day, so a manager has to invite each
// of them. The page never calls this, which only tells whoever asks to join why they can't.
export mutation join(
  edit _session: Session,
  name: UserName,
  email: Text,
  password: Password,
  code: Text?,
) by anyone {
  safe to repeat

  _ = (name, email, password, code)  // Without these, a request would be refused as malformed.
  fail calls.forbidden("You need an invitation to join.")
}

export mutation sign_in(edit session: Session, email: Text, password: Password) by anyone {
  safe to repeat

  backend.sign_in(edit session, email, password, database)
}

export mutation change_password(
  edit session: Session,
  user: User,
  old_password: Password,
  new_password: Password,
) {
  backend.change_password(edit session, user, old_password, new_password, database, (_, _) => {})
}
