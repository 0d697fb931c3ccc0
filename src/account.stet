// Signing in, and a user's own account.
import calls { Edit }
import server/backend { Password, Session, User }
import ../share/looks
import ./access
import ./access { Duty }
import ./roles
import ./roles { Role }
import ./state { database, State }

pub type UserName = state.UserName

pub fn name_of(db: State, user_id: Str) -> Text { db.names.get(user_id) else "" }

pub data Me { name: UserName, role: Role, duties: List<Duty> }

export query me(user: User, db: State) -> Me {
  Me {
    name: own_name(db, user),
    role: roles.with_rank(user.role),
    duties: Duty.all.filter(duty => access.may(user, duty)),
  }
}

export mutation rename(user: User, edit db: State, change: Edit<UserName>) -> UserName {
  name = checked_name(db, user.id, change.over(own_name(db, user)))
  db.names.put(user.id, name)
  name
}

// Returns the name to save for that user, unless it's someone else's.
pub fn checked_name(db: State, user_id: Str, typed: UserName) -> UserName {
  // People who already share a name may keep it.
  if db.names.get(user_id) == typed { return typed }

  name = UserName.of(looks.as_shown(typed)) else fail calls.invalid("Enter a name.")
  if db.is_name_taken(name, user_id) { fail calls.invalid("Someone is already named {name}.") }

  name
}

fn own_name(db: State, user: User) -> UserName {
  db.names.get(user.id) else panic("every account is saved with a name")
}

// Everyone is invited, so the page never calls this. It only tells anyone who does why they can't
// join. Its parameters decide which requests get that answer, and which are called malformed.
export mutation join(
  edit _: Session,
  name: UserName,
  email: Text,
  password: Password,
  code: Text?,
) by anyone {
  _ = (name, email, password, code)
  fail calls.forbidden("You need an invitation to join.")
}

export mutation sign_in(edit session: Session, email: Text, password: Password) by anyone {
  safe to repeat

  backend.sign_in(edit session, email, password, database)
}

export mutation change_password(
  edit session: Session,
  user: User,
  old_password: Password,
  new_password: Password,
) {
  backend.change_password(edit session, user, old_password, new_password, database, (_, _) => {})
}
