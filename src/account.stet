// Joining, signing in, and a user's own account.
import calls { Edit }
import error
import server/backend { Password, Session, Tx, User }
import ../share/joining { anyone_may_join }
import ./account_mail
import ./name_row
import ./roles { Role }
import ./state { database, Names, State }

pub type UserName = name_row.UserName

pub fn name_of(names: Names, user_id: Str) -> Text { names.get(user_id) else "" }

// The ids of whoever goes by this name, or by one that looks the same.
pub fn holders_of(db: State, name: Str) -> List<Text> {
  db.names.all_with_key(it => it.name, name_row.name_key(name)).keys()
}

fn check_legible(name: Str) {
  if not name_row.is_legible(name) {
    fail calls.invalid("That name has hidden characters. Try typing it afresh.", field: "name")
  }
}

const name_is_taken = "Someone here has that name already. Try adding an initial."

pub fn set_name(edit db: State, user_id: Str, name: UserName) {
  check_legible(name)
  if holders_of(db, name).any(holder => holder != user_id) {
    fail calls.invalid(name_is_taken, field: "name")
  }

  db.names.put(user_id, name)
}

export query my_name(user: User, db: State) -> UserName {
  db.names.get(user.id) else panic("every account is given a name")
}

export mutation rename(edit db: State, edit tx: Tx, name: Edit<UserName>) -> UserName {
  current = db.names.get(tx.user_id) else panic("every account is given a name")
  new_name = name.over(current)
  set_name(edit db, tx.user_id, new_name)
  new_name
}

export query my_id(user: User) -> Text { user.id }
export query is_staff(user: User) -> Bool { user.role >= Role.staff.rank() }
export query is_owner(user: User) -> Bool { user.role >= Role.owner.rank() }

// The page calls this twice: the first call mails a code, and the second brings it. Without that, a
// stranger could take someone's address, and be given their records by staff who go by it. The
// function that's passed last runs in the transaction that adds the user. It can refuse them or
// save rows.
export mutation join(
  edit session: Session,
  name: UserName,
  email: Text,
  password: Password,
  code: Text?,
) by anyone {
  safe to repeat

  if not anyone_may_join { fail calls.forbidden("You need an invitation to join.") }
  check_legible(name)
  account_mail.check_can_send()
  backend.sign_up_with_code(edit session, email, password, code, database, (draft, user) => {
    set_name(edit draft.state, user.id, name) catch _ { fail error.conflict(name_is_taken) }
  })
}

export mutation sign_in(edit session: Session, email: Text, password: Password) by anyone {
  safe to repeat

  backend.sign_in(edit session, email, password, database)
}

export mutation change_password(
  edit session: Session,
  user: User,
  old_password: Password,
  new_password: Password,
) {
  backend.change_password(edit session, user, old_password, new_password, database, (_, _) => {})
}
