// Joining, signing in, and a user's own account.
import calls { Edit }
import fields
import server/backend { Password, Session, User }
import ../share/joining { anyone_may_join }
import ../share/names { UserName }
import ./account_mail
import ./numbering
import ./roles { Role }
import ./state { database, State }

// How a player is shown to others. A name alone won't do, since anyone can take anyone else's.
pub data NameTag { name: Text, number: Int }

pub NameTag is fields.Fields

pub fn name_of(db: State, user_id: Str) -> Text { db.names.get(user_id) else "" }

fn number_of(db: State, user_id: Str) -> Int {
  db.numbers.get(user_id) else panic("every account has a number")
}

pub fn tag_of(db: State, user_id: Str) -> NameTag {
  NameTag { name: name_of(db, user_id), number: number_of(db, user_id) }
}

// For a new account, or someone who is invited again.
pub fn register(edit db: State, user_id: Str, name: UserName) {
  require names.is_readable(name)

  db.names.put(user_id, name)
  numbering.assign(edit db, user_id)
}

export query my_number(user: User, db: State) -> Int { number_of(db, user.id) }

export query my_name(user: User, db: State) -> UserName { name_of(db, user.id) }

export mutation rename(user: User, edit db: State, change: Edit<UserName>) -> UserName {
  saved = db.names.get(user.id) else panic("every account has a name")
  name = change.over(saved)
  names.check(name, saved)
  db.names.put(user.id, name)
  name
}

export query is_organizer(user: User) -> Bool { user.role >= Role.organizer.rank() }
export query is_admin(user: User) -> Bool { user.role >= Role.admin.rank() }

// The page calls this twice: the first call mails a code, and the second brings it. Without that, a
// stranger could take someone's address, and be given their records by staff who go by it. The
// function that's passed last runs in the transaction that adds the user. It can refuse them or
// save rows.
export mutation join(
  edit session: Session,
  name: UserName,
  email: Text,
  password: Password,
  code: Text?,
) by anyone {
  safe to repeat

  if not anyone_may_join { fail calls.forbidden("You need an invitation to join.") }
  names.check(name)
  account_mail.check_can_send()
  backend.sign_up_with_code(edit session, email, password, code, database, (draft, user) => {
    register(edit draft.state, user.id, name)
  })
}

export mutation sign_in(edit session: Session, email: Text, password: Password) by anyone {
  safe to repeat

  backend.sign_in(edit session, email, password, database)
}

export mutation change_password(
  edit session: Session,
  user: User,
  old_password: Password,
  new_password: Password,
) {
  backend.change_password(edit session, user, old_password, new_password, database, (_, _) => {})
}
