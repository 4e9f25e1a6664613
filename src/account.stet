// Joining, signing in, and a user's own account.
import calls { Edit }
import error
import server/backend { Password, Session, User }
import ../share/joining { Joining, ask_for_invitation }
import ../share/name_display
import ../share/spelling
import ./access
import ./account_mail
import ./mailbox
import ./state { database, State }

pub type UserName = state.UserName

// Someone's name as others see it. Get it from here, since `db.names` has it as it was typed.
pub fn name_of(db: State, user_id: Str) -> Text {
  name_display.without_controls(db.names.get(user_id) else "")
}

// The same for claims. It's kept apart from `name_of`, so that a slip there breaks them.
pub spec fn shown_name(db: State, user_id: Str) -> Text {
  name_display.without_controls(db.names.row(user_id) else "")
}

fn own_name(db: State, user: User) -> UserName {
  db.names.get(user.id) else panic("every account is given a name")
}

// An account can always keep its name as it is, even if an older release let another share it.
pub fn set_name(edit db: State, user_id: Str, name: UserName) {
  if db.names.get(user_id) == name { return }
  if is_like_anothers(db, user_id, name) {
    fail error.with_field(error.bad_request("That name is taken."), "name")
  }

  db.names.put(user_id, name)
}

// Someone who is respelling their own name is among those counted, and isn't in their own way.
fn is_like_anothers(db: State, user_id: Str, name: Str) -> Bool {
  is_respelling = db.names.get(user_id) is some(own) and spelling.key(own) == spelling.key(name)
  if is_respelling { db.count_named(name) > 1 } else { db.count_named(name) > 0 }
}

pub data Me { name: UserName, may_host: Bool, is_admin: Bool }

export query me(user: User, db: State) -> Me {
  Me { name: own_name(db, user), may_host: access.may_host(user), is_admin: access.is_admin(user) }
}

export mutation rename(user: User, edit db: State, name: Edit<UserName>) -> UserName {
  new_name = name.over(own_name(db, user))
  set_name(edit db, user.id, new_name)
  new_name
}

export query who_may_join(db: State) -> Joining by anyone { db.joining }

fn check_anyone_may_join(db: State) {
  if db.joining != :open { fail error.forbidden(ask_for_invitation) }
}

// The page calls this twice: the first call mails a code, and the second brings it. Without that, a
// stranger could take someone's address, and be made a host by an admin who goes by it. The
// function that's passed last runs in the transaction that adds the user. It can refuse them or
// save rows.
export mutation join(
  edit session: Session,
  name: UserName,
  email: Text,
  password: Password,
  code: Text?,
) by anyone {
  safe to repeat

  check_anyone_may_join(database.state())
  account_mail.check_can_send()
  backend.sign_up_with_code(edit session, email, password, code, database, (draft, user) => {
    check_anyone_may_join(draft.state)  // An admin may have changed it in the meantime.
    mailbox.check_is_free(draft.tx.members, user)
    set_name(edit draft.state, user.id, name)
  })
}

export mutation sign_in(edit session: Session, email: Text, password: Password) by anyone {
  safe to repeat

  backend.sign_in(edit session, email, password, database)
}

export mutation change_password(
  edit session: Session,
  user: User,
  old_password: Password,
  new_password: Password,
) {
  backend.change_password(edit session, user, old_password, new_password, database, (_, _) => {})
}
