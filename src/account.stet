// Joining, signing in, and a user's own account.
import calls { Edit }
import server/backend { Password, Session, User }
import ../share/joining { anyone_may_join }
import ./account_mail
import ./legibility { check_legible }
import ./roles
import ./state { database, State }

pub type UserName = state.UserName

export query my_name(user: User, db: State) -> UserName { db.own_name(user) }

// The first instructor comes from the server's settings, so this is how she gets a name to sign
// with.
export mutation rename(user: User, edit db: State, name: Edit<UserName>) -> UserName {
  new_name = name.over(my_name(user, db))
  check_legible(new_name, "name")
  db.set_own_name(user, new_name)
  new_name
}

export query is_instructor(user: User) -> Bool { roles.is_instructor(user.role) }

// The page calls this twice: the first call mails a code, and the second brings it. Without that, a
// stranger could take someone's address, and be given their records by an instructor who goes by
// it. The function that's passed last runs in the transaction that adds the user. It can refuse
// them or save rows.
export mutation join(
  edit session: Session,
  name: UserName,
  email: Text,
  password: Password,
  code: Text?,
) by anyone {
  safe to repeat

  if not anyone_may_join { fail calls.forbidden("You need an invitation to join.") }
  check_legible(name, "name")
  account_mail.check_can_send()
  backend.sign_up_with_code(edit session, email, password, code, database, (draft, user) => {
    draft.state.name_new_member(user, name)
  })
}

export mutation sign_in(edit session: Session, email: Text, password: Password) by anyone {
  safe to repeat

  backend.sign_in(edit session, email, password, database)
}

export mutation change_password(
  edit session: Session,
  user: User,
  old_password: Password,
  new_password: Password,
) {
  backend.change_password(edit session, user, old_password, new_password, database, (_, _) => {})
}
