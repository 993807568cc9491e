// Joining, signing in, and a user's own account.
import error
import settings { Given }
import server/backend { Password, Session, User }
import ./access
import ./account_mail
import ./site_settings { Settings }
import ./state { database, Person, State }
import ./watch

pub type UserName = watch.UserName

export query my_name(user: User, db: State) -> Text { access.person(db, user).name }

// The page calls this twice: the first call mails a code, and the second brings it. Without that, a
// stranger could take someone's address, and accept an invitation that was meant for them. The
// function that's passed last runs in the transaction that adds the user. It can refuse them or
// save rows.
export mutation join(
  edit session: Session,
  name: UserName,
  email: Text,
  password: Password,
  code: Text?,
) by anyone {
  safe to repeat

  account_mail.check_can_send()
  backend.sign_up_with_code(edit session, email, password, code, database, (draft, user) => {
    address = user.name.lower_ascii()
    if not access.may_join(draft.state, Given<Settings>.get().roster, address) {
      fail error.forbidden("Only this site's newsroom, and the editors whom they invite, can join.")
    }

    draft.state.people.insert(user.id, Person { name, address })
  })
}

export mutation sign_in(edit session: Session, email: Text, password: Password) by anyone {
  safe to repeat

  backend.sign_in(edit session, email, password, database)
}

export mutation change_password(
  edit session: Session,
  user: User,
  old_password: Password,
  new_password: Password,
) {
  backend.change_password(edit session, user, old_password, new_password, database, (_, _) => {})
}
