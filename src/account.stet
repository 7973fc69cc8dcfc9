// Joining, signing in, and a user's own account.
import server/backend { Password, Session, User }
import ./access
import ./account_mail
import ./state { database, State }

pub type UserName = state.UserName

pub fn name_of(db: State, user_id: Str) -> Text { db.names.get(user_id) else "" }

// What the page needs to greet someone and choose their links. `offers` are waiting for their
// reply.
pub data Me { name: Text, is_analyst: Bool, is_admin: Bool, offers: Int, to_decide: Int }

// Gives none to a visitor.
export query me(user: User?, db: State) -> Me? by anyone {
  member = try user
  Me {
    name: name_of(db, member.id),
    is_analyst: access.is_analyst(member.role),
    is_admin: access.is_admin(member.role),
    offers: access.own_requests(db, member).count(row => row.1.status is :offered(_)),
    to_decide: access.number_to_decide(db, member),
  }
}

export query my_name(user: User, db: State) -> Text { name_of(db, user.id) }

// The page calls this twice: the first call mails a code, and the second brings it. Without that, a
// stranger could take someone's address, and be given their records by staff who go by it.
export mutation join(
  edit session: Session,
  name: UserName,
  email: Text,
  password: Password,
  code: Text?,
) by anyone {
  safe to repeat

  account_mail.check_can_send()
  backend.sign_up_with_code(edit session, email, password, code, database, (draft, user) => {
    draft.state.names.insert(user.id, name)
  })
}

export mutation sign_in(edit session: Session, email: Text, password: Password) by anyone {
  safe to repeat

  backend.sign_in(edit session, email, password, database)
}

export mutation change_password(
  edit session: Session,
  user: User,
  old_password: Password,
  new_password: Password,
) {
  backend.change_password(edit session, user, old_password, new_password, database, (_, _) => {})
}
