// Joining, signing in, and a user's own account.
import calls { Edit }
import server/backend { Password, Session, Tx, User }
import server/store
import ../share/readable { check_readable }
import ./access
import ./account_mail
import ./crew
import ./roles
import ./roles { Role }
import ./state { database, State, UserName }

pub fn name_of(db: State, user_id: Str) -> Text { db.names.get(user_id) else "" }

// This takes just the names, so that secrecy.stet can tell that it doesn't depend on a ballot.
pub fn sorted_names(names: store.Table<Text, UserName>, user_ids: [Text]) -> List<Text> {
  user_ids.map(id => Text(names.get(id) else "")).sorted()
}

pub data Me { id: Text, name: UserName, role: Role, is_chef: Bool }

export query me(user: User, db: State) -> Me {
  Me {
    id: user.id,
    name: db.names.get(user.id) else panic("every account is given a name"),
    role: roles.with_rank(user.role),
    is_chef: access.may_see_people(user),
  }
}

// A form can only show a refusal at a field if that's part of a record.
pub data Profile { name: UserName }

export mutation rename(edit db: State, edit tx: Tx, profile: Edit<Profile>) -> Profile {
  name = db.names.get(tx.user_id) else panic("every account is given a name")
  typed = profile.over(Profile { name })
  crew.set_name(edit db, tx, tx.user_id, typed.name)
  typed
}

// The page calls this twice: the first call mails a code, and the second brings it. Without that, a
// stranger could take someone's address, and be given their records by staff who go by it. The
// function that's passed last runs in the transaction that adds the user. It can refuse them or
// save rows.
export mutation join(
  edit session: Session,
  name: UserName,
  email: Text,
  password: Password,
  code: Text?,
) by anyone {
  safe to repeat

  check_readable(name, "name")
  account_mail.check_can_send()
  backend.sign_up_with_code(edit session, email, password, code, database, (draft, user) => {
    if crew.has(draft.tx.members, user.id) { panic("someone who joins is a newcomer") }
    draft.state.names.insert(user.id, name)
  })
}

export mutation sign_in(edit session: Session, email: Text, password: Password) by anyone {
  safe to repeat

  backend.sign_in(edit session, email, password, database)
}

export mutation change_password(
  edit session: Session,
  user: User,
  old_password: Password,
  new_password: Password,
) {
  backend.change_password(edit session, user, old_password, new_password, database, (_, _) => {})
}
