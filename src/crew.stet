// The crew is everyone who has been let in or invited, even if they're disabled. A chef tells them
// apart by name, so no two are given the same one.
import calls
import unicode
import server/backend { Staff, Tx }
import server/members
import server/members { Members }
import ../share/readable { check_readable, is_readable, shows_nothing }
import ./roles
import ./roles { Role }
import ./state { database, State, UserName }

// An invitation comes with a role, and disabling someone leaves theirs.
pub fn has(accounts: Members, id: Str) -> Bool {
  accounts.get(id) is some(member) and roles.is_let_in(member.role)
}

// Two names are the same if they have the same key.
fn key_of(name: Str) -> Text {
  var shown = ""
  for c in name.chars {
    if c.is_space() or not shows_nothing(c) { shown.push_char(c) }
  }

  unicode.name_key(unicode.words(shown).join(" "))
}

// Whether any of the crew has this name, apart from the person with this id.
pub fn is_taken(db: State, accounts: Members, name: Str, id: Str) -> Bool {
  claim result == any other, theirs in db.names.contents() {
    other != id and has(accounts, other) and key_of(theirs) == key_of(name)
  }

  key = key_of(name)
  db.names.all()
    .to_list()
    .any(((other, theirs)) => other != id and has(accounts, other) and key_of(theirs) == key)
}

// A newcomer may have a taken name, since a refusal would tell them one of the crew's. This goes by
// their saved role and not their request's, which is stale if they've just been let in.
pub fn set_name(edit db: State, tx: Tx, id: Str, name: UserName) {
  claim succeeds
    == ((old db).names.row(id) == name
      or (is_readable(name)
        and not (has(tx.members, id) and is_taken(old db, tx.members, name, id))))
  claim if succeeds {
    db.names.row(id) == name and db.names.differs_only_at((old db).names, id)
  }

  if db.names.get(id) == name { return }
  check_readable(name, "name")
  if has(tx.members, id) and is_taken(db, tx.members, name, id) {
    fail calls.invalid("That name is taken.", field: "name")
  }

  db.names.put(id, name)
}

// Only a letting-in is judged, so two who already share a name can still be given other roles.
pub fn set_role(db: State, edit tx: Tx, chef: Staff, id: Str, role: Role) {
  claim if succeeds and not has((old tx).members, id) and db.names.row(id) is some(name) {
    not is_taken(db, tx.members, name, id)
  }

  is_letting_in = not has(tx.members, id)
  members.set_role(edit tx, id, role.rank(), members.as_staff(chef), database)
  if is_letting_in and db.names.get(id) is some(name) and is_taken(db, tx.members, name, id) {
    fail calls.invalid("Their name is taken. Have them change it first.")
  }
}

// The first of "Head chef", "Head chef 2" and so on that isn't taken.
pub fn name_for_head_chef(db: State, accounts: Members, id: Str) -> UserName {
  claim is_readable(result) and not is_taken(db, accounts, result, id)

  var name: UserName = "Head chef", number = 1
  while is_taken(db, accounts, name, id) {
    invariant is_readable(name)

    number += 1
    name = "Head chef {number}"
  }

  name
}
