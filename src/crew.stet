// The crew is everyone who has been let in or invited, even if they're disabled. A chef tells them
// apart by name, so no two are given the same one.
import unicode
import server/members { Members }
import ../share/readable
import ./roles
import ./state { State }

// An invitation comes with a role, and disabling someone leaves theirs.
pub fn has(accounts: Members, id: Str) -> Bool {
  accounts.get(id) is some(member) and roles.is_let_in(member.role)
}

// Two names are the same if they have the same key.
fn key_of(name: Str) -> Text {
  var shown = ""
  for c in name.chars {
    if c.is_space() or not readable.shows_nothing(c) { shown.push_char(c) }
  }

  unicode.name_key(unicode.words(shown).join(" "))
}

// Whether any of the crew has this name, apart from the person with this id.
pub fn is_taken(db: State, accounts: Members, name: Str, id: Str) -> Bool {
  claim result == any other, theirs in db.names.contents() {
    other != id and has(accounts, other) and key_of(theirs) == key_of(name)
  }

  key = key_of(name)
  db.names.all()
    .to_list()
    .any(((other, theirs)) => other != id and has(accounts, other) and key_of(theirs) == key)
}
