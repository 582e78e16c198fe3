// Who may see and do what. Queries and mutations ask these functions, and don't test the user
// themselves.
import calls
import server/backend { Staff, Tx, User }
import ./roles
import ./roles { Role }

// Someone whom a chef has let in. Only this module can make one, so nothing that needs one can skip
// the check.
pub check Viewer { pub readonly id: Text, rank: Int }

pub fn viewer(user: User) -> Viewer { admit(user.id, user.role) }

// A mutation starts from its Tx, since that's who `State.rules` holds responsible.
pub fn actor(tx: Tx) -> Viewer { admit(tx.user_id, tx.role) }

fn admit(id: Str, rank: Int) -> Viewer {
  if not roles.is_let_in(rank) {
    fail calls.forbidden("A chef has to let you in first.").with_code("not_let_in")
  }

  Viewer { id, rank }
}

pub fn Viewer.may_post(self) -> Bool { roles.is_chef(@rank) }

pub fn Viewer.check_may_post(self) {
  if not @may_post() { fail calls.forbidden("Only a chef can post a meal.") }
}

pub fn roles_to_give(chef: Staff) -> List<Role> {
  if chef.role >= Role.head_chef.rank() {
    [:diner, :cook, :sous_chef, :head_chef]
  } else {
    [:diner, :cook]
  }
}

pub fn check_may_give(chef: Staff, role: Role) {
  if not roles_to_give(chef).has(role) { fail calls.forbidden("You can't give that role.") }
}
