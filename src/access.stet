// Who may see and do what. Queries and mutations ask these functions, and don't test the user
// themselves.
import calls
import server/backend { Tx }
import ./roles { Role }

pub fn check_may_post(tx: Tx) {
  if tx.role < Role.staff.rank() { fail calls.forbidden("Only a chef can post a meal.") }
}
