// A chef enters what the ingredients really cost.
import calls { Edit }
import server/backend { ServerZone, Tx }
import ./access
import ./calendar
import ./meal { Cost }
import ./state { State }

// This also opens the vote.
export mutation enter(edit db: State, edit tx: Tx, zone: ServerZone, id: Text, cost: Cost) {
  var saved = access.meal_to(:enter_cost, db, access.actor(tx), id, calendar.today(tx.now, zone))
  saved.stage = :voting(cost)
  db.meals.put(id, saved)
}

export mutation correct(
  edit db: State,
  edit tx: Tx,
  zone: ServerZone,
  id: Text,
  cost: Edit<Cost>,
) -> Cost {
  var saved = access.meal_to(:correct_cost, db, access.actor(tx), id, calendar.today(tx.now, zone))
  :voting(entered) = saved.stage else panic("access only allows this during the vote")
  corrected = cost.over(entered)
  saved.stage = :voting(corrected)
  db.meals.put(id, saved)
  corrected
}
