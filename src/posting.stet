// A chef posts a meal.
import calls
import time
import server/backend { ServerZone, Tx }
import ./access
import ./calendar
import ./meal { Meal, Terms }
import ./state { State }

// Returns the new meal's id.
export mutation post(edit db: State, edit tx: Tx, zone: ServerZone, terms: Terms) -> Text {
  access.actor(tx).check_may_post()
  check_day(terms.day, calendar.today(tx.now, zone))
  id = tx.new_id()
  db.meals.insert(id, Meal { terms, posted_by: tx.user_id })
  id
}

fn check_day(day: time.Date, today: time.Date) {
  if day < today {
    fail calls.invalid("That day has already passed.", field: "day")
  }

  if time.days_between(today, day) > 365 {
    fail calls.invalid("Choose a day within the next year.", field: "day")
  }
}
