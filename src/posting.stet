// A chef posts a meal, changes it before anyone has bid, or calls it off.
import calls { Edit }
import time
import server/backend { ServerZone, Tx }
import ./access
import ./calendar
import ./meal { Meal, Reason, Terms }
import ./state { State }

// Returns the new meal's id.
export mutation post(edit db: State, edit tx: Tx, zone: ServerZone, terms: Terms) -> Text {
  access.actor(tx).check_may_post()
  check_day(terms.day, calendar.today(tx.now, zone))
  id = tx.new_id()
  db.meals.insert(id, Meal { terms, posted_by: tx.user_id })
  id
}

export mutation change(
  edit db: State,
  edit tx: Tx,
  zone: ServerZone,
  id: Text,
  terms: Edit<Terms>,
) -> Terms {
  today = calendar.today(tx.now, zone)
  var saved = access.meal_to(:change_terms, db, access.actor(tx), id, today)
  saved.terms = terms.over(saved.terms)
  check_day(saved.terms.day, today)
  db.meals.put(id, saved)
  saved.terms
}

export mutation call_off(edit db: State, edit tx: Tx, zone: ServerZone, id: Text, reason: Reason) {
  var saved = access.meal_to(:call_off, db, access.actor(tx), id, calendar.today(tx.now, zone))
  saved.stage = :called_off(reason)
  db.meals.put(id, saved)
}

fn check_day(day: time.Date, today: time.Date) {
  if day < today {
    fail calls.invalid("That day has already passed.", field: "day")
  }

  if time.days_between(today, day) > 365 {
    fail calls.invalid("Choose a day within the next year.", field: "day")
  }
}
