// A chef posts a meal, changes it before anyone has bid, or calls it off.
import calls { Edit, Seen }
import time
import server/backend { ServerZone, Tx }
import ../share/readable { check_readable, is_readable }
import ./access
import ./calendar
import ./guards
import ./guards { KnownCook }
import ./meal { Meal, Reason, Terms }
import ./roles
import ./state { State }

// Returns the new meal's id.
export mutation post(edit db: State, edit tx: Tx, zone: ServerZone, terms: Terms) -> Text {
  claim succeeds
    == (roles.is_chef(tx.role)
      and is_readable(terms.title)
      and is_postable(terms.day, calendar.today(tx.now, zone)))
  claim if succeeds {
    (old db).meals.row(result) is none
      and db.has_just_saved(old db, result, Meal { terms, posted_by: tx.user_id })
  }

  access.actor(tx).check_may_post()
  check_readable(terms.title, "title")
  check_day(terms.day, calendar.today(tx.now, zone))
  id = tx.new_id()
  db.meals.insert(id, Meal { terms, posted_by: tx.user_id })
  id
}

export mutation change(
  edit db: State,
  edit tx: Tx,
  zone: ServerZone,
  id: Text,
  terms: Edit<Terms>,
) -> Terms {
  // `terms.over` gives what the chef typed, and fails unless they began from the saved terms.
  claim succeeds
    == (access.may_now(:change_terms, old db, old tx, zone, id)
      and (old db).meals.row(id) is some(was)
      and terms.over(was.terms) returns typed
      and (typed.title == was.terms.title or is_readable(typed.title))
      and if typed.day == was.terms.day {
        typed.head_count >= was.seated().size
      } else {
        is_postable(typed.day, calendar.today(tx.now, zone))
      })

  // Only a new day unseats anyone.
  claim if (old db).meals.row(id) is some(was) and db.meals.row(id) is some(now) {
    now.terms.day != was.terms.day or every guest in was.seated() { now.seated().has(guest) }
  }

  claim if succeeds and (old db).meals.row(id) is some(was) {
    table: List<Text>? = if result.day == was.terms.day or was.table is none {
      was.table
    } else {
      some([])
    }

    result == terms.over(was.terms)
      and db.has_just_saved(old db, id, Meal { ..was, terms: result, table })
  }

  var saved = access.meal_to(:change_terms, db, tx, zone, id)
  changed = terms.over(saved.terms)
  if changed.title != saved.terms.title { check_readable(changed.title, "title") }
  if changed.day != saved.terms.day {
    check_day(changed.day, calendar.today(tx.now, zone))
    saved.empty_line()
  }

  check_head_count(changed.head_count, saved.seated().size)
  saved.terms = changed
  db.meals.put(id, saved)
  saved.terms
}

// This can't be undone, so it's only done to the meal as the chef saw it, with these `terms` and
// this `cook`.
export mutation call_off(
  edit db: State,
  edit tx: Tx,
  zone: ServerZone,
  id: Text,
  terms: Seen<Terms>,
  cook: KnownCook,
  reason: Reason,
) {
  claim succeeds
    == (access.may_now(:call_off, old db, old tx, zone, id)
      and (old db).meals.row(id) is some(was)
      and terms.value == was.terms
      and guards.knows_cook(was, cook))

  claim if succeeds and (old db).meals.row(id) is some(was) {
    db.has_just_saved(old db, id, Meal { ..was, stage: :called_off(reason) })
  }

  var saved = access.meal_to(:call_off, db, tx, zone, id)
  terms.check_unchanged(
    saved.terms,
    "Another chef has changed this meal. Take a look, and try again.",
  )
  guards.check_knows_cook(saved, cook)
  saved.stage = :called_off(reason)
  db.meals.put(id, saved)
}

spec fn is_postable(day: time.Date, today: time.Date) -> Bool {
  today <= day and time.days_between(today, day) <= 365
}

fn check_day(day: time.Date, today: time.Date) {
  if day < today {
    fail calls.invalid("That day has already passed.", field: "day")
  }

  if time.days_between(today, day) > 365 {
    fail calls.invalid("Choose a day within the next year.", field: "day")
  }
}

fn check_head_count(head_count: Int, seated: Int) {
  if head_count < seated {
    fail calls.invalid(
      "{seated} people are seated, so the head count can't be lower than that.",
      field: "head_count",
    )
  }
}
