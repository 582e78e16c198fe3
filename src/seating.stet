// People take their seats at a meal's table, or wait for one. A chef can add or remove them.
import server/backend { ServerZone, Tx }
import ./access
import ./meal { Meal }
import ./state { State }

export mutation ask(edit db: State, edit tx: Tx, zone: ServerZone, id: Text) {
  claim succeeds == access.may_now(:sit, old db, old tx, zone, id)
  claim if succeeds { has_just_added(db, old db, id, tx.user_id) }

  var saved = access.meal_to(:sit, db, tx, zone, id)
  saved.add_to_line(tx.user_id)
  db.meals.put(id, saved)
}

export mutation leave(edit db: State, edit tx: Tx, zone: ServerZone, id: Text) {
  claim succeeds == access.may_now(:sit, old db, old tx, zone, id)
  claim if succeeds { has_just_removed(db, old db, id, tx.user_id) }

  var saved = access.meal_to(:sit, db, tx, zone, id)
  saved.remove_from_line(tx.user_id)
  db.meals.put(id, saved)
}

export mutation add(edit db: State, edit tx: Tx, zone: ServerZone, id: Text, guest_id: Text) {
  claim succeeds
    == (access.may_now(:seat_others, old db, old tx, zone, id)
      and (old db).meals.row(id) is some(was)
      and access.may_be_added(old tx, was, guest_id))
  claim if succeeds { has_just_added(db, old db, id, guest_id) }

  var saved = access.meal_to(:seat_others, db, tx, zone, id)
  access.check_may_be_added(tx, saved, guest_id)
  saved.add_to_line(guest_id)
  db.meals.put(id, saved)
}

export mutation remove(edit db: State, edit tx: Tx, zone: ServerZone, id: Text, guest_id: Text) {
  claim succeeds == access.may_now(:seat_others, old db, old tx, zone, id)
  claim if succeeds { has_just_removed(db, old db, id, guest_id) }

  var saved = access.meal_to(:seat_others, db, tx, zone, id)
  saved.remove_from_line(guest_id)
  db.meals.put(id, saved)
}

// Whether all that has changed is that this person is at the end of the line, if they weren't in
// it.
spec fn has_just_added(db: State, before: State, id: Str, guest_id: Text) -> Bool {
  before.meals.row(id) is some(was)
    and db.meals.row(id) is some(now)
    and now.table is not none
    and now.line() == (if was.line().has(guest_id) { was.line() } else { was.line() + [guest_id] })
    and db.has_just_saved(before, id, Meal { ..was, table: now.table })
}

// Whether all that has changed is that this person is out of the line, and the rest have moved up.
spec fn has_just_removed(db: State, before: State, id: Str, guest_id: Text) -> Bool {
  before.meals.row(id) is some(was)
    and db.meals.row(id) is some(now)
    and now.table is not none
    and now.line() == was.line().filter(other => other != guest_id)
    and db.has_just_saved(before, id, Meal { ..was, table: now.table })
}
