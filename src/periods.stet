// Which meals the standings are drawn from. A meal counts toward the month that its day is in.
import time
import ./access
import ./access { Viewer }
import ./lemmas
import ./meal { Meal }
import ./state { State }

pub type Period = this_month | last_month | all_time

// Every meal that counts toward the period, once.
pub spec fn counted(db: State, period: Period, today: time.Date) -> [Meal] {
  db.meals.entries().filter(row => counts(row.1, period, today)).map(row => row.1)
}

spec fn counts(saved: Meal, period: Period, today: time.Date) -> Bool {
  saved.stage is :settled(_) and is_in(saved.terms.day, period, today)
}

spec fn is_in(day: time.Date, period: Period, today: time.Date) -> Bool {
  months_ago = (today.year - day.year) * 12 + today.month - day.month
  match period {
    :this_month => months_ago == 0
    :last_month => months_ago == 1
    :all_time => true
  }
}

pub fn served_in(db: State, viewer: Viewer, period: Period, today: time.Date) -> List<Meal> {
  claim is_permutation(result, counted(db, period, today))

  var past = access.past_meals(db, viewer)
  if days_of(period, today) is some((first, last)) { past = past.from(first).through(last) }

  // A proof can't tell that a walk of an index gives each row once, but a Map has each once.
  by_id = past.to_map()
  prove every id, over in by_id { db.meals.row(id) == over }
  prove every _, over in by_id { is_in(over.terms.day, period, today) }
  prove every id: Text {
    if db.meals.row(id) is some(saved) and counts(saved, period, today) { by_id.get(id) == saved }
  }

  proof lists_each_once(by_id, db, period, today)
  by_id.values().filter(over => over.stage is :settled(_))
}

// A Map that has the period's meals, and perhaps some that were called off, gives each just once.
proof fn lists_each_once(by_id: Map<Text, Meal>, db: State, period: Period, today: time.Date) {
  require every id, over in by_id {
    db.meals.row(id) == over and is_in(over.terms.day, period, today)
  }

  require every id: Text {
    if db.meals.row(id) is some(saved) and counts(saved, period, today) { by_id.get(id) == saved }
  }

  claim is_permutation(
    by_id.values().filter(over => over.stage is :settled(_)),
    counted(db, period, today),
  )

  rows = by_id.entry_list().map(it => (it.key, it.value))
  walked = rows.filter(row => row.1.stage is :settled(_))
  picked = db.meals.entries().filter(row => counts(row.1, period, today))
  prove rows.all_distinct(row => row.0)
  prove db.meals.entries().all_distinct(row => row.0)
  prove every row in walked { db.meals.entries().has(row) and counts(row.1, period, today) }
  prove every row in db.meals.entries() {
    if counts(row.1, period, today) { rows.has(row) }
  }

  lemmas.same_rows(walked, picked)
  permutation_map(walked, picked, row => row.1)
  prove identical(
    rows.map(row => row.1).filter(over => over.stage is :settled(_)),
    walked.map(row => row.1),
  )
}

// The numbers of the period's first and last days, or none if it has no ends.
fn days_of(period: Period, today: time.Date) -> (Int, Int)? {
  claim every day: time.Date {
    is_in(day, period, today)
      == if result is some((first, last)) { first <= day.day_number() <= last } else { true }
  }

  month = match period {
    :this_month => today.year_month()
    :last_month => today.year_month().plus_months(-1) else panic("it's January of the year 0")
    :all_time => return none
  }

  (month.first_day().day_number(), month.last_day().day_number())
}
