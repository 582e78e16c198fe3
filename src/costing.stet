// A chef enters what the ingredients really cost.
import calls { Edit, Seen }
import server/backend { ServerZone, Tx }
import ../share/seats_changed { seats_changed }
import ./access
import ./guards
import ./guards { KnownCook }
import ./meal { Cost, Meal }
import ./state { State }

// This also closes the table and opens the vote, so it takes the ids of those whom the chef saw
// seated. They're sorted, since it's the same table whoever sat down first. The cost is one cook's,
// so it also takes the `cook` whom the chef knows of.
export mutation enter(
  edit db: State,
  edit tx: Tx,
  zone: ServerZone,
  id: Text,
  seated: Seen<List<Text>>,
  cook: KnownCook,
  cost: Cost,
) {
  claim succeeds
    == (access.may_now(:enter_cost, old db, old tx, zone, id)
      and (old db).meals.row(id) is some(was)
      and not was.seated().is_empty()
      and seated.value == was.seated().sorted()
      and guards.knows_cook(was, cook))

  claim if succeeds and (old db).meals.row(id) is some(was) {
    db.has_just_saved(old db, id, Meal { ..was, stage: :voting(cost) })
  }

  var saved = access.meal_to(:enter_cost, db, tx, zone, id)
  if saved.seated().is_empty() {
    fail calls.invalid("Nobody is seated. Seat those who ate, and then enter the cost.")
  }

  seated.check_unchanged(saved.seated().sorted(), seats_changed)
  guards.check_knows_cook(saved, cook)
  saved.stage = :voting(cost)
  db.meals.put(id, saved)
}

export mutation correct(
  edit db: State,
  edit tx: Tx,
  zone: ServerZone,
  id: Text,
  cost: Edit<Cost>,
) -> Cost {
  // `cost.over` gives what the chef typed, and fails unless they began from the entered cost.
  claim succeeds
    == (access.may_now(:correct_cost, old db, old tx, zone, id)
      and (old db).meals.row(id)?.stage is some(:voting(entered))
      and cost.over(entered) succeeds)

  claim if succeeds and (old db).meals.row(id) is some(was) and was.stage is :voting(entered) {
    result == cost.over(entered)
      and db.has_just_saved(old db, id, Meal { ..was, stage: :voting(result) })
  }

  var saved = access.meal_to(:correct_cost, db, tx, zone, id)
  :voting(entered) = saved.stage else panic("access only allows this during the vote")
  corrected = cost.over(entered)
  saved.stage = :voting(corrected)
  db.meals.put(id, saved)
  corrected
}
