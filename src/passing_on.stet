// A chef passes a meal on to the next lowest bidder, when its cook drops out.
import calls { Seen }
import server/backend { ServerZone, Tx }
import ./access
import ./guards
import ./meal { Meal }
import ./shown_bid { ShownBid }
import ./state { State }

// Once the bidding has closed, only this changes the bids. So if the lowest is still the one that
// the chef saw, so is the one that takes its place.
export mutation pass(
  edit db: State,
  edit tx: Tx,
  zone: ServerZone,
  id: Text,
  lowest: Seen<ShownBid>,
) {
  spec dropout_id = lowest.value.cook_id
  claim succeeds
    == (access.may_now(:pass_on, old db, old tx, zone, id)
      and guards.has_seen(old db, id, lowest)
      and (old db).meals.row(id) is some(was)
      and any bid in was.bids { bid.cook_id != dropout_id })

  claim if succeeds and (old db).meals.row(id) is some(was) {
    db.meals.row(id) is some(now)
      and now.bids == was.bids.filter(bid => bid.cook_id != dropout_id)
      and now.struck == was.struck + was.bids.filter(bid => bid.cook_id == dropout_id)
      and (now.table is none) == (was.table is none)
      and now.lowest_bid() is some(next)
      and now.line() == was.line().filter(other => other != next.cook_id)
      and db.has_just_saved(old db, id, Meal {
        ..was,
        bids: now.bids,
        struck: now.struck,
        table: now.table,
      })
  }

  var saved = access.meal_to(:pass_on, db, tx, zone, id)
  guards.check_still_lowest(db, saved, lowest, message: guards.just_passed_on)
  saved.struck.append(saved.bids.filter(bid => bid.cook_id == lowest.value.cook_id))
  saved.bids.retain(bid => bid.cook_id != lowest.value.cook_id)
  next = saved.lowest_bid()
    else fail calls.invalid("Nobody else has a standing bid. Call the meal off instead.")
  saved.remove_from_line(next.cook_id)
  db.meals.put(id, saved)
}
