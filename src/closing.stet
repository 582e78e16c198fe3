// A chef closes the bidding, which makes the lowest bidder the cook.
import calls { Seen }
import server/backend { ServerZone, Tx }
import ./access
import ./guards
import ./meal { Meal }
import ./shown_bid { ShownBid }
import ./state { State }

export mutation close_bidding(
  edit db: State,
  edit tx: Tx,
  zone: ServerZone,
  id: Text,
  lowest: Seen<ShownBid>,
) {
  claim succeeds
    == (access.may_now(:close_bidding, old db, old tx, zone, id)
      and guards.has_seen(old db, id, lowest))

  claim if succeeds and (old db).meals.row(id) is some(was) {
    db.meals.row(id) is some(now)
      and (now.table is none) == (was.table is none)
      and now.line() == was.line().filter(other => other != lowest.value.cook_id)
      and db.has_just_saved(old db, id, Meal { ..was, stage: :cooking, table: now.table })
  }

  var saved = access.meal_to(:close_bidding, db, tx, zone, id)
  guards.check_still_lowest(db, saved, lowest)
  saved.stage = :cooking
  saved.remove_from_line(lowest.value.cook_id)
  db.meals.put(id, saved)
}
