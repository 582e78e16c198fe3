// A chef closes the bidding, or strikes a bid that was a mistake. Bids can arrive at any moment, so
// each takes the lowest bid as the chef saw it.
import calls { Seen }
import server/backend { ServerZone, Tx }
import ./access
import ./calendar
import ./meal { Meal }
import ./meal_detail { ShownBid, show_bid }
import ./state { State }

export mutation close_bidding(
  edit db: State,
  edit tx: Tx,
  zone: ServerZone,
  id: Text,
  lowest: Seen<ShownBid>,
) {
  var saved = access.meal_to(:close_bidding, db, access.actor(tx), id, calendar.today(tx.now, zone))
  check_still_lowest(db, saved, lowest)
  saved.stage = :cooking
  db.meals.put(id, saved)
}

export mutation strike_bid(
  edit db: State,
  edit tx: Tx,
  zone: ServerZone,
  id: Text,
  lowest: Seen<ShownBid>,
) {
  var saved = access.meal_to(:strike_bid, db, access.actor(tx), id, calendar.today(tx.now, zone))
  check_still_lowest(db, saved, lowest)
  saved.struck.push(saved.bids.pop() else panic("the lowest bid is the last"))
  db.meals.put(id, saved)
}

fn check_still_lowest(db: State, saved: Meal, lowest: Seen<ShownBid>) {
  best = saved.best_bid() else panic("access refuses a meal with no bids")
  lowest.check_unchanged(
    show_bid(db, best),
    "The lowest bid has just changed. Take a look, and try again.",
  )
}
