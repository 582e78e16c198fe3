// A chef strikes the lowest bid, when it was a mistake.
import calls { Seen }
import server/backend { ServerZone, Tx }
import ./access
import ./contest_rules
import ./guards
import ./meal { Meal }
import ./shown_bid { ShownBid, is_shown_as }
import ./state { State }

export mutation strike(
  edit db: State,
  edit tx: Tx,
  zone: ServerZone,
  id: Text,
  lowest: Seen<ShownBid>,
) {
  claim succeeds
    == (access.may_now(:strike_bid, old db, old tx, zone, id)
      and guards.has_seen(old db, id, lowest))

  claim if succeeds and (old db).meals.row(id) is some(was) {
    db.meals.row(id) is some(now)
      and was.bids.last() is some(struck)
      and now.bids + [struck] == was.bids
      and now.struck == was.struck + [struck]
      and db.has_just_saved(old db, id, Meal { ..was, bids: now.bids, struck: now.struck })
      and if contest_rules.is_sound(was) { is_shown_as(struck, lowest.value) }
  }

  var saved = access.meal_to(:strike_bid, db, tx, zone, id)
  guards.check_still_lowest(db, saved, lowest)
  saved.struck.push(saved.bids.pop() else panic("the lowest bid is the last"))
  db.meals.put(id, saved)
}
