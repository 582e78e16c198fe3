// A chef closes the bidding, strikes a bid that was a mistake, or passes the meal on when its cook
// drops out. The bids can change at any moment, so each takes the lowest bid as the chef saw it.
import calls { Seen }
import server/backend { ServerZone, Tx }
import ./access
import ./contest_rules
import ./meal { Meal }
import ./meal_detail { ShownBid, is_shown_as, show_bid }
import ./state { State }

const just_passed_on = "This meal has just been passed on. Take a look, and try again."

export mutation close_bidding(
  edit db: State,
  edit tx: Tx,
  zone: ServerZone,
  id: Text,
  lowest: Seen<ShownBid>,
) {
  claim succeeds
    == (access.may_now(:close_bidding, old db, old tx, zone, id) and has_seen(old db, id, lowest))

  claim if succeeds and (old db).meals.row(id) is some(was) {
    db.meals.row(id) is some(now)
      and (now.table is none) == (was.table is none)
      and now.line() == was.line().filter(other => other != lowest.value.cook_id)
      and db.has_just_saved(old db, id, Meal { ..was, stage: :cooking, table: now.table })
  }

  var saved = access.meal_to(:close_bidding, db, tx, zone, id)
  check_still_lowest(db, saved, lowest)
  saved.stage = :cooking
  saved.remove_from_line(lowest.value.cook_id)
  db.meals.put(id, saved)
}

export mutation strike_bid(
  edit db: State,
  edit tx: Tx,
  zone: ServerZone,
  id: Text,
  lowest: Seen<ShownBid>,
) {
  claim succeeds
    == (access.may_now(:strike_bid, old db, old tx, zone, id) and has_seen(old db, id, lowest))

  claim if succeeds and (old db).meals.row(id) is some(was) {
    db.meals.row(id) is some(now)
      and was.bids.last() is some(struck)
      and now.bids + [struck] == was.bids
      and now.struck == was.struck + [struck]
      and db.has_just_saved(old db, id, Meal { ..was, bids: now.bids, struck: now.struck })
      and if contest_rules.is_sound(was) { is_shown_as(struck, lowest.value) }
  }

  var saved = access.meal_to(:strike_bid, db, tx, zone, id)
  check_still_lowest(db, saved, lowest)
  saved.struck.push(saved.bids.pop() else panic("the lowest bid is the last"))
  db.meals.put(id, saved)
}

// Once the bidding has closed, only this changes the bids. So if the lowest is still the one that
// the chef saw, so is the one that takes its place.
export mutation pass_on(
  edit db: State,
  edit tx: Tx,
  zone: ServerZone,
  id: Text,
  lowest: Seen<ShownBid>,
) {
  spec dropout_id = lowest.value.cook_id
  claim succeeds
    == (access.may_now(:pass_on, old db, old tx, zone, id)
      and has_seen(old db, id, lowest)
      and (old db).meals.row(id) is some(was)
      and any bid in was.bids { bid.cook_id != dropout_id })

  claim if succeeds and (old db).meals.row(id) is some(was) {
    db.meals.row(id) is some(now)
      and now.bids == was.bids.filter(bid => bid.cook_id != dropout_id)
      and now.struck == was.struck + was.bids.filter(bid => bid.cook_id == dropout_id)
      and (now.table is none) == (was.table is none)
      and now.lowest_bid() is some(next)
      and now.line() == was.line().filter(other => other != next.cook_id)
      and db.has_just_saved(old db, id, Meal {
        ..was,
        bids: now.bids,
        struck: now.struck,
        table: now.table,
      })
  }

  var saved = access.meal_to(:pass_on, db, tx, zone, id)
  check_still_lowest(db, saved, lowest, message: just_passed_on)
  saved.struck.append(saved.bids.filter(bid => bid.cook_id == lowest.value.cook_id))
  saved.bids.retain(bid => bid.cook_id != lowest.value.cook_id)
  next = saved.lowest_bid()
    else fail calls.invalid("Nobody else has a standing bid. Call the meal off instead.")
  saved.remove_from_line(next.cook_id)
  db.meals.put(id, saved)
}

// Refuses a chef who may not know that the meal has been passed on. `struck` is how many struck
// bids they know of. Every passing on adds to those, and a new bid, a new name or a closing
// doesn't.
pub fn check_knows_cook(saved: Meal, struck: Int) {
  claim succeeds == knows_cook(saved, struck)

  if saved.stage is :cooking and saved.struck.size != struck { fail calls.invalid(just_passed_on) }
}

pub spec fn knows_cook(saved: Meal, struck: Int) -> Bool {
  saved.stage is not :cooking or saved.struck.size == struck
}

// Whether the chef was looking at the bid that's now the lowest. It goes by the saved bids alone,
// so nothing but a change to those can hold a chef off.
spec fn has_seen(db: State, id: Str, lowest: Seen<ShownBid>) -> Bool {
  db.meals.row(id)?.lowest_bid() is some(bid) and is_shown_as(bid, lowest.value)
}

fn check_still_lowest(
  db: State,
  saved: Meal,
  lowest: Seen<ShownBid>,
  message: Str = "The lowest bid has just changed. Take a look, and try again.",
) {
  bid = saved.lowest_bid() else panic("a meal with no bids can't be closed, struck or cooked")

  // A cook can change their name at any time, and it's still the same bid.
  lowest.check_unchanged(ShownBid { ..show_bid(db, bid), cook: lowest.value.cook }, message)
}
