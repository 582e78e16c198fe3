// The checks that several mutations share, to stop a chef whose screen was out of date.
import calls { Seen }
import ./meal { Meal }
import ./shown_bid { ShownBid, is_shown_as, show_bid }
import ./state { State }

pub const just_passed_on = "This meal has just been passed on. Take a look, and try again."

// Refuses a chef who may not know that the meal has been passed on. `struck` is how many struck
// bids they know of. Every passing on adds to those, and a new bid, a new name or a closing
// doesn't.
pub fn check_knows_cook(saved: Meal, struck: Int) {
  claim succeeds == knows_cook(saved, struck)

  if saved.stage is :cooking and saved.struck.size != struck { fail calls.invalid(just_passed_on) }
}

pub spec fn knows_cook(saved: Meal, struck: Int) -> Bool {
  saved.stage is not :cooking or saved.struck.size == struck
}

// Whether the chef was looking at the bid that's now the lowest. It goes by the saved bids alone,
// so nothing but a change to those can hold a chef off.
pub spec fn has_seen(db: State, id: Str, lowest: Seen<ShownBid>) -> Bool {
  db.meals.row(id)?.lowest_bid() is some(bid) and is_shown_as(bid, lowest.value)
}

pub fn check_still_lowest(
  db: State,
  saved: Meal,
  lowest: Seen<ShownBid>,
  message: Str = "The lowest bid has just changed. Take a look, and try again.",
) {
  bid = saved.lowest_bid() else panic("a meal with no bids can't be closed, struck or cooked")

  // A cook can change their name at any time, and it's still the same bid.
  lowest.check_unchanged(ShownBid { ..show_bid(db, bid), cook: lowest.value.cook }, message)
}
