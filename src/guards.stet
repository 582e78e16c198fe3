// Stops a chef whose screen was out of date (NOTES.md, rule 11). These are the two checks that
// several mutations share. The others compare one value, so each is a `Seen` or an `Edit` in its
// own mutation. site/src/guards.stet keeps track of what the person knows.
import calls { Seen }
import ./meal { Meal }
import ./shown_bid { ShownBid, is_shown_as, show_bid }
import ./state { State }

pub const just_passed_on = "This meal has just been passed on. Take a look, and try again."

// ## The cook, for calling a meal off and entering its cost

// Which cook a chef knows of, told by how many struck bids they know of. Every passing on adds to
// those, and a new bid, a new name or a closing doesn't. The cook's id wouldn't do, since it would
// stop a chef who began before the bidding closed.
pub data KnownCook { struck_count: Int }

pub fn check_knows_cook(saved: Meal, known: KnownCook) {
  claim succeeds == knows_cook(saved, known)

  if saved.stage is :cooking and saved.struck.size != known.struck_count {
    fail calls.invalid(just_passed_on)
  }
}

pub spec fn knows_cook(saved: Meal, known: KnownCook) -> Bool {
  saved.stage is not :cooking or saved.struck.size == known.struck_count
}

// ## The lowest bid, for closing the bidding, striking a bid and passing a meal on

// The bids can change at any moment, so each of those takes the lowest bid as the chef saw it.
pub fn check_still_lowest(
  db: State,
  saved: Meal,
  lowest: Seen<ShownBid>,
  message: Str = "The lowest bid has just changed. Take a look, and try again.",
) {
  bid = saved.lowest_bid() else panic("a meal with no bids can't be closed, struck or cooked")

  // A cook can change their name at any time, and it's still the same bid.
  lowest.check_unchanged(ShownBid { ..show_bid(db, bid), cook: lowest.value.cook }, message)
}

// Whether the chef was looking at the bid that's now the lowest. It goes by the saved bids alone,
// so nothing but a change to those can hold a chef off.
pub spec fn has_seen(db: State, id: Str, lowest: Seen<ShownBid>) -> Bool {
  db.meals.row(id)?.lowest_bid() is some(bid) and is_shown_as(bid, lowest.value)
}
