// Keeps a chef from calling a meal off, or entering its cost, unaware that it has been passed on.
import calls { CallError }
import ../../src/meal_detail { MealDetail }
import ./bids { is_cooked_by, lowest_bid }
import ./direction { isolated }

// Passing a meal on strikes bids, so those two presses send how many struck bids the chef knows of.
// `calls.deciding_on` won't do here, since it takes a change that comes during one of the chef's
// own saves for theirs.
pub helper known_cook(meal: MealDetail) {
  pub var struck = meal.struck.size
  var latest = meal  // In a handler, `meal` stays as it was at the press.

  task follow_meal {
    restart on meal

    @latest = meal
    if meal.stage is :bidding { @struck = meal.struck.size }  // There's no cook to replace yet.
  }

  // For when the chef has passed the meal on themselves, as it was when they were asked.
  pub fn passed_on(was: MealDetail) {
    @struck = was.struck.size + was.bids.count(bid => is_cooked_by(was, bid.cook_id))
  }

  // Has a refusal name the new cook, if there is one, so that the next press can go through.
  pub fn with_news(refusal: CallError) -> CallError {
    await next_draw()  // The meal has been fetched again with the refusal.
    has_new_cook = @latest.stage is :cooking and @latest.struck.size != @struck
    if not has_new_cook or refusal.kind is not :invalid { return refusal }
    @struck = @latest.struck.size
    lowest = lowest_bid(@latest) else panic("a meal that's being cooked has a bid")
    calls.invalid("{isolated(lowest.cook)} is now the cook. {refusal.message}")
  }
}
