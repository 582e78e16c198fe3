// "Has it changed since I looked?" Each guard keeps track of what someone knows of a meal. A press
// sends that, and is stopped if it's out of date (NOTES.md, rule 11). Its refusal then goes through
// the guard's `explain`, after which the person has been told, and can press again.
//
// The other presses have nothing to keep track of. A question about the lowest bid sends the bid
// that it named, "Close the vote" uses `calls.deciding_on` as it comes, and a form that changes the
// terms or the cost sends an `Edit`.
import calls { CallError, Seen }
import ../../share/seats_changed { seats_changed }
import ../../src/guards { KnownCook }
import ../../src/meal { Terms }
import ../../src/meal_detail { Guest, MealDetail }
import ./bids { is_cooked_by, lowest_bid }
import ./direction { isolated }

// ## A cook's bid

// Keeps a cook who stays on the screen from bidding on terms that have just changed.
// `calls.deciding_on` won't do, since it takes a change that comes during one of the cook's own
// saves for theirs.
pub helper terms_guard(terms: Terms) {
  var latest = terms
  var before_change: Terms? = none  // It's none once they've been told.

  // allow(unchecked-edit): These are the terms that the cook knows of.
  pub live known_terms = Seen.of(@before_change else terms)

  task follow_terms {
    restart on terms

    if terms != @latest { @before_change = @latest }
    @latest = terms
  }

  pub fn explain(refusal: CallError) -> CallError {
    if refusal.code != "changed_elsewhere" { return refusal }
    await next_draw()  // The meal has been fetched again with the refusal.
    @before_change = none
    calls.invalid(refusal.message)
  }
}

// Keeps a price from coming back after Back or a reload, unless the terms are those that it was
// typed for. This steers what Stet puts back, and what it only quotes (`stet doc WEB.typing`).
pub helper price_guard(terms: Terms, is_blank: Bool) {
  // The terms that the price was begun for. Its field only gets it back under the same key.
  pub var field_key = terms

  // Nothing reads this, since it's the write that counts: a field isn't put back if its handler has
  // changed a record. A new key would do as much, but would replace the field as they type in it.
  var retyped_for = terms

  task follow_terms {
    restart on terms

    if is_blank { (@field_key, @retyped_for) = (terms, terms) }
  }

  // A price that's typed over for new terms mustn't come back for the first ones.
  pub fn note_typing() {
    if terms != @field_key { @retyped_for = terms }
  }
}

// ## A chef's presses

// Keeps a chef from calling a meal off unaware of new terms or a new cook, and from entering its
// cost unaware of a new cook. The screen has one of these, so that a change counts from when the
// chef opened it, and they're only told of a cook once.
pub helper chef_guard(meal: MealDetail) {
  live decision = calls.deciding_on(meal.terms)
  var latest = meal  // In a handler, `meal` stays as it was at the press.

  pub live known_terms = @decision.seen

  // `calls.deciding_on` won't do for the cook, for the reason that `terms_guard` gives.
  pub var known_cook = cook_of(meal)

  task follow_meal {
    restart on meal

    @latest = meal
    if meal.stage is :bidding { @known_cook = cook_of(meal) }  // There's no cook to replace yet.
  }

  // For when the chef has passed the meal on themselves, as it was when they were asked.
  pub fn note_passing_on(was: MealDetail) {
    newly_struck = was.bids.count(bid => is_cooked_by(was, bid.cook_id))
    @known_cook = KnownCook { struck_count: was.struck.size + newly_struck }
  }

  // Has the refusal name the new cook, if there is one.
  pub fn explain(refusal: CallError) -> CallError {
    await next_draw()  // The meal has been fetched again with the refusal.
    has_new_cook = @latest.stage is :cooking and cook_of(@latest) != @known_cook
    if not has_new_cook or refusal.kind is not :invalid { return refusal }
    @known_cook = cook_of(@latest)
    lowest = lowest_bid(@latest) else panic("a meal that's being cooked has a bid")
    calls.invalid("{isolated(lowest.cook)} is now the cook. {refusal.message}")
  }
}

fn cook_of(meal: MealDetail) -> KnownCook { KnownCook { struck_count: meal.struck.size } }

// Keeps a chef from opening the vote unaware of who will have one. The ids are sorted, since it's
// the same table whoever sat down first.
pub helper seats_guard(seated: List<Guest>) {
  live decision = calls.deciding_on(seated.map(guest => copy guest.id).sorted())

  pub live known_seats = @decision.seen

  pub fn explain(refusal: CallError) -> CallError {
    if refusal.code == "changed_elsewhere" { calls.invalid(seats_changed) } else { refusal }
  }
}
