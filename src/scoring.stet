// Whether a meal succeeded, and who gets what for it. Points are never saved. They're worked out
// from meals that can no longer change, so they can't be given twice or drift from the record.
import ../share/money { Money, Points }
import ./meal { Meal, Tally }

pub fn is_within_bid(cost: Money, bid: Money) -> Bool { cost <= bid }
pub fn has_majority(tally: Tally) -> Bool { tally.yes > tally.no }

// This is false of a meal that has no verdict.
pub fn is_success(judged: Meal) -> Bool {
  claim result
    == (judged.stage is :settled(verdict)
      and not judged.bids.is_empty()
      and (every bid in judged.bids { verdict.cost <= bid.amount })
      and 2 * verdict.tally.yes > verdict.tally.yes + verdict.tally.no)

  :settled(verdict) = judged.stage else return false
  lowest = judged.lowest_bid() else return false
  is_within_bid(verdict.cost, lowest.amount) and has_majority(verdict.tally)
}

pub fn points_for(judged: Meal, person_id: Str) -> Points {
  spec is_cook = judged.lowest_bid()?.cook_id == person_id
  spec has_bid = any bid in judged.bids { bid.cook_id == person_id }
  claim if judged.stage is :settled(verdict) {
    if is_success(judged) {
      result.units == if is_cook { judged.terms.budget.units - verdict.cost.units } else { 0 }
    } else {
      result == if has_bid and not is_cook { 1 } else { 0 }
    }
  } else {
    result == 0
  }

  // Nobody scores without bidding, or by spoiling their own meal.
  claim if not has_bid { result == 0 }
  claim if is_cook and not is_success(judged) { result == 0 }

  // Nobody loses points, or gets more for a success than the bistro had to spend. `State.rules`
  // keeps every bid within the budget.
  claim if every bid in judged.bids { bid.amount <= judged.terms.budget } { result >= 0 }
  claim if is_success(judged) { result.units <= judged.terms.budget.units }

  :settled(verdict) = judged.stage else return 0
  cooked_it = judged.is_cooked_by(person_id)
  if is_success(judged) {
    if cooked_it { Points.units(judged.terms.budget.units - verdict.cost.units) } else { 0 }
  } else {
    if judged.has_bid_by(person_id) and not cooked_it { 1 } else { 0 }
  }
}

// The ids of those who have a bid on the meal, each once, from the lowest bidder up.
pub fn bidders(judged: Meal) -> List<Text> {
  claim every id: Text {
    result.has(id) == any bid in judged.bids { bid.cook_id == id }
  }

  claim result.all_distinct(id => id)
  claim result.first() == judged.bids.last()?.cook_id

  var ids = List<Text>()
  for bid in judged.bids.reversed() {
    if not ids.has(bid.cook_id) { ids.push(bid.cook_id) }
  }

  ids
}
