// A staff meal, as it's saved. A form shows the message that follows each `where`.
import time
import ../share/money { Money }

pub type Title = Text
  where not it.is_blank() and it.char_count() <= 80, "Name the meal, in up to 80 characters."

pub type Dish = Text
  where not it.is_blank() and it.char_count() <= 80, "Say what you'd cook, in up to 80 characters."

pub type Reason = Text
  where not it.is_blank() and it.char_count() <= 200, "Say why, in up to 200 characters."

pub type Brief = Text where it.char_count() <= 500, "Keep the notes to 500 characters."
pub type HeadCount = Int where 1 <= it <= 500, "Enter a head count from 1 to 500."
pub type Price = Money where 0 < it <= 100_000, "Enter an amount from $0.01 to $100,000."

// A meal that's made from leftovers may cost nothing.
pub type Cost = Money where 0 <= it <= 100_000, "Enter a cost from $0 to $100,000."

// What the chef asks for, and so what the cooks bid on.
pub data Terms { title: Title, day: time.Date, head_count: HeadCount, budget: Price, brief: Brief }

pub data Bid { cook_id: Text, amount: Price, dish: Dish, at: Moment }

pub data Ballot { approves: Bool }

pub data Tally { yes: Size, no: Size }
pub data Verdict { cost: Cost, tally: Tally }

pub type Stage =
  | bidding
  | cooking
  | voting(cost: Cost)
  | settled(verdict: Verdict)
  | called_off(reason: Reason)

pub data Meal {
  terms: Terms,
  posted_by: Text,
  stage: Stage = :bidding,
  bids: List<Bid> = [],    // in the order that they were made, so each is lower than the one before
  struck: List<Bid> = [],  // These are only kept to be shown.
}

pub fn Meal.best_bid(self) -> read Bid? {
  claim (result is none) == @bids.is_empty()
  claim if result is some(best) {
    @bids.has(best) and every bid in @bids { best.amount <= bid.amount }
  }

  @bids.min_by(bid => bid.amount)
}

pub fn Meal.has_bid_by(self, id: Str) -> Bool {
  claim result == any bid in @bids { bid.cook_id == id }

  @bids.any(bid => bid.cook_id == id)
}
