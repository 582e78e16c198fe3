// A staff meal, as it's saved. A form shows the message that follows each `where`.
import time
import server/store
import ../share/money { Money }

pub type Title = Text
  where not it.is_blank() and it.char_count() <= 80, "Name the meal, in up to 80 characters."

pub type Dish = Text
  where not it.is_blank() and it.char_count() <= 80, "Say what you'd cook, in up to 80 characters."

pub type Reason = Text
  where not it.is_blank() and it.char_count() <= 200, "Say why, in up to 200 characters."

pub type Brief = Text where it.char_count() <= 500, "Keep the notes to 500 characters."
pub type HeadCount = Int where 1 <= it <= 500, "Enter a head count from 1 to 500."
pub type Price = Money where 0 < it <= 100_000, "Enter an amount from $0.01 to $100,000."

// A meal that's made from leftovers may cost nothing.
pub type Cost = Money where 0 <= it <= 100_000, "Enter a cost from $0 to $100,000."

// What the chef asks for, and so what the cooks bid on.
pub data Terms { title: Title, day: time.Date, head_count: HeadCount, budget: Price, brief: Brief }

pub data Bid { cook_id: Text, amount: Price, dish: Dish, at: Moment }

pub data Ballot { approves: Bool }

pub data Tally { yes: Size, no: Size }
pub data Verdict { cost: Cost, tally: Tally }

pub type Stage =
  | bidding
  | cooking
  | voting(cost: Cost)
  | settled(verdict: Verdict)
  | called_off(reason: Reason)

pub data Meal {
  terms: Terms,
  posted_by: Text,
  stage: Stage = :bidding,
  bids: List<Bid> = [],    // in the order that they were made, so each is lower than the one before
  struck: List<Bid> = [],  // These are only kept to be shown.

  // The ids of those who have a place, in the order that they asked. As many as the head count are
  // seated and the rest wait, so a freed seat needs no handing on. It's none if the meal was served
  // or called off before there were tables.
  table: List<Text>? = some([]),
}

pub Meal is store.Row {
  version = 2

  fn upgrade(take saved: MealV1) -> Meal {
    MealV1 { terms, posted_by, stage, bids, struck } = take saved
    table: List<Text>? = if stage is :bidding | :cooking { some([]) } else { none }
    Meal { terms, posted_by, stage, bids, struck, table }
  }
}

// A meal as it was saved before there were tables.
data MealV1 {
  terms: Terms,
  posted_by: Text,
  stage: Stage = :bidding,
  bids: List<Bid> = [],
  struck: List<Bid> = [],
}

pub MealV1 is store.Row

pub fn Meal.lowest_bid(self) -> read Bid? {
  claim (result is none) == @bids.is_empty()
  claim if result is some(lowest) {
    @bids.has(lowest) and every bid in @bids { lowest.amount <= bid.amount }
  }

  @bids.min_by(bid => bid.amount)
}

pub fn Meal.is_lowest_bidder(self, id: Str) -> Bool { @lowest_bid()?.cook_id == id }

// The lowest bidder only becomes the cook when the bidding closes.
pub fn Meal.is_cooked_by(self, id: Str) -> Bool {
  claim result == (@stage is not :bidding | :called_off(_) and @lowest_bid()?.cook_id == id)

  @stage is :cooking | :voting(_) | :settled(_) and @is_lowest_bidder(id)
}

pub fn Meal.has_bid_by(self, id: Str) -> Bool {
  claim result == any bid in @bids { bid.cook_id == id }

  @bids.any(bid => bid.cook_id == id)
}

// Everyone who is seated or waiting, in the order that they asked.
pub fn Meal.line(self) -> [Text] {
  claim if @table is some(ids) { result == ids } else { result.is_empty() }

  if @table is some(ids) { ids[..] } else { [] }
}

pub fn Meal.seated(self) -> [Text] {
  claim result.size <= @terms.head_count
  claim result + @waiting() == @line()

  @line()[..min(@line().size, @terms.head_count)]
}

pub fn Meal.waiting(self) -> [Text] {
  // Nobody waits while a seat is free.
  claim result.is_empty() or @line().size - result.size == @terms.head_count

  @line()[min(@line().size, @terms.head_count)..]
}

// Someone who already has a place keeps it.
pub fn Meal.add_to_line(edit self, id: Str) {
  if edit @table is some(ids) and not ids.has(id) { ids.push(id) }
}

pub fn Meal.remove_from_line(edit self, id: Str) {
  if edit @table is some(ids) { ids.retain(other => other != id) }
}

pub fn Meal.empty_line(edit self) {
  if edit @table is some(ids) { ids.clear() }
}
