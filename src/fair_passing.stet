// Proves that the rules of every change keep the bidders from harm once the bidding has closed.
// Nothing calls this code.
import server/saved_state { Tx }
import ./contest_rules
import ./guards
import ./guards { KnownCook }
import ./meal { Bid, Meal }
import ./roles

spec fn is_after_closing(before: Meal, after: Meal, tx: Tx) -> Bool {
  before.stage is not :bidding and contest_rules.has_fair_bids(before, after, tx)
}

// So no bidder can take the meal for themselves, or hand it on once its cost is known.
pub proof fn only_an_impartial_chef_changes_the_cook(before: Meal, after: Meal, tx: Tx) {
  require is_after_closing(before, after, tx), after.lowest_bid() != before.lowest_bid()
  claim roles.is_chef(tx.role) and not before.has_bid_by(tx.user_id)
  claim before.stage is :cooking and after.stage is :cooking
  claim after.lowest_bid() is some(lowest) and after.is_cooked_by(lowest.cook_id)
}

pub proof fn nobody_else_loses_a_bid(before: Meal, after: Meal, tx: Tx, bid: Bid) {
  require is_after_closing(before, after, tx), not before.is_cooked_by(bid.cook_id)
  claim after.bids.has(bid) == before.bids.has(bid)
}

// So the one who dropped out is never given the meal back, or a point for it as a rival.
pub proof fn a_dropout_has_no_bid_left(before: Meal, after: Meal, tx: Tx, id: Text) {
  require is_after_closing(before, after, tx)
  require (before.is_cooked_by(id) and after.bids != before.bids) or not before.has_bid_by(id)
  claim not after.has_bid_by(id)
}

pub proof fn every_bid_stays_on_show(before: Meal, after: Meal, tx: Tx, bid: Bid) {
  require is_after_closing(before, after, tx), before.bids.has(bid) or before.struck.has(bid)
  claim after.bids.has(bid) or after.struck.has(bid)
}

// Struck bids never get fewer, so once a chef's count of them is behind, it stays behind.
pub proof fn nobody_acts_unaware_of_a_new_cook(before: Meal, after: Meal, tx: Tx, cook: KnownCook) {
  spec known = cook.struck_count

  require contest_rules.has_fair_bids(before, after, tx), known <= before.struck.size
  require known < before.struck.size
    or (before.stage is :cooking and after.lowest_bid() != before.lowest_bid())

  claim known < after.struck.size
  claim if after.stage is :cooking { not guards.knows_cook(after, cook) }
}
