// A bid as people see it. The board and a meal's screen show these, and a chef sends one back to
// say which bid they saw.
import ../share/money { Money }
import ./account { name_of }
import ./meal { Bid }
import ./state { State }

pub data ShownBid { cook_id: Text, cook: Text, amount: Money, dish: Text, at: Moment }

pub spec fn is_shown_as(bid: Bid, shown: ShownBid) -> Bool {
  (shown.cook_id, shown.amount, shown.dish, shown.at) == (bid.cook_id, bid.amount, bid.dish, bid.at)
}

pub fn show_bid(db: State, bid: Bid) -> ShownBid {
  Bid { cook_id, amount, dish, at } = bid
  ShownBid { cook_id, cook: name_of(db, cook_id), amount, dish, at }
}
