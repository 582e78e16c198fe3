// All that one meal's screen shows.
import server/backend { Now, ServerZone, User }
import ../share/money { Money }
import ./access
import ./access { Act }
import ./account { name_of }
import ./calendar
import ./meal { Bid, Stage, Terms }
import ./state { State }

pub data ShownBid { cook_id: Text, cook: Text, amount: Money, dish: Text, at: Moment }

pub data MealDetail {
  id: Text,
  viewer_id: Text,
  allowed: List<Act>,
  terms: Terms,
  posted_by: Text,
  stage: Stage,
  bids: List<ShownBid>,  // from the lowest up
  struck: List<ShownBid>,
  voters: List<Text>,
  own_vote: Bool?,
}

export query get(user: User, db: State, now: Now, zone: ServerZone, id: Text) -> MealDetail {
  viewer = access.viewer(user)
  saved = access.meal(db, viewer, id)
  MealDetail {
    id,
    viewer_id: viewer.id,
    allowed: access.allowed_acts(viewer, saved, calendar.today(now, zone)),
    terms: saved.terms,
    posted_by: name_of(db, saved.posted_by),
    stage: saved.stage,
    bids: saved.bids.reversed().map(bid => show_bid(db, bid)),
    struck: saved.struck.map(bid => show_bid(db, bid)),
    voters: access.voter_ids(db, viewer, id).map(voter_id => name_of(db, voter_id)).sorted(),
    own_vote: access.own_vote(db, viewer, id),
  }
}

pub fn show_bid(db: State, bid: Bid) -> ShownBid {
  Bid { cook_id, amount, dish, at } = bid
  ShownBid { cook_id, cook: name_of(db, cook_id), amount, dish, at }
}
