// The first screen's data: the meals that are in play, and the latest that are over.
import time
import server/backend { Now, ServerZone, User }
import ./access
import ./access { Viewer }
import ./ballot_box
import ./calendar
import ./history
import ./history { PastMeal }
import ./meal { Meal, Stage, Terms }
import ./roles
import ./shown_bid { ShownBid, show_bid }
import ./state { State }

// What a meal means for the person who is looking at it.
pub type Cue =
  | bid
  | outbid
  | leading
  | close_bidding
  | cook
  | enter_cost
  | vote
  | close_vote
  | voted
  | watch

pub type Place = seated | waiting
pub data Seats { taken: Int, waiting: Int, own_place: Place? }

pub data Ticket {
  key id: Text,
  terms: Terms,
  stage: Stage,
  best: ShownBid?,  // the lowest bid
  bid_count: Int,
  seats: Seats?,  // none if the meal has no table
  cue: Cue,
}

pub data Board {
  today: time.Date,
  may_post: Bool,
  in_play: List<Ticket>,
  latest: List<PastMeal>,      // from today back
  called_off: List<PastMeal>,  // from tomorrow on
}

export query get(user: User, db: State, now: Now, zone: ServerZone) -> Board {
  claim succeeds == roles.is_let_in(user.role)

  (viewer, today) = (access.viewer(user), calendar.today(now, zone))
  Board {
    today,
    may_post: viewer.may_post(),
    in_play: access.meals_in_play(db, viewer)
      .to_list()
      .map(((id, saved)) => ticket(db, viewer, id, saved, today)),
    latest: first_few(db, access.past_meals(db, viewer).through(today.day_number()).reversed()),

    // A cost can't be entered early, so these are the only meals that are over before their day.
    called_off: first_few(db, access.past_meals(db, viewer).after(today.day_number())),
  }
}

fn first_few(db: State, take past: access.MealsByDay) -> List<PastMeal> {
  past.limit(4).to_list().map(((id, over)) => history.summarize(db, id, over))
}

fn ticket(db: State, viewer: Viewer, id: Str, saved: Meal, today: time.Date) -> Ticket {
  has_voted = ballot_box.own_vote(db, viewer, id) is not none
  Ticket {
    id,
    terms: saved.terms,
    stage: saved.stage,
    best: saved.lowest_bid().map(lowest => show_bid(db, lowest)),
    bid_count: saved.bids.size,
    seats: seats_at(viewer, saved),
    cue: cue_for(viewer, saved, today, has_voted),
  }
}

fn seats_at(viewer: Viewer, saved: Meal) -> Seats? {
  if saved.table is none { return none }
  (seated, waiting) = (saved.seated(), saved.waiting())
  own_place: Place? = if seated.has(viewer.id) {
    :seated
  } else if waiting.has(viewer.id) {
    :waiting
  } else {
    none
  }

  Seats { taken: seated.size, waiting: waiting.size, own_place }
}

fn cue_for(viewer: Viewer, saved: Meal, today: time.Date, has_voted: Bool) -> Cue {
  allowed = access.allowed_acts(viewer, saved, today)
  match saved.stage {
    :bidding if saved.is_lowest_bidder(viewer.id) => :leading
    :bidding if allowed.has(:bid) => if saved.has_bid_by(viewer.id) { :outbid } else { :bid }
    :bidding if allowed.has(:close_bidding) => :close_bidding
    :cooking if saved.is_cooked_by(viewer.id) => :cook
    :cooking if allowed.has(:enter_cost) => :enter_cost
    :voting(_) if allowed.has(:vote) and not has_voted => :vote
    :voting(_) if allowed.has(:close_vote) => :close_vote
    :voting(_) if has_voted => :voted
    else => :watch
  }
}
