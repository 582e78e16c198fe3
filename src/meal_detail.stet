// All that one meal's screen shows.
import time
import server/backend { Now, ServerZone, User }
import ../share/money { Points }
import ./access
import ./access { Act }
import ./account
import ./account { name_of }
import ./ballot_box
import ./calendar
import ./contest_rules
import ./meal { Meal, Stage, Terms }
import ./roles
import ./scoring
import ./shown_bid { ShownBid, is_shown_as, show_bid }
import ./state { State }

pub data Guest { key id: Text, name: Text }

// Both lists are in the order that people asked.
pub data ShownTable { seated: List<Guest>, waiting: List<Guest>, free_seats: Int }

pub data Award { key cook_id: Text, cook: Text, points: Points }
pub data Outcome { is_success: Bool, is_within_bid: Bool, has_majority: Bool, awards: List<Award> }

pub data MealDetail {
  id: Text,
  viewer_id: Text,
  today: time.Date,
  allowed: List<Act>,
  terms: Terms,
  posted_by: Text,
  stage: Stage,
  bids: List<ShownBid>,  // from the lowest up
  struck: List<ShownBid>,
  table: ShownTable?,
  voters: List<Text>,
  yet_to_vote: List<Text>,  // the names of those who are seated and have no ballot
  own_vote: Bool?,
  outcome: Outcome?,
}

export query get(user: User, db: State, now: Now, zone: ServerZone, id: Text) -> MealDetail {
  claim succeeds == (roles.is_let_in(user.role) and db.meals.row(id) is not none)
  claim if succeeds and db.meals.row(id) is some(saved) {
    result.terms == saved.terms
      and result.stage == saved.stage
      and result.own_vote == ballot_box.own_vote(db, access.viewer(user), id)
      and result.outcome == outcome_of(db, saved)
      and result.table == table_of(db, saved)
      and every act: Act {
        result.allowed.has(act)
          == access.may(user.id, user.role, act, saved, calendar.today(now, zone))
      }
  }

  // The page takes the first bid for the one to beat, and its maker for the cook.
  claim if succeeds and db.meals.row(id) is some(saved) {
    result.bids.size == saved.bids.size
      and (every bid in saved.bids {
        any shown in result.bids { is_shown_as(bid, shown) }
      })
      and if contest_rules.is_sound(saved) and saved.lowest_bid() is some(lowest) {
        is_shown_as(lowest, result.bids[0])
      }
  }

  claim if succeeds and db.meals.row(id) is some(saved) {
    result.struck.size == saved.struck.size
      and every i, bid in saved.struck { is_shown_as(bid, result.struck[i]) }
  }

  claim if succeeds and db.meals.row(id) is some(saved) {
    result.yet_to_vote == account.sorted_names(
      db.names,
      saved.seated().filter(it => db.ballots.row((id, it)) is none),
    )
  }

  // Each bid is shown under its own cook's name.
  claim if succeeds {
    (every shown in result.bids { shown.cook == name_of(db, shown.cook_id) })
      and every shown in result.struck { shown.cook == name_of(db, shown.cook_id) }
  }

  viewer = access.viewer(user)
  saved = access.meal(db, viewer, id)
  today = calendar.today(now, zone)
  voter_ids = ballot_box.voter_ids(db, viewer, id)
  silent = saved.seated().filter(it => not voter_ids.has(it))
  prove identical(silent, saved.seated().filter(it => db.ballots.row((id, it)) is none))
  MealDetail {
    id,
    viewer_id: viewer.id,
    today,
    allowed: access.allowed_acts(viewer, saved, today),
    terms: saved.terms,
    posted_by: name_of(db, saved.posted_by),
    stage: saved.stage,
    bids: saved.bids.reversed().map(bid => show_bid(db, bid)),
    struck: saved.struck.map(bid => show_bid(db, bid)),
    table: table_of(db, saved),
    voters: account.sorted_names(db.names, voter_ids),
    yet_to_vote: account.sorted_names(db.names, silent),
    own_vote: ballot_box.own_vote(db, viewer, id),
    outcome: outcome_of(db, saved),
  }
}

fn table_of(db: State, saved: Meal) -> ShownTable? {
  claim (result is none) == (saved.table is none)
  claim if result is some(shown) {
    shown.seated.map(it => it.id) == saved.seated()
      and shown.waiting.map(it => it.id) == saved.waiting()
      and (every it in shown.seated { it.name == name_of(db, it.id) })
      and (every it in shown.waiting { it.name == name_of(db, it.id) })
      and shown.seated.size + shown.free_seats == saved.terms.head_count
  }

  // Nobody is shown waiting while a seat is free, and no seat is shared.
  claim if result is some(shown) {
    shown.free_seats >= 0 and (shown.waiting.is_empty() or shown.free_seats == 0)
  }

  if saved.table is none { return none }
  ShownTable {
    seated: saved.seated().map(id => Guest { id, name: name_of(db, id) }),
    waiting: saved.waiting().map(id => Guest { id, name: name_of(db, id) }),
    free_seats: saved.terms.head_count - saved.seated().size,
  }
}

fn outcome_of(db: State, saved: Meal) -> Outcome? {
  claim (result is not none) == (saved.stage is :settled(_) and not saved.bids.is_empty())
  claim if result is some(shown) and saved.stage is :settled(verdict) {
    shown.is_success == scoring.is_success(saved)
      and shown.is_within_bid == (every bid in saved.bids { verdict.cost <= bid.amount })
      and shown.has_majority == (2 * verdict.tally.yes > verdict.tally.yes + verdict.tally.no)
  }

  // Everyone who scored is on the receipt once, with their points, and nobody else is.
  claim if result is some(shown) {
    shown.awards.all_distinct(award => award.cook_id)
      and (every award in shown.awards {
        award.points == scoring.points_for(saved, award.cook_id)
          and award.cook == name_of(db, award.cook_id)
      })
      and every id: Text {
        (scoring.points_for(saved, id) > 0) == any award in shown.awards { award.cook_id == id }
      }
  }

  :settled(verdict) = saved.stage else return none
  lowest = try saved.lowest_bid()
  awards = scoring.bidders(saved).map(cook_id => Award {
    cook_id,
    cook: name_of(db, cook_id),
    points: scoring.points_for(saved, cook_id),
  })

  Outcome {
    is_success: scoring.is_success(saved),
    is_within_bid: scoring.is_within_bid(verdict.cost, lowest.amount),
    has_majority: scoring.has_majority(verdict.tally),
    awards: awards.filter(award => award.points > 0),
  }
}
