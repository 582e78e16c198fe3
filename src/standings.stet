// Who has the most points.
import fields
import server/backend { Now, ServerZone, User }
import ../share/money { Money, Points }
import ./access
import ./account { name_of }
import ./calendar
import ./meal { Meal }
import ./periods
import ./periods { Period }
import ./roles
import ./scoring
import ./state { State }

pub data Score { points: Points, entered: Int, cooked: Int, successes: Int }
pub data Standing { key cook_id: Text, cook: Text, place: Int, score: Score }

pub Score is fields.Fields
pub Standing is fields.Fields

// `saved` is the budgets less the real costs, whether or not the meals succeeded.
pub data Standings { cooks: List<Standing>, served: Int, successes: Int, saved: Money }

export query get(user: User, db: State, now: Now, zone: ServerZone, period: Period) -> Standings {
  spec counted = periods.counted(db, period, calendar.today(now, zone))
  claim succeeds == roles.is_let_in(user.role)
  claim if succeeds {
    lists_each_bidder(result.cooks, counted) and are_ranked(result.cooks)
  }

  claim if succeeds {
    every it in result.cooks {
      is_score_of(it.score, it.cook_id, counted) and it.cook == name_of(db, it.cook_id)
    }
  }

  claim if succeeds {
    result.served == counted.size
      and result.successes == counted.count(it => scoring.is_success(it))
      and result.saved.units == counted.sum(it => {
        if it.stage is :settled(verdict) { it.terms.budget.units - verdict.cost.units } else { 0 }
      })
  }

  served = periods.served_in(db, access.viewer(user), period, calendar.today(now, zone))
  Standings {
    cooks: rank(db, served),
    served: served.size,
    successes: served.count(judged => scoring.is_success(judged)),
    saved: served.sum(judged => under_budget(judged)),
  }
}

pub spec fn is_score_of(score: Score, cook_id: Str, served: [Meal]) -> Bool {
  score.points.units == served.sum(it => scoring.points_for(it, cook_id).units)
    and score.entered == served.count(it => it.has_bid_by(cook_id))
    and score.cooked == served.count(it => it.lowest_bid()?.cook_id == cook_id)
    and score.successes
      == served.count(it => it.lowest_bid()?.cook_id == cook_id and scoring.is_success(it))
}

spec fn have_verdicts(served: [Meal]) -> Bool {
  every it in served { it.stage is :settled(_) }
}

pub fn score_of(cook_id: Str, served: [Meal]) -> Score {
  proved require have_verdicts(served)
  claim is_score_of(result, cook_id, served)

  cooked = served.filter(judged => judged.is_cooked_by(cook_id))
  Score {
    points: served.sum(judged => scoring.points_for(judged, cook_id)),
    entered: served.count(judged => judged.has_bid_by(cook_id)),
    cooked: cooked.size,
    successes: cooked.count(judged => scoring.is_success(judged)),
  }
}

spec fn lists_each_bidder(cooks: [Standing], served: [Meal]) -> Bool {
  cooks.all_distinct(it => it.cook_id) and every id: Text {
    (any it in cooks { it.cook_id == id }) == any judged in served { judged.has_bid_by(id) }
  }
}

// Cooks who are level share a place.
spec fn are_placed(cooks: [Standing]) -> Bool {
  every it in cooks {
    it.place == 1 + cooks.count(other => other.score.points > it.score.points)
  }
}

spec fn are_ranked(cooks: [Standing]) -> Bool {
  are_placed(cooks)
    and every i in 1..cooks.size { cooks[i - 1].score.points >= cooks[i].score.points }
}

fn rank(db: State, served: [Meal]) -> List<Standing> {
  proved require have_verdicts(served)
  claim lists_each_bidder(result, served)
  claim are_ranked(result)
  claim every it in result {
    is_score_of(it.score, it.cook_id, served) and it.cook == name_of(db, it.cook_id)
  }

  var scores = Map<Text, Score>()
  bidders = Set.of(served.flat_map(judged => scoring.bidders(judged)))
  for cook_id in bidders {
    invariant every id, score in scores { is_score_of(score, id, served) }
    invariant every id: Text { scores.has(id) == (bidders.has(id) and not _rest.has(id)) }

    scores[cook_id] = score_of(cook_id, served)
  }

  cooks = scores.map((cook_id, score) => Standing {
    cook_id,
    cook: name_of(db, cook_id),
    place: 1 + scores.count((_, other) => other.points > score.points),
    score,
  })

  prove every it in cooks {
    it.place == 1 + cooks.count(other => other.score.points > it.score.points)
  }

  prove cooks.all_distinct(it => it.cook_id)
  prove every id: Text {
    bidders.has(id) == any judged in served { judged.has_bid_by(id) }
  }

  prove every id: Text {
    bidders.has(id) == any it in cooks { it.cook_id == id }
  }

  in_order(cooks)
}

fn in_order(cooks: [Standing]) -> List<Standing> {
  proved require are_placed(cooks)
  claim is_permutation(result, cooks)
  claim are_ranked(result)

  cooks.sorted_by(it => (it.place, it.cook[..]))
}

fn under_budget(judged: Meal) -> Money {
  if judged.stage is :settled(verdict) { judged.terms.budget - verdict.cost } else { 0 }
}
