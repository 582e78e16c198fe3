// Who has the most points. A meal counts toward the month that its day is in.
import fields
import time
import server/backend { Now, ServerZone, User }
import ../share/money { Money, Points }
import ./access
import ./account { name_of }
import ./calendar
import ./meal { Meal }
import ./scoring
import ./state { State }

pub type Period = this_month | last_month | all_time

pub data Score { points: Points, entered: Int, cooked: Int, successes: Int }
pub data Standing { key cook_id: Text, cook: Text, place: Int, score: Score }

pub Score is fields.Fields
pub Standing is fields.Fields

// `saved` is the budgets less the real costs, whether or not the meals succeeded.
pub data Standings { cooks: List<Standing>, served: Int, successes: Int, saved: Money }

export query get(user: User, db: State, now: Now, zone: ServerZone, period: Period) -> Standings {
  var past = access.past_meals(db, access.viewer(user))
  if month_of(period, calendar.today(now, zone)) is some(month) {
    past = past.from(month.first_day()).through(month.last_day())
  }

  served = past.values().filter(over => over.stage is :settled(_))
  Standings {
    cooks: rank(db, served),
    served: served.size,
    successes: served.count(judged => scoring.is_success(judged)),
    saved: served.sum(judged => under_budget(judged)),
  }
}

table month_of(period: Period, today: time.Date) -> time.YearMonth? {
  :this_month | _ => today.year_month()
  :last_month | _ => today.year_month().plus_months(-1)
  :all_time   | _ => none
}

pub fn score_of(cook_id: Str, served: [Meal]) -> Score {
  cooked = served.filter(judged => judged.best_bid()?.cook_id == cook_id)
  Score {
    points: served.sum(judged => scoring.points_for(judged, cook_id)),
    entered: served.count(judged => judged.has_bid_by(cook_id)),
    cooked: cooked.size,
    successes: cooked.count(judged => scoring.is_success(judged)),
  }
}

// Cooks who are level share a place.
fn rank(db: State, served: [Meal]) -> List<Standing> {
  var scores = Map<Text, Score>()
  for cook_id in Set.of(served.flat_map(judged => scoring.bidders(judged))) {
    scores[cook_id] = score_of(cook_id, served)
  }

  cooks = scores.map((cook_id, score) => Standing {
    cook_id,
    cook: name_of(db, cook_id),
    place: 1 + scores.count((_, other) => other.points > score.points),
    score,
  })

  cooks.sorted_by(it => (it.place, it.cook[..]))
}

fn under_budget(judged: Meal) -> Money {
  if judged.stage is :settled(verdict) { judged.terms.budget - verdict.cost } else { 0 }
}
