// One cook's record, which accounts for every point that they have.
import calls
import server/backend { User }
import ../share/money { Points }
import ./access
import ./history { PastMeal }
import ./history
import ./roles
import ./scoring
import ./standings
import ./standings { Score }
import ./state { State }

pub data Entry { meal: PastMeal, was_cook: Bool, points: Points }

// `entries` has the newest first.
pub data Record { name: Text, score: Score, entries: List<Entry> }

export query record(user: User, db: State, cook_id: Text) -> Record {
  claim succeeds == (roles.is_let_in(user.role) and db.names.row(cook_id) is not none)
  claim if succeeds {
    result.score.points.units == result.entries.sum(it => it.points.units)
  }

  claim if succeeds {
    every it in result.entries {
      db.meals.row(it.meal.id) is some(saved) and it.points == scoring.points_for(saved, cook_id)
    }
  }

  viewer = access.viewer(user)
  name = db.names.get(cook_id) else fail calls.not_found("There's no such cook.")
  var contested = access.past_meals(db, viewer).reversed().to_list()
  contested.retain(((_, over)) => over.stage is :settled(_) and over.has_bid_by(cook_id))
  Record {
    name,
    score: standings.score_of(cook_id, contested.map(((_, judged)) => copy judged)),
    entries: contested.map(((id, judged)) => Entry {
      meal: history.summarize(db, id, judged),
      was_cook: judged.is_cooked_by(cook_id),
      points: scoring.points_for(judged, cook_id),
    }),
  }
}
