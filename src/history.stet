// The meals that are over.
import fields
import time
import server/backend { User }
import ../share/money { Money }
import ./access
import ./account { name_of }
import ./meal { Meal }
import ./roles
import ./scoring
import ./state { State }

pub type Ending = success | failed | called_off

// A meal that was called off has no cook and none of the optional figures.
pub data PastMeal {
  key id: Text,
  day: time.Date,
  title: Text,
  budget: Money,
  ending: Ending,
  cook: Text = "",
  dish: Text = "",
  bid: Money? = none,
  cost: Money? = none,
  approvals: Int? = none,
  votes: Int? = none,
}

pub PastMeal is fields.Fields

// Gives the newest first.
export query list(user: User, db: State) -> List<PastMeal> {
  claim succeeds == roles.is_let_in(user.role)
  claim if succeeds {
    every it in result {
      db.meals.row(it.id) is some(over)
        and over.stage is :settled(_) | :called_off(_)
        and it == summarize(db, it.id, over)
    }
  }

  access.past_meals(db, access.viewer(user))
    .reversed()
    .map(row => summarize(db, row.key(), row.value()))
}

pub fn summarize(db: State, id: Str, over: Meal) -> PastMeal {
  claim result.day == over.terms.day
    and result.title == over.terms.title
    and result.budget == over.terms.budget

  claim (result.ending is :success) == scoring.is_success(over)
  claim (result.ending is :called_off) == (over.stage is not :settled(_))
  claim if over.stage is :settled(verdict) and over.lowest_bid() is some(lowest) {
    result.cook == name_of(db, lowest.cook_id)
      and result.dish == lowest.dish
      and result.bid == lowest.amount
      and result.cost == verdict.cost
      and result.approvals == verdict.tally.yes
      and result.votes == verdict.tally.yes + verdict.tally.no
  }

  terms = over.terms
  past = PastMeal {
    id,
    day: terms.day,
    title: terms.title,
    budget: terms.budget,
    ending: :called_off,
  }

  :settled(verdict) = over.stage else return past
  lowest = over.lowest_bid() else panic("a meal can't be cooked without a bid")
  PastMeal {
    ..past,
    ending: if scoring.is_success(over) { :success } else { :failed },
    cook: name_of(db, lowest.cook_id),
    dish: lowest.dish,
    bid: lowest.amount,
    cost: verdict.cost,
    approvals: verdict.tally.yes,
    votes: verdict.tally.yes + verdict.tally.no,
  }
}
