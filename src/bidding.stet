// Cooks underbid each other.
import calls { Seen }
import server/backend { ServerZone, Tx }
import ../share/money { dollars }
import ../share/readable { check_readable, is_readable }
import ./access
import ./meal { Bid, Dish, Meal, Price, Terms }
import ./state { State }

pub data Offer { amount: Price, dish: Dish }

// `terms` is what the cook saw, so that a price for eight can't become a bid to feed thirty.
export mutation place(
  edit db: State,
  edit tx: Tx,
  zone: ServerZone,
  id: Text,
  terms: Seen<Terms>,
  offer: Offer,
) {
  claim succeeds
    == (access.may_now(:bid, old db, old tx, zone, id)
      and (old db).meals.row(id) is some(was)
      and terms.value == was.terms
      and is_readable(offer.dish)
      and offer.amount <= was.terms.budget
      and every bid in was.bids { offer.amount < bid.amount })

  claim if succeeds and (old db).meals.row(id) is some(was) {
    sent = Bid { cook_id: tx.user_id, amount: offer.amount, dish: offer.dish, at: tx.now }
    db.meals.row(id) is some(now)
      and now.bids == was.bids + [sent]
      and db.has_just_saved(old db, id, Meal { ..was, bids: now.bids })
  }

  var saved = access.meal_to(:bid, db, tx, zone, id)
  terms.check_unchanged(saved.terms, "The chef has changed this meal. Look it over, and bid again.")
  check_readable(offer.dish, "dish")
  check_amount(saved, offer.amount)
  saved.bids.push(Bid { cook_id: tx.user_id, amount: offer.amount, dish: offer.dish, at: tx.now })
  db.meals.put(id, saved)
}

fn check_amount(saved: Meal, amount: Price) {
  // The rules would all hold if every bid were refused, so this says exactly which ones pass.
  claim succeeds
    == (amount <= saved.terms.budget and every bid in saved.bids { amount < bid.amount })

  if saved.lowest_bid() is some(lowest) and amount >= lowest.amount {
    fail calls.invalid(
      "The best bid is now {dollars(lowest.amount)}. Yours has to be lower.",
      field: "amount",
    )
  }

  if amount > saved.terms.budget {
    fail calls.invalid(
      "That's over the top budget of {dollars(saved.terms.budget)}.",
      field: "amount",
    )
  }
}
