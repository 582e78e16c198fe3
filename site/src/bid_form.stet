// Where a cook bids.
import editing { Draft }
import widgets/dialog
import ../../share/bid_limit { max_bids_per_cook }
import ../../share/money { Money, dollars, per_head }
import ../../share/readable { is_readable }
import ../../src/bidding { Offer }
import ../../src/meal { Price }
import ../../src/meal_detail { MealDetail }
import ./bids { is_lowest_bidder, lowest_bid }
import ./guards { price_guard, terms_guard }
import ./layout { Field, MoneyField }

const undercuts: List<Money> = [0.25, 1, 5]

pub view BidForm(meal: MealDetail) {
  live to_beat: Money = lowest_bid(meal)?.amount else meal.terms.budget
  live last_dish = meal.bids.first_where(bid => bid.cook_id == meal.viewer_id)?.dish
  var draft = Draft<Offer>.blank()
    .preset((edit offer) => if @last_dish is some(dish) and is_readable(dish) {
      offer.dish.set(dish)
    })

  live guard = terms_guard(meal.terms)
  live typing = price_guard(meal.terms, @draft.amount.text().is_empty())

  // A cook can't take a bid back, so ask about one that looks like a slip of the decimal point.
  fn place(offer: Offer) -> Bool {
    if offer.amount * 3 < @to_beat and not await confirm_steep_bid(offer.amount, @to_beat) {
      return false
    }

    await Server.bidding.place(meal.id, @guard.known_terms, offer) catch e {
      fail await @guard.explain(e)
    }

    true
  }

  <form
    class="card"
    edits={edit @draft}
    key={meal.id}
    on.submit={if await place(form) { form.reset() }}
  >
    <h2>"Your bid"</h2>
    <LeadNotice meal={meal}/>
    if bids_left(meal) <= 10 {
      <p class="muted">"You have {bids_left(meal).with_noun("bid", "bids")} left on this meal."</p>
    }
    <Field label="What you'd cook" value={edit @draft.dish} required autocomplete="off"/>
    <MoneyField
      label="Your price for the table"
      value={edit @draft.amount}
      key={@typing.field_key}
      on.input={@typing.note_typing()}
    />
    <div class="row">
      <span class="muted">"Undercut by"</span>
      for step in undercuts key step.units {
        if Price.of(@to_beat - step) is some(price) {
          <button
            type="button"
            class="small"
            aria-label="Undercut by {dollars(step)}"
            on.click={@draft.amount.set(price)}
          >
            {dollars(step)}
          </button>
        }
      }
      if @draft.amount.value() is some(amount) {
        <output class="end muted">{per_head(amount, meal.terms.head_count)}</output>
      }
    </div>
    <button class="primary">"Place bid"</button>
  </form>
}

pub fn bids_left(meal: MealDetail) -> Int {
  max_bids_per_cook - meal.bids.count(bid => bid.cook_id == meal.viewer_id)
}

fn confirm_steep_bid(amount: Money, to_beat: Money) -> Bool {
  await dialog.confirm(
    "Bid just {dollars(amount)}?",
    detail: "That's a long way under {dollars(to_beat)}, and you can't take a bid back.",
    accept: "Bid {dollars(amount)}",
  )
}

// Tells a cook who has bid whether they're still the lowest.
view LeadNotice(meal: MealDetail) {
  lowest = lowest_bid(meal) else return

  if is_lowest_bidder(meal, meal.viewer_id) {
    <p class="alert success">"You're the lowest bidder. If it stays that way, you cook."</p>
  } else if meal.bids.any(bid => bid.cook_id == meal.viewer_id) {
    <p class="alert warning"><span><bdi>{lowest.cook}</bdi>" has outbid you."</span></p>
  }
}
