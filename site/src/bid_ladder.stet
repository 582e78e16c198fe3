// A meal's bids from the lowest up, each with a bar for its share of the budget.
import avatar { Avatar }
import widgets/relative_time { RelativeTime }
import ../../share/money { Money, dollars }
import ../../src/meal_detail { MealDetail }
import ../../src/shown_bid { ShownBid }

pub view BidLadder(meal: MealDetail) {
  <h2>"The bids"</h2>
  if meal.bids.is_empty() {
    <p class="empty">"Nobody has bid."</p>
  } else {
    <ol class="ladder">
      for i, bid in meal.bids key bid.amount.units {
        <Rung bid={bid} budget={meal.terms.budget} class.best={i == 0}/>
      }
    </ol>
  }
  if not meal.struck.is_empty() {
    <ul class="struck muted">
      for i, bid in meal.struck key i {
        <li>
          "Struck by a chef: " <del><bdi>{bid.cook}</bdi>"'s bid of {dollars(bid.amount)}"</del>
        </li>
      }
    </ul>
  }
}

view Rung(bid: ShownBid, budget: Money, ...li) {
  <li ...>
    <Avatar name={bid.cook}/>
    <div>
      <p class="offer"><bdi>{bid.dish}</bdi></p>
      <small class="muted">
        <bdi>{bid.cook}</bdi>" · " <RelativeTime at={bid.at} is_past={true}/>
      </small>
    </div>
    <b class="amount number">{dollars(bid.amount)}</b>
    <div class="track" aria-hidden="true">
      <div class="bar" style.width="{min(100, bid.amount.units * 100 / budget.units)}%"></div>
    </div>
  </li>
}
