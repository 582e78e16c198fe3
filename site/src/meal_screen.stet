// One meal: what the chef asked for, where the contest stands, and what the viewer can do about it.
import icons { Icon }
import locale
import ../../share/money { dollars, per_head }
import ../../src/meal { Stage }
import ../../src/meal_detail { MealDetail }
import ./bid_form { BidForm, bids_left }
import ./bid_ladder { BidLadder }
import ./bids { is_cooked_by, lowest_bid }
import ./chef_controls { CloseBiddingCard, ChefButtons }
import ./cost_forms { CostForm }
import ./direction { isolated }
import ./guards { chef_guard }
import ./layout { Shell }
import ./receipt { Receipt }
import ./table_card { TableCard }
import ./vote_card { VoteCard }

view MealScreen(id: Text) at "/meals/{id}" in Shell {
  live meal = await Server.meal_detail.get(id)
  live guard = chef_guard(@meal)

  <title>{@meal.terms.title}</title>
  <main class="flow">
    <header>
      <hgroup>
        <h1><bdi>{@meal.terms.title}</bdi></h1>
        <p>"{locale.date(@meal.terms.day, :full)} · posted by "<bdi>{@meal.posted_by}</bdi></p>
      </hgroup>
      <ChefButtons meal={@meal} guard={@guard}/>
    </header>
    <Steps stage={@meal.stage}/>
    <div class="meal-columns">
      <TermsCard meal={@meal}/>
      <div class="stack play">
        if @meal.stage is :bidding and @meal.terms.day < @meal.today {
          <p class="alert warning">
            "This meal's day has passed, but the bidding is open until a chef closes it."
          </p>
        }
        if @meal.stage is :settled(verdict) and @meal.outcome is some(outcome) {
          <Receipt meal={@meal} verdict={verdict} outcome={outcome}/>
        } else {
          <Slate meal={@meal}/>
          <NextMove meal={@meal} guard={@guard}/>
        }
      </div>
      <div class="stack">
        if @meal.table is some(shown) { <TableCard meal={@meal} shown={shown}/> }
        <BidLadder meal={@meal}/>
      </div>
    </div>
  </main>
}

view NextMove(meal: MealDetail, guard: chef_guard) {
  match meal.stage {
    :bidding if meal.allowed.has(:bid) => <BidForm meal={meal}/>
    :bidding if meal.allowed.has(:close_bidding) => <CloseBiddingCard meal={meal}/>
    :cooking if meal.allowed.has(:enter_cost) => <CostForm
      id={meal.id}
      seated={meal.table?.seated else []}
      guard={guard}
    />
    :bidding | :cooking => <p class="alert next">{what_comes_next(meal)}</p>
    :voting(cost) => <VoteCard meal={meal} cost={cost}/>
    :settled(_) | :called_off(_) => {}
  }
}

fn what_comes_next(meal: MealDetail) -> Text {
  if meal.stage is :cooking and lowest_bid(meal) is some(lowest) {
    if is_cooked_by(meal, meal.viewer_id) {
      "You're cooking. Feed {meal.terms.head_count} for at most {dollars(lowest.amount)}, and give a chef your receipts."
    } else {
      "{isolated(lowest.cook)} is cooking. The vote opens when a chef enters the real cost, on the day."
    }
  } else if bids_left(meal) <= 0 {
    "You've used all your bids on this meal. The others can go on until a chef closes the bidding."
  } else {
    "The cooks can underbid each other until a chef closes the bidding."
  }
}

table step_of(stage: Stage) -> Int? {
  :bidding       => 0
  :cooking       => 1
  :voting(_)     => 2
  :settled(_)    => 3
  :called_off(_) => none
}

view Steps(stage: Stage) {
  current = step_of(stage) else return

  <ol class="steps" aria-label="Progress">
    for step, label in ["Bidding", "Cooking", "Voting", "Verdict"] key step {
      <li class.reached={step <= current} aria-current={if step == current { "step" }}>
        {label}
      </li>
    }
  </ol>
}

view Slate(meal: MealDetail) {
  <div class="slate" role="status">
    if meal.stage is :called_off(reason) {
      <p class="eyebrow">"Called off"</p>
      <p class="dish"><bdi>{reason}</bdi></p>
    } else if lowest_bid(meal) is some(lowest) {
      <p class="eyebrow">
        if meal.stage is :bidding { "Lowest bid" } else { "Winning bid" }
      </p>
      <p class="figure">{dollars(lowest.amount)}</p>
      <p class="dish"><bdi>{lowest.dish}</bdi></p>
      <p>"by "<bdi>{lowest.cook}</bdi>" · {per_head(lowest.amount, meal.terms.head_count)}"</p>
    } else {
      <p class="eyebrow">"No bids yet"</p>
      <p class="figure">{dollars(meal.terms.budget)}</p>
      <p>"is the most that anyone can bid"</p>
    }
  </div>
}

view TermsCard(meal: MealDetail) {
  terms = meal.terms

  <div class="card stack">
    <dl class="terms">
      <div><dt>"Head count"</dt><dd>"{terms.head_count}"</dd></div>
      <div><dt>"Top budget"</dt><dd>{dollars(terms.budget)}</dd></div>
      if meal.stage is :voting(cost) { <div><dt>"Real cost"</dt><dd>{dollars(cost)}</dd></div> }
    </dl>
    if not terms.brief.is_blank() {
      <p class="brief"><Icon name={icons.notebook_pen}/><span>{terms.brief}</span></p>
    }
  </div>
}
