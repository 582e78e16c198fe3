// The buttons with which a chef runs a meal.
import calls { Seen }
import widgets/dialog
import ../../share/money { dollars }
import ../../src/closing
import ../../src/meal_detail { MealDetail }
import ../../src/passing_on
import ../../src/shown_bid { ShownBid }
import ../../src/striking
import ./bids { lowest_bid }
import ./cost_forms { CorrectCostDialog }
import ./direction { isolated }
import ./guards { chef_guard }
import ./terms_forms { CallOffDialog, ChangeDialog }

pub view ChefButtons(meal: MealDetail, guard: chef_guard) {
  var is_changing = false
  var is_calling_off = false
  var is_correcting = false

  if meal.allowed.has(:change_terms) {
    <button on.click={@is_changing = true}>"Change"</button>
  }
  if meal.allowed.has(:pass_on) {
    <button on.click={await pass_on(meal, guard)}>"Pass it on"</button>
  }
  if meal.allowed.has(:call_off) {
    <button on.click={@is_calling_off = true}>"Call off"</button>
  }
  if meal.allowed.has(:correct_cost) and meal.stage is :voting(cost) {
    <button on.click={@is_correcting = true}>"Correct the cost"</button>
    if @is_correcting {
      <CorrectCostDialog id={meal.id} cost={cost} on.close={@is_correcting = false}/>
    }
  }
  if @is_changing {
    <ChangeDialog id={meal.id} terms={meal.terms} on.close={@is_changing = false}/>
  }
  if @is_calling_off {
    <CallOffDialog id={meal.id} guard={guard} on.close={@is_calling_off = false}/>
  }
}

pub view CloseBiddingCard(meal: MealDetail) {
  lowest = lowest_bid(meal) else return

  <div class="card stack">
    <h2>"Heard enough?"</h2>
    <p class="muted">"The cooks can go on bidding until you close it."</p>
    <div class="row">
      <button class="primary" on.click={await close_bidding(meal.id, lowest)}>
        "Close the bidding"
      </button>
      if meal.allowed.has(:strike_bid) {
        <button class="ghost" on.click={await strike_bid(meal.id, lowest)}>
          "Strike the lowest bid"
        </button>
      }
    </div>
  </div>
}

fn close_bidding(id: Text, lowest: ShownBid) {
  detail = "{isolated(lowest.cook)} will cook “{isolated(lowest.dish)}” for at most {dollars(lowest.amount)}."
  if await dialog.confirm("Close the bidding?", detail: detail, accept: "Close it") {
    // allow(unchecked-edit): This is the bid that the question named, whatever has come in since.
    await Server.closing.close_bidding(id, Seen.of(lowest))
  }
}

fn strike_bid(id: Text, lowest: ShownBid) {
  question = "Strike {isolated(lowest.cook)}'s bid of {dollars(lowest.amount)}?"
  detail = "This is for a bid that was a mistake. Everyone will see that it was struck."
  if await dialog.confirm(question, detail: detail, accept: "Strike it", is_destructive: true) {
    // allow(unchecked-edit): This is the bid that the question named, whatever has come in since.
    await Server.striking.strike(id, Seen.of(lowest))
  }
}

fn pass_on(meal: MealDetail, guard: chef_guard) {
  lowest = lowest_bid(meal) else panic("a meal that's being cooked has a bid")

  // If nobody else has bid there's nothing to ask, and the server's refusal says what to do.
  if meal.bids.first_where(bid => bid.cook_id != lowest.cook_id) is some(next) {
    detail = "{isolated(lowest.cook)} drops out, and their bids are struck. {isolated(next.cook)} will cook “{isolated(next.dish)}” for at most {dollars(next.amount)}."
    is_agreed = await dialog.confirm(
      "Pass this meal on?",
      detail: detail,
      accept: "Yes, pass it on",
      is_destructive: true,
    )
    if not is_agreed { return }
  }

  // allow(unchecked-edit): This is the cook whom the question named, whatever has happened since.
  await Server.passing_on.pass(meal.id, Seen.of(lowest))
  guard.note_passing_on(meal)
}
