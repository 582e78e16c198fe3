// The vote, while it's open.
import calls
import icons { Icon }
import locale
import widgets/dialog
import ../../share/money { dollars }
import ../../src/meal { Cost }
import ../../src/meal_detail { MealDetail }
import ../../src/voting
import ./bids { is_cooked_by }
import ./direction { isolated }

pub view VoteCard(meal: MealDetail, cost: Cost) {
  <div class="card stack">
    if meal.allowed.has(:vote) {
      <h2>"Was it good?"</h2>
      <div class="ballot">
        <button
          aria-pressed={meal.own_vote == true}
          on.click={await Server.voting.vote(meal.id, true)}
        >
          <Icon name={icons.thumbs_up}/>"Yes, it was"
        </button>
        <button
          aria-pressed={meal.own_vote == false}
          on.click={await Server.voting.vote(meal.id, false)}
        >
          <Icon name={icons.thumbs_down}/>"Not really"
        </button>
      </div>
      <p class="muted" role="status">
        if meal.own_vote is none {
          "Vote if you ate it. Others will see that you voted, and the final totals. With only a few votes, or all alike, those can give yours away."
        } else {
          "Your vote is in. You can change it until a chef closes the vote."
        }
      </p>
    } else {
      <h2>"The table is voting"</h2>
      <p class="muted">
        if is_cooked_by(meal, meal.viewer_id) {
          "You can't vote on your own meal. "
        } else {
          "You can't vote, since you weren't seated when the cost was entered. "
        }
        "The totals stay sealed until a chef closes the vote."
      </p>
    }
    <p class="turnout">
      <b>"{meal.voters.size.with_noun("vote", "votes")} in"</b>
      if not meal.voters.is_empty() {
        ", from {locale.list(meal.voters.map(name => isolated(name)))}"
      }
    </p>
    if yet_to_vote(meal) is some(sentence) { <p class="yet-to-vote">{sentence}</p> }
    if meal.allowed.has(:close_vote) { <CloseVoteButton meal={meal} cost={cost}/> }
  </div>
}

fn yet_to_vote(meal: MealDetail) -> Text? {
  if meal.yet_to_vote.is_empty() { return none }
  names = locale.list(meal.yet_to_vote.map(name => isolated(name)))
  "{names} {if meal.yet_to_vote.size == 1 { "has" } else { "have" }} yet to vote."
}

view CloseVoteButton(meal: MealDetail, cost: Cost) {
  live decision = calls.deciding_on(cost)  // A verdict is final, so a corrected cost stops it once.
  live warning = if meal.voters.is_empty() {
    "Nobody has voted, so the meal will fail."
  } else {
    "It will be judged on {meal.voters.size.with_noun("vote", "votes")} and a cost of {dollars(cost)}."
  }

  <button
    class="primary"
    on.click={
      missing = yet_to_vote(meal).map(sentence => "{sentence} ") else ""
      detail = "{missing}{@warning} A verdict is final."
      if await dialog.confirm("Close the vote?", detail: detail, accept: "Give the verdict") {
        await Server.voting.close(meal.id, @decision.seen)
      }
    }
  >
    "Close the vote"
  </button>
}
