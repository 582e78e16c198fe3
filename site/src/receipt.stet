// A meal's verdict, set out like a till receipt so that anyone can check the sums.
import icons { Icon }
import ../../share/money { dollars, in_points }
import ../../src/meal { Verdict }
import ../../src/meal_detail { MealDetail, Outcome }
import ./bids { lowest_bid }

pub view Receipt(meal: MealDetail, verdict: Verdict, outcome: Outcome) {
  lowest = lowest_bid(meal) else return
  tally = verdict.tally

  <div class="receipt stack">
    <p class="stamp" class.failed={not outcome.is_success}>
      if outcome.is_success { "Success" } else { "Failed" }
    </p>
    <hgroup><h2><bdi>{lowest.dish}</bdi></h2><p>"cooked by "<bdi>{lowest.cook}</bdi></p></hgroup>
    <ul class="checks">
      <Check is_met={outcome.is_within_bid} met="Within the bid" missed="Over the bid">
        "{dollars(verdict.cost)} spent, {dollars(lowest.amount)} bid"
      </Check>
      <Check is_met={outcome.has_majority} met="The table approved" missed="No majority in favor">
        "{tally.yes} for, {tally.no} against"
      </Check>
    </ul>
    <div class="awards stack">
      <p class="muted">
        if outcome.is_success {
          "The {dollars(meal.terms.budget)} budget less the {dollars(verdict.cost)} spent goes to the cook."
        } else if outcome.awards.is_empty() {
          "Nobody was outbid, so nobody scores."
        } else {
          "Each outbid rival gets a point."
        }
      </p>
      for award in outcome.awards {
        <p class="award">
          <a href="/standings/{award.cook_id}"><bdi>{award.cook}</bdi></a> <b>
            "+{in_points(award.points)}"
          </b>
        </p>
      }
    </div>
  </div>
}

view Check(is_met: Bool, met: Str, missed: Str, children: view()) {
  <li class.missed={not is_met}>
    <Icon name={if is_met { icons.circle_check } else { icons.circle_x }}/>
    <p>
      <b>
        if is_met { "{met}" } else { "{missed}" }
      </b>
      <span class="figures">children()</span>
    </p>
  </li>
}
