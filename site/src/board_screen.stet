// The first screen, which has a ticket on the rail for each meal that's in play.
import locale
import ../../share/money { dollars }
import ../../src/board
import ../../src/history { PastMeal }
import ../../src/people
import ./history_screen { EndingBadge, headline }
import ./layout { Shell }
import ./terms_forms { PostDialog }
import ./ticket { TicketCard }

view BoardScreen() at "/" in Shell {
  live board = await Server.board.get()
  var is_posting = false

  <main class="flow">
    <header>
      <hgroup><h1>"The board"</h1><p>{locale.date(@board.today, :full)}</p></hgroup>
      if @board.may_post {
        <button class="primary" on.click={@is_posting = true}>"Post a meal"</button>
      }
    </header>
    if @board.may_post { <NewcomerNotice/> }
    if @board.in_play.is_empty() {
      <p class="empty">
        if @board.may_post {
          "Nothing is on the rail. Post a meal, and let the cooks fight over it."
        } else {
          "Nothing is on the rail. A meal will appear here when a chef posts it."
        }
      </p>
    }
    <ul class="rail">
      for ticket in @board.in_play { <TicketCard ticket={ticket} today={@board.today}/> }
    </ul>
    <div class="below">
      if not @board.latest.is_empty() {
        <ShortList title="Latest verdicts" meals={@board.latest} class="latest"/>
      }
      if not @board.called_off.is_empty() {
        <ShortList title="No longer coming up" meals={@board.called_off} class="ahead"/>
      }
      <HouseRules/>
    </div>
  </main>
  if @is_posting {
    <PostDialog today={@board.today} on.close={@is_posting = false}/>
  }
}

view NewcomerNotice() {
  live waiting = Server.people.waiting_count()

  if @waiting is some(count) and count > 0 {
    <p class="alert warning">
      <a href="/people">"{count.with_noun("person is", "people are")} waiting to be let in."</a>
    </p>
  }
}

view ShortList(title: Str, meals: List<PastMeal>, ...div) {
  <div class="stack" ...>
    <h2>{title}</h2>
    <ul class="list endings">
      for past in meals {
        <li>
          <div>
            <a href="/meals/{past.id}"><bdi>{headline(past)}</bdi></a>
            <small>
              {locale.date(past.day, :month_and_day)}
              if past.cost is some(cost) { " · " <bdi>{past.cook}</bdi> " spent {dollars(cost)}" }
            </small>
          </div>
          <EndingBadge ending={past.ending}/>
        </li>
      }
    </ul>
  </div>
}

pub view HouseRules() {
  <div class="stack">
    <h2>"House rules"</h2>
    <ol class="rules">
      <li>
        <b>"Take a seat. "</b>
        "If they're all taken, you wait your turn. The table closes when the cost is entered."
      </li>
      <li>
        <b>"Bid it down. "</b>"Each bid has to beat the last, until a chef closes the bidding."
      </li>
      <li>
        <b>"The lowest bidder cooks, "</b>
        "eats from the pot and takes no seat. If they drop out, a chef can pass the meal on to the next lowest. A chef enters what the ingredients really cost."
      </li>
      <li>
        <b>"The table votes. "</b>
        "Only those who are seated have a vote, and a tie isn't good enough."
      </li>
      <li>
        <b>"Settle up. "</b>
        "Stay within your bid and please more than half of those who vote, and each dollar left in the budget is a point. Fail, and everyone you outbid gets one."
      </li>
    </ol>
  </div>
}
