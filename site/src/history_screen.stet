// Every meal that's over, to search and sort.
import locale
import extra/data_table
import extra/data_table { DataTable, column }
import ../../share/money { Money, dollars }
import ../../src/history { Ending, PastMeal }
import ./layout { Shell }

view HistoryScreen() at "/history" in Shell {
  live meals = await Server.history.list()
  live columns = [
    column("dish", "Meal", cell_class: "wrap", also_shows: ["title"]),
    column("day", "Day"),
    column("cook", "Cook", filter: true),
    column("budget", "Budget"),
    column("bid", "Bid"),
    column("cost", "Cost"),
    column("approvals", "Approved"),
    column("ending", "Verdict", filter: true, cell_class: "card-top"),
  ]
  live table = data_table.table(@meals, past => past.id, @columns, default_sort: "-day")

  <title>"Past meals"</title>
  <main class="flow">
    <header>
      <hgroup>
        <h1>"Past meals"</h1><p>"What was bid, what was spent, and what the table thought."</p>
      </hgroup>
    </header>
    <DataTable table={@table} label="Past meals" empty="No meal has had its verdict yet.">
      view cell(past, field) {
        match field {
          "dish" => <a class="row-link" href="/meals/{past.id}"><bdi>{headline(past)}</bdi></a>
          "day" => "{locale.date(past.day)}"
          // A phone hides an empty cell.
          "cook" => if not past.cook.is_empty() { <bdi>{past.cook}</bdi> }
          "budget" => "{dollars(past.budget)}"
          "bid" => "{dollars_if_any(past.bid)}"
          "cost" => "{dollars_if_any(past.cost)}"
          "approvals" => "{approval(past)}"
          else => <EndingBadge ending={past.ending}/>
        }
      }
    </DataTable>
  </main>
}

pub fn headline(past: PastMeal) -> Text {
  if past.ending is :called_off { past.title } else { past.dish }
}

fn dollars_if_any(amount: Money?) -> Text { amount.map(it => dollars(it)) else "" }

fn approval(past: PastMeal) -> Text {
  (some(approvals), some(votes)) = (past.approvals, past.votes) else return ""
  "{approvals} of {votes}"
}

pub view EndingBadge(ending: Ending) {
  match ending {
    :success => <span class="badge success">"Success"</span>
    :failed => <span class="badge danger">"Failed"</span>
    :called_off => <span class="badge">"Called off"</span>
  }
}
