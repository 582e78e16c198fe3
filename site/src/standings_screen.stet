// The cooks in order of their points, and what the contest has saved the bistro.
import avatar { Avatar }
import extra/data_table
import extra/data_table { column }
import widgets/tabs
import ../../share/money { dollars, in_points }
import ../../src/periods { Period }
import ../../src/standings { Standing, Standings }
import ./direction { isolated }
import ./layout { Shell }

table label_of(period: Period) -> Str {
  :this_month => "This month"
  :last_month => "Last month"
  :all_time   => "All time"
}

view StandingsScreen(edit period: Period = :this_month) at "/standings" in Shell {
  live standings = await Server.standings.get(@period)

  <title>"Standings"</title>
  <main class="flow">
    <header>
      <hgroup>
        <h1>"Standings"</h1>
        <p>"A point for each dollar saved, and one whenever the cook who outbid you fails."</p>
      </hgroup>
    </header>
    <tabs.Tabs
      id="period"
      aria-label="Period"
      items={Period.all}
      selected={@period}
      on.select={@period = value}
    >
      view label(tab) { "{label_of(tab)}" }
    </tabs.Tabs>
    <tabs.Panel id="period" class="stack period">
      <Summary standings={@standings}/>
      <CookTable cooks={@standings.cooks}/>
    </tabs.Panel>
  </main>
}

view Summary(standings: Standings) {
  leaders = standings.cooks.filter(it => it.place == 1 and it.score.points > 0)

  <div class="summary">
    if leaders.first() is some(leader) {
      <div class="slate">
        <p class="eyebrow">
          if leaders.size == 1 { "Top of the kitchen" } else { "Level at the top" }
        </p>
        <p class="figure">{leaders.map(it => isolated(it.cook)).join(" & ")}</p>
        <p class="dish">{in_points(leader.score.points)}</p>
      </div>
    }
    <dl class="stats">
      <div><dt>"Meals served"</dt><dd>"{standings.served}"</dd></div>
      <div><dt>"Successes"</dt><dd>"{standings.successes}"</dd></div>
      <div>
        <dt>
          if standings.saved < 0 { "Over budget" } else { "Under budget" }
        </dt>
        <dd>{dollars(standings.saved.abs())}</dd>
      </div>
    </dl>
  </div>
}

view CookTable(cooks: List<Standing>) {
  live columns = [
    column("cook", "Cook"),
    column("score.points", "Points", cell_class: "card-top"),
    column("score.entered", "Bid on"),
    column("score.cooked", "Cooked"),
    column("score.successes", "Successes"),
  ]
  live table = data_table.table(cooks, it => it.cook_id, @columns, default_sort: "-score.points")

  <data_table.Table
    table={@table}
    label="Standings"
    empty="No meal had its verdict in this period."
  >
    view cell(standing, field) {
      match field {
        "cook" => <Placed standing={standing}/>
        "score.points" => <b>{standing.score.points.text().with_commas()}</b>
        else => "{@table.cell_text(standing, field)}"
      }
    }
  </data_table.Table>
  if @table.page_count > 1 { <data_table.Footer table={@table}/> }
}

view Placed(standing: Standing) {
  <span class="placed">
    <span class="place">"{standing.place}"</span>
    <Avatar name={standing.cook}/>
    <a class="who row-link" href="/standings/{standing.cook_id}"><bdi>{standing.cook}</bdi></a>
  </span>
}
