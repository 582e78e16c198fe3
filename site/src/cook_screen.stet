// One cook's totals, and the meals that they came from.
import locale
import ../../share/money { in_points }
import ../../src/cooks { Entry }
import ./history_screen { EndingBadge }
import ./layout { Shell }

view CookScreen(id: Text) at "/standings/{id}" in Shell {
  live record = await Server.cooks.record(id)
  live score = @record.score

  <title>{@record.name}</title>
  <main class="flow">
    <header>
      <hgroup>
        <h1><bdi>{@record.name}</bdi></h1>
        <p>"Every meal that they've bid on and that has had its verdict."</p>
      </hgroup>
    </header>
    <dl class="stats">
      <div><dt>"Points"</dt><dd>{@score.points.text().with_commas()}</dd></div>
      <div><dt>"Bid on"</dt><dd>"{@score.entered}"</dd></div>
      <div><dt>"Cooked"</dt><dd>"{@score.cooked}"</dd></div>
      <div><dt>"Successes"</dt><dd>"{@score.successes}"</dd></div>
    </dl>
    if @record.entries.is_empty() { <p class="empty">"There are none yet."</p> }
    <ul class="list ledger">
      for entry in @record.entries key entry.meal.id { <EntryRow entry={entry}/> }
    </ul>
  </main>
}

view EntryRow(entry: Entry) {
  <li>
    <div>
      <a href="/meals/{entry.meal.id}"><bdi>{entry.meal.dish}</bdi></a>
      <small>
        if entry.was_cook { "Cooked it" } else { "Outbid by " <bdi>{entry.meal.cook}</bdi> }
        " · {locale.date(entry.meal.day)}"
      </small>
    </div>
    <EndingBadge ending={entry.meal.ending}/>
    <span class="earned number" class.muted={entry.points == 0}>
      if entry.points == 0 { "No points" } else { "+{in_points(entry.points)}" }
    </span>
  </li>
}
