// Where a chef enters the real cost of the ingredients, or corrects it.
import calls
import editing { Draft }
import locale
import widgets/dialog
import ../../share/seats_changed { seats_changed }
import ../../src/costing
import ../../src/meal { Cost }
import ../../src/meal_detail { Guest }
import ./direction { isolated }
import ./known_cook { known_cook }
import ./layout { MoneyField }

pub view CostForm(id: Text, seated: List<Guest>, cook: known_cook) {
  live decision = calls.deciding_on(seated.map(guest => copy guest.id).sorted())

  <form
    class="card"
    on.submit={await Server.costing.enter(id, @decision.seen, cook.struck, form) catch e {
      fail await cook.with_news(
        if e.code == "changed_elsewhere" { calls.invalid(seats_changed) } else { e }
      )
    }}
  >
    <h2>"What did it cost?"</h2>
    <p class="muted">
      "Add up the ingredients once the meal has been served. That closes the table and opens the vote."
    </p>
    if seated.is_empty() {
      <p class="alert warning voters">"Nobody is seated yet, so nobody could vote."</p>
    } else {
      <p class="voters">
        <b>"Seated, and so voting: "</b>{locale.list(seated.map(guest => isolated(guest.name)))}
      </p>
    }
    <MoneyField label="Real cost" name="cost"/>
    <button class="primary">"Enter the cost"</button>
  </form>
}

pub view CorrectCostDialog(id: Text, cost: Cost, on.close) {
  var draft = Draft.of(cost)

  <dialog.Dialog aria-label="Correct the cost" on.close={on.close()}>
    <h2>"Correct the cost"</h2>
    <form
      edits={edit @draft}
      key={id}
      on.submit={
        await Server.costing.correct(id, form)
        await on.close()
      }
    >
      <MoneyField label="Real cost" value={edit @draft} autofocus/>
      <footer>
        <button type="button" on.click={on.close()}>"Cancel"</button>
        <button class="primary">"Save"</button>
      </footer>
    </form>
  </dialog.Dialog>
}
