// Where a chef enters the real cost of the ingredients, or corrects it.
import editing { Draft }
import locale
import widgets/dialog
import ../../src/costing
import ../../src/meal { Cost }
import ../../src/meal_detail { Guest }
import ./direction { isolated }
import ./guards { chef_guard, seats_guard }
import ./layout { MoneyField }

pub view CostForm(id: Text, seated: List<Guest>, guard: chef_guard) {
  live seats = seats_guard(seated)

  <form
    class="card"
    on.submit={await Server.costing.enter(id, @seats.known_seats, guard.known_cook, form) catch e {
      fail await guard.explain(@seats.explain(e))
    }}
  >
    <h2>"What did it cost?"</h2>
    <p class="muted">
      "Add up the ingredients once the meal has been served. That closes the table and opens the vote."
    </p>
    if seated.is_empty() {
      <p class="alert warning voters">"Nobody is seated yet, so nobody could vote."</p>
    } else {
      <p class="voters">
        <b>"Seated, and so voting: "</b>{locale.list(seated.map(guest => isolated(guest.name)))}
      </p>
    }
    <MoneyField label="Real cost" name="cost"/>
    <button class="primary">"Enter the cost"</button>
  </form>
}

pub view CorrectCostDialog(id: Text, cost: Cost, on.close) {
  var draft = Draft.of(cost)

  <dialog.Dialog aria-label="Correct the cost" on.close={on.close()}>
    <h2>"Correct the cost"</h2>
    <form
      edits={edit @draft}
      key={id}
      on.submit={
        await Server.costing.correct(id, form)
        await on.close()
      }
    >
      <MoneyField label="Real cost" value={edit @draft} autofocus/>
      <footer>
        <button type="button" on.click={on.close()}>"Cancel"</button>
        <button class="primary">"Save"</button>
      </footer>
    </form>
  </dialog.Dialog>
}
