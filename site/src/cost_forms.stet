// Where a chef enters the real cost of the ingredients, or corrects it.
import editing { Draft }
import widgets/dialog
import ../../src/costing
import ../../src/meal { Cost }
import ./layout { MoneyField }

pub view CostForm(id: Text) {
  <form class="card" on.submit={await Server.costing.enter(id, form)}>
    <h2>"What did it cost?"</h2>
    <p class="muted">
      "Add up the ingredients once the meal has been served. That opens the vote."
    </p>
    <MoneyField label="Real cost" name="cost"/>
    <button class="primary">"Enter the cost"</button>
  </form>
}

pub view CorrectCostDialog(id: Text, cost: Cost, on.close) {
  var draft = Draft.of(cost)

  <dialog.Dialog aria-label="Correct the cost" on.close={on.close()}>
    <h2>"Correct the cost"</h2>
    <form
      edits={edit @draft}
      key={id}
      on.submit={
        await Server.costing.correct(id, form)
        await on.close()
      }
    >
      <MoneyField label="Real cost" value={edit @draft} autofocus/>
      <footer>
        <button type="button" on.click={on.close()}>"Cancel"</button>
        <button class="primary">"Save"</button>
      </footer>
    </form>
  </dialog.Dialog>
}
