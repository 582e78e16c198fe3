// The dialog in which a chef posts a meal.
import editing { Draft }
import time
import widgets/dialog
import ../../src/meal { Terms }
import ../../src/posting
import ./layout { Field }

pub view PostDialog(today: time.Date, on.close) {
  var draft = Draft<Terms>.blank().preset((edit terms) => terms.day.set(today))

  <dialog.Dialog aria-label="Post a staff meal" on.close={on.close()}>
    <h2>"Post a staff meal"</h2>
    <form
      edits={edit @draft}
      key={1}
      on.submit={
        _ = await Server.posting.post(form)
        await on.close()
      }
    >
      <TermsFields terms={edit @draft}/>
      <footer>
        <button type="button" on.click={on.close()}>"Cancel"</button>
        <button class="primary">"Open the bidding"</button>
      </footer>
    </form>
  </dialog.Dialog>
}

view TermsFields(edit terms: Draft<Terms>) {
  <Field
    label="Meal"
    value={edit @terms.title}
    placeholder="Lunch before service"
    required
    autofocus
  />
  <Field label="Day" type="date" value={edit @terms.day} required/>
  <div class="field-pair">
    <Field label="Head count" inputmode="numeric" value={edit @terms.head_count} required/>
    <Field label="Top budget" inputmode="decimal" value={edit @terms.budget} required/>
  </div>
  <div>
    <label>
      "Notes for the cooks"
      <textarea
        value={edit @terms.brief}
        placeholder="Allergies, or what needs using up"
      ></textarea>
    </label>
  </div>
}
