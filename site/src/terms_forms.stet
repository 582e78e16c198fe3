// The dialogs in which a chef posts a meal, changes it or calls it off.
import editing { Draft }
import router
import time
import widgets/dialog
import ../../src/meal { Terms }
import ../../src/posting
import ./guards { chef_guard }
import ./layout { Field, MoneyField }

pub view PostDialog(today: time.Date, on.close) {
  var draft = Draft<Terms>.blank().preset((edit terms) => terms.day.set(today))

  <dialog.Dialog aria-label="Post a staff meal" on.close={on.close()}>
    <h2>"Post a staff meal"</h2>
    <form
      edits={edit @draft}
      key={1}
      on.submit={
        id = await Server.posting.post(form)
        form.reset()
        router.push("/meals/{id}")
      }
    >
      <TermsFields terms={edit @draft}/>
      <footer>
        <button type="button" on.click={on.close()}>"Cancel"</button>
        <button class="primary">"Open the bidding"</button>
      </footer>
    </form>
  </dialog.Dialog>
}

pub view ChangeDialog(id: Text, terms: Terms, on.close) {
  var draft = Draft.of(terms)

  <dialog.Dialog aria-label="Change this meal" on.close={on.close()}>
    <h2>"Change this meal"</h2>
    <form
      edits={edit @draft}
      key={id}
      on.submit={
        await Server.posting.change(id, form)
        await on.close()
      }
    >
      <TermsFields terms={edit @draft}/>
      if @draft.day.value() is some(day) and day != terms.day {
        <p class="alert warning" role="status">
          "A new day empties the table and the waiting list. Everyone will have to ask again."
        </p>
      }
      <footer>
        <button type="button" on.click={on.close()}>"Cancel"</button>
        <button class="primary">"Save"</button>
      </footer>
    </form>
  </dialog.Dialog>
}

pub view CallOffDialog(id: Text, guard: chef_guard, on.close) {
  <dialog.Dialog aria-label="Call off this meal?" on.close={on.close()}>
    <h2>"Call off this meal?"</h2>
    <form
      on.submit={
        await Server.posting.call_off(id, guard.known_terms, guard.known_cook, form) catch e {
          fail await guard.explain(e)
        }
        await on.close()
      }
    >
      <p class="muted">"Nobody will get any points for it, and it can't be reopened."</p>
      <Field label="Why" name="reason" required autofocus autocomplete="off"/>
      <footer>
        <button type="button" on.click={on.close()}>"Keep it"</button>
        <button class="danger">"Call it off"</button>
      </footer>
    </form>
  </dialog.Dialog>
}

view TermsFields(edit terms: Draft<Terms>) {
  <Field
    label="Meal"
    value={edit @terms.title}
    placeholder="Lunch before service"
    required
    autofocus
  />
  <Field label="Day" type="date" value={edit @terms.day} required/>
  <div class="field-pair">
    <Field label="Head count" inputmode="numeric" value={edit @terms.head_count} required/>
    <MoneyField label="Top budget" value={edit @terms.budget}/>
  </div>
  <div>
    <label>
      "Notes for the cooks"
      <textarea
        value={edit @terms.brief}
        placeholder="Allergies, or what needs using up"
      ></textarea>
    </label>
  </div>
}
