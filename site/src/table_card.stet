// Who is seated at a meal and who is waiting, with the buttons that change that.
import avatar { Avatar }
import icons { Icon }
import text_search
import widgets/combobox
import widgets/dialog
import ../../share/readable { is_readable }
import ../../src/meal_detail { Guest, MealDetail, ShownTable }
import ../../src/people { Person }
import ../../src/seating
import ./bids { is_cooked_by }
import ./direction { isolated }

pub view TableCard(meal: MealDetail, shown: ShownTable) {
  <div class="card stack seating">
    <div class="row">
      <h2>"The table"</h2>
      <span class="badge end free">"{shown.free_seats.with_noun("seat", "seats")} free"</span>
    </div>
    if shown.seated.is_empty() {
      <p class="muted">"Nobody is seated."</p>
    } else {
      <ul class="guests seated" aria-label="Seated">
        for guest in shown.seated {
          <GuestRow meal={meal} guest={guest}><Avatar name={guest.name}/></GuestRow>
        }
      </ul>
    }
    if not shown.waiting.is_empty() {
      <h3 class="eyebrow">"Waiting list"</h3>
      <ol class="guests waiting" aria-label="Waiting list">
        for i, guest in shown.waiting {
          <GuestRow meal={meal} guest={guest}><b class="turn number">"{i + 1}"</b></GuestRow>
        }
      </ol>
    }
    <OwnPlace meal={meal} shown={shown}/>
    if meal.allowed.has(:seat_others) { <AddGuestForm meal={meal} shown={shown}/> }
  </div>
}

view GuestRow(meal: MealDetail, guest: Guest, children: view()) {
  <li tabindex="-1">
    children()
    <span class="name"><bdi>{guest.name}</bdi></span>
    if meal.allowed.has(:seat_others) {
      <button
        class="ghost icon small"
        aria-label="Remove {guest.name}"
        on.click={await remove(meal.id, guest)}
      >
        <Icon name={icons.x}/>
      </button>
    }
  </li>
}

fn remove(id: Text, guest: Guest) {
  detail = "They'll lose their place, and anyone who is waiting behind them moves up."
  if await dialog.confirm(
    "Remove {isolated(guest.name)}?",
    detail: detail,
    accept: "Remove",
    is_destructive: true,
  ) {
    await Server.seating.remove(id, guest.id)
  }
}

view OwnPlace(meal: MealDetail, shown: ShownTable) {
  is_seated = shown.seated.any(guest => guest.id == meal.viewer_id)
  turn = shown.waiting.find_where(guest => guest.id == meal.viewer_id)

  <div class="row">
    <p class="muted own-place" role="status">
      if not meal.allowed.has(:sit) {
        if is_cooked_by(meal, meal.viewer_id) {
          "You eat from the pot, so you take no seat."
        } else {
          "The table is closed."
        }
      } else if is_seated {
        "You're seated."
      } else if turn is some(ahead) {
        "You're number {ahead + 1} on the waiting list."
      } else {
        "Only those who are seated can vote."
      }
    </p>
    if meal.allowed.has(:sit) {
      if is_seated or turn is not none {
        <button class="end" on.click={await Server.seating.leave(meal.id)}>
          if is_seated { "Give up your seat" } else { "Leave the list" }
        </button>
      } else {
        <button class="end" on.click={await Server.seating.ask(meal.id)}>
          if shown.free_seats > 0 { "Take a seat" } else { "Join the waiting list" }
        </button>
      }
    }
  </div>
}

view AddGuestForm(meal: MealDetail, shown: ShownTable) {
  live everyone = Server.people.list()
  live addable = @everyone.map(people => options_for(people, meal, shown))
  var typed = ""

  // allow(unchecked-edit): The field starts blank, and only names someone to add.
  <form
    class="add"
    on.submit={
      await Server.seating.add(meal.id, form)
      form.reset()
      @typed = ""
    }
  >
    <div>
      <label>
        "Add someone"
        <combobox.SearchableSelect
          name="guest_id"
          options={@addable.map(all => all.filter(it => text_search.contains(it.label, @typed)))}
          mode={:auto_highlight}
          no_options="There's nobody by that name to add."
          on.search={@typed = value}
          required
        />
      </label>
    </div>
    <button>"Add"</button>
  </form>
}

fn options_for(people: [Person], meal: MealDetail, shown: ShownTable) -> List<combobox.Option> {
  placed = Set.of((shown.seated + shown.waiting).map(guest => copy guest.id))
  crew = people.filter(it => it.role is not :newcomer and not it.is_disabled and not it.is_invited)
  var uses = Map<Text, Int>()
  for person in crew { uses.get_or_insert(text_search.fold(person.name), 0) += 1 }

  // Old data may have a name that's shared or can't be read, and then the address tells who it is.
  crew
    .filter(it => not placed.has(it.id) and not is_cooked_by(meal, it.id))
    .sorted_by(it => text_search.fold(it.name))
    .map(it => {
      is_clear = uses.get(text_search.fold(it.name)) == 1 and is_readable(it.name)
      combobox.Option {
        value: it.id,
        label: if is_clear { it.name } else { "{isolated(it.name)} ({it.email})" },
      }
    })
}
