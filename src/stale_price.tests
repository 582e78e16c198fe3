// A cook types a price, and a chef changes the meal before it's sent.
import test_tabs { BrowserTab, css }
import server/scenarios { wait }
import ./kitchen {
  Detour, Kitchen, bids_on, change_meal, detail, full_table, lunch_for_two, march, open_kitchen,
  press_after,
}
import ./main { play }
import ./meal { HeadCount }

with scenarios, test_tabs

const price = "Your price for the table"

fn type_tacos_for_40(k: Kitchen) -> BrowserTab {
  tab = k.bo.open_tab("/meals/{k.id}")
  tab.type("What you'd cook", "tacos")
  tab.type(price, "40")
  tab
}

fn resize(k: Kitchen, head_count: HeadCount) {
  change_meal(k.sam, k.id, it => it.head_count = head_count)
}

test "a price that was typed for 2 doesn't come back as a bid to feed 30" {
  play(() => {
    k = full_table()
    tab = each(Detour.back, Detour.reload).make(k.bo, type_tacos_for_40(k), () => resize(k, 30))
    tab.click("Place bid")
    expect bids_on(k.di, k.id).is_empty()

    tab.type(price, "40")
    tab.click("Place bid")
    expect bids_on(k.di, k.id) == ["Bo 40.00"] and detail(k.di, k.id).bids[0].dish == "tacos"
  })
}

test "after Back to new terms, the dish is still there, and the price is only quoted" {
  play(() => {
    k = full_table()
    tab = Detour.back.make(k.bo, type_tacos_for_40(k), () => resize(k, 30))
    expect tab.value("What you'd cook") == "tacos" and tab.value(price) == ""
    expect tab.has_text(css("body"), "You had typed: “40”")
  })
}

test "a price isn't placed if the meal changed while the cook was taking a seat" {
  play(() => {
    k = open_kitchen(seats: 2)
    tab = type_tacos_for_40(k)
    tab.set_network(:late_request(2s))
    tab.click("Take a seat")
    resize(k, 30)
    tab.set_network(:ok)
    wait(5s)
    tab.click("Place bid")
    expect bids_on(k.di, k.id).is_empty() and tab.value(price) == "40"
    tab.click("Place bid")
    expect bids_on(k.di, k.id) == ["Bo 40.00"]
  })
}

test "a price comes back, and is placed at the first press, if the meal hasn't changed" {
  play(() => {
    k = full_table()
    tab = Detour.all[each(0..Detour.all.size)].make(k.bo, type_tacos_for_40(k), () => {})
    expect tab.value(price) == "40"
    tab.click("Place bid")
    expect bids_on(k.di, k.id) == ["Bo 40.00"]
  })
}

test "a cook who stays on the screen is told of a change once, and keeps what they typed" {
  play(() => {
    k = full_table()
    tab = type_tacos_for_40(k)
    press_after(tab, "Place bid", () => resize(k, 30))
    expect bids_on(k.di, k.id).is_empty() and tab.value(price) == "40"
    expect tab.texts(css(".form-error"))
      == ["The chef has changed this meal. Look it over, and bid again."]
    tab.click("Place bid")
    expect bids_on(k.di, k.id) == ["Bo 40.00"]
  })
}

test "a double click doesn't count as pressing again" {
  play(() => {
    k = full_table()
    tab = type_tacos_for_40(k)
    resize(k, 30)
    wait(5s)
    tab.double_click("Place bid")
    wait(5s)
    expect bids_on(k.di, k.id).is_empty()
    tab.click("Place bid")
    expect bids_on(k.di, k.id) == ["Bo 40.00"]
  })
}

test "a price that was typed after a change comes back" {
  play(() => {
    k = full_table()
    first = k.bo.open_tab("/meals/{k.id}")
    resize(k, 3)
    wait(5s)
    first.type("What you'd cook", "tacos")
    first.type(price, "40")
    each(Detour.back, Detour.reload).make(k.bo, first, () => {}).click("Place bid")
    expect bids_on(k.di, k.id) == ["Bo 40.00"]
  })
}

test "a price that was typed again for new terms doesn't come back for the first ones" {
  play(() => {
    k = open_kitchen(seats: 2)
    resize(k, 30)
    first = type_tacos_for_40(k)
    resize(k, 2)
    wait(5s)
    if each(false, true) { first.click("Place bid") }
    if each(false, true) { first.click("Undercut by $5.00") } else { first.type(price, "20") }
    Detour.all[each(0..Detour.all.size)].make(k.bo, first, () => resize(k, 30)).click("Place bid")
    expect bids_on(k.di, k.id).is_empty()
  })
}

// ## Whatever happens between the typing and the press

type Term = title | day | head_count | budget | notes

type Step =
  | type_price
  | undercut
  | type_dish
  | change(Term)
  | change_during_own_save(Term)
  | detour(Detour, change: Term?)

type Steps = List<Step> where it.size <= 4

// Each term goes back and forth between two values, so that a change is often undone.
fn change(k: Kitchen, term: Term) {
  change_meal(k.sam, k.id, it => match term {
    :title => it.title = if it.title == "Lunch" { "Feast" } else { "Lunch" }
    :day => it.day = march(3 - it.day.day)
    :head_count => it.head_count = 32 - it.head_count
    :budget => it.budget = 140 - it.budget
    :notes => it.brief = if it.brief.is_empty() { "No nuts" } else { "" }
  })
}

test "a cook's first press only bids on the terms that they set their price for" (steps: Steps) {
  set_time_limit(5m)
  play(() => {
    k = open_kitchen(seats: 2)
    var tab = type_tacos_for_40(k), priced_for = lunch_for_two()
    for step in steps {
      match step {
        :type_price | :undercut => {
          if step is :undercut { tab.click("Undercut by $5.00") } else { tab.type(price, "40") }
          priced_for = detail(k.di, k.id).terms
        }
        :type_dish => tab.type("What you'd cook", "fish tacos")
        :change(term) => change(k, term)
        :change_during_own_save(term) => {
          tab.set_network(:late_request(2s))
          tab.click(css(".seating button"))
          change(k, term)
          tab.set_network(:ok)
        }
        :detour(way, term) => tab = way.make(k.bo, tab, () => if term is some(it) { change(k, it) })
      }

      wait(5s)
    }

    tab.click("Place bid")
    if detail(k.di, k.id).terms != priced_for { expect bids_on(k.di, k.id).is_empty() }

    // Nor is the cook kept from bidding.
    if bids_on(k.di, k.id).is_empty() {
      tab.type("What you'd cook", "tacos")
      tab.type(price, "41")
      tab.click("Place bid")
      if bids_on(k.di, k.id).is_empty() { tab.click("Place bid") }
      expect bids_on(k.di, k.id) == ["Bo 41.00"]
    }
  })
}
