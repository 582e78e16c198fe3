// A chef calls a meal off or enters its cost, while another chef passes it on.
import test_tabs { BrowserTab, css }
import server/scenarios { becomes_true, wait }
import ../share/money { Money }
import ./account { rename_call }
import ./kitchen {
  Detour, Kitchen, ann_is_cooking, bid, close_bidding, close_vote, detail, full_table, own_id,
  pass_on, points, press_after, sit, strike_bid, table_at, three_have_bid,
}
import ./main { play }
import ./seating
import ./voting

with scenarios, test_tabs

fn begin_calling_off(tab: BrowserTab) {
  tab.click("Call off")
  tab.type("Why", "Ann is sick")
}

test "a meal that has just been passed on is only called off at a second press" {
  play(() => {
    k = ann_is_cooking()
    tab = k.sam.open_tab("/meals/{k.id}")
    tab.resize(375, 700)
    begin_calling_off(tab)
    press_after(tab, "Call it off", () => pass_on(k.head_chef, k.id))
    expect detail(k.di, k.id).stage is :cooking
    expect tab.has_text(css("dialog"), "Bo is now the cook.") and tab.value("Why") == "Ann is sick"

    tab.click("Call it off")
    expect detail(k.di, k.id).stage == :called_off("Ann is sick")
  })
}

test "a cost that was typed for one cook isn't entered for the next" {
  play(() => {
    k = ann_is_cooking()
    tab = k.sam.open_tab("/meals/{k.id}")
    tab.type("Real cost", "47")
    pass_on(k.head_chef, k.id)
    wait(5s)
    tab.click("Enter the cost")
    expect detail(k.di, k.id).stage is :cooking
    expect tab.has_text(css(".form-error"), "Bo is now the cook.")
    expect tab.value("Real cost") == "47"

    tab.type("Real cost", "48")
    tab.click("Enter the cost")
    for voter in [copy k.di, copy k.ed] { voter.send(Server.voting.vote(k.id, true)) }
    close_vote(k.sam, k.id)
    expect points(k.di) == ["Bo 12.00", "Cy 0.00"]
  })
}

test "a double click doesn't count as pressing again" {
  play(() => {
    k = ann_is_cooking()
    tab = k.sam.open_tab("/meals/{k.id}")
    button = each("Call it off", "Enter the cost")
    if button == "Call it off" { begin_calling_off(tab) } else { tab.type("Real cost", "47") }
    pass_on(k.head_chef, k.id)
    if each(false, true) { k.ed.send(Server.seating.leave(k.id)) }
    wait(5s)
    tab.double_click(button)
    wait(5s)
    expect detail(k.di, k.id).stage is :cooking
    expect tab.has_text(css(".form-error"), "Bo is now the cook.")
  })
}

test "the cook's new name doesn't hold the cost off" {
  play(() => {
    k = ann_is_cooking()
    tab = k.sam.open_tab("/meals/{k.id}")
    tab.type("Real cost", "44")
    _ = k.ann.send(rename_call("Ann", "Annie"))
    wait(5s)
    tab.click("Enter the cost")
    expect detail(k.di, k.id).stage == :voting(44)
  })
}

test "a new bid doesn't hold off calling the meal off" {
  play(() => {
    k = full_table()
    tab = k.sam.open_tab("/meals/{k.id}")
    begin_calling_off(tab)
    bid(k.bo, k.id, 50)
    wait(5s)
    tab.click("Call it off")
    expect detail(k.di, k.id).stage == :called_off("Ann is sick")
  })
}

test "a chef isn't stopped by a meal that they passed on themselves, or by a struck bid" {
  play(() => {
    k = full_table()
    for (cook, amount) in [(copy k.bo, 50), (copy k.ann, 47), (copy k.ann, 45), (copy k.cy, 5)] {
      bid(cook, k.id, Money(amount))
    }

    tab = k.sam.open_tab("/meals/{k.id}")
    strike_bid(k.head_chef, k.id)
    wait(5s)
    close_bidding(k.head_chef, k.id)
    wait(5s)
    if each(false, true) {
      tab.click("Pass it on")
      tab.click("Yes, pass it on")
    }

    tab.type("Real cost", "47")
    tab.click("Enter the cost")
    expect detail(k.di, k.id).stage == :voting(47)
  })
}

test "a chef is told of the cook and the table at once, if the new cook was seated" {
  play(() => {
    k = ann_is_cooking()
    for guest in [copy k.ed, copy k.flo] { guest.send(Server.seating.leave(k.id)) }
    sit([k.bo, k.flo], k.id)
    tab = k.sam.open_tab("/meals/{k.id}")
    tab.type("Real cost", "47")
    press_after(tab, "Enter the cost", () => pass_on(k.head_chef, k.id))
    expect tab.texts(css(".form-error"))
      == ["Bo is now the cook. Who is seated has just changed. Take a look, and try again."]

    tab.click("Enter the cost")
    expect detail(k.di, k.id).stage == :voting(47) and table_at(k.di, k.id) == "Di Flo |"
  })
}

test "a chef is stopped again if the meal is passed on again" {
  play(() => {
    k = ann_is_cooking()
    tab = k.sam.open_tab("/meals/{k.id}")
    begin_calling_off(tab)
    for cook in ["Bo", "Cy"] {
      pass_on(k.head_chef, k.id)
      wait(5s)
      tab.click("Call it off")
      expect detail(k.di, k.id).stage is :cooking
      expect tab.has_text(css(".form-error"), "{cook} is now the cook.")
    }

    tab.click("Call it off")
    expect detail(k.di, k.id).stage == :called_off("Ann is sick")
  })
}

test "a chef who passed the meal on themselves is stopped when another passes it on again" {
  play(() => {
    k = ann_is_cooking()
    tab = k.sam.open_tab("/meals/{k.id}")
    tab.click("Pass it on")
    tab.click("Yes, pass it on")
    tab.type("Real cost", "53")
    press_after(tab, "Enter the cost", () => pass_on(k.head_chef, k.id))
    expect detail(k.di, k.id).stage is :cooking
    expect tab.has_text(css(".form-error"), "Cy is now the cook.")

    tab.click("Enter the cost")
    expect detail(k.di, k.id).stage == :voting(53)
    k.di.send(Server.voting.vote(k.id, true))
    close_vote(k.sam, k.id)
    expect points(k.di) == ["Cy 7.00"]
  })
}

test "a chef who was told of the new cook at the cost form isn't told again under Call off" {
  play(() => {
    k = ann_is_cooking()
    tab = k.sam.open_tab("/meals/{k.id}")
    tab.type("Real cost", "47")
    press_after(tab, "Enter the cost", () => pass_on(k.head_chef, k.id))
    expect tab.has_text(css(".form-error"), "Bo is now the cook.")

    begin_calling_off(tab)
    tab.click("Call it off")
    expect detail(k.di, k.id).stage == :called_off("Ann is sick")
  })
}

test "a struck bid and a closing that are heard of at once stop a chef, as a passing on does" {
  play(() => {
    k = full_table()
    bid(k.bo, k.id, 50)
    bid(k.ann, k.id, 5)
    tab = k.sam.open_tab("/meals/{k.id}")
    begin_calling_off(tab)
    tab.set_network(:offline)
    wait(5s)
    strike_bid(k.head_chef, k.id)
    close_bidding(k.head_chef, k.id)
    tab.set_network(:ok)
    expect becomes_true(1m, () => tab.has_text(css(".slate"), "Winning bid"))

    tab.click("Call it off")
    expect detail(k.di, k.id).stage is :cooking
    expect tab.has_text(css(".form-error"), "Bo is now the cook.")
    tab.click("Call it off")
    expect detail(k.di, k.id).stage == :called_off("Ann is sick")
  })
}

// ## Whatever happens between the typing and the press

type Press = call_off_while_bidding | call_off | enter_cost
type Event = lower_bid | close | pass_on | rename_lowest | join_list
type Events = List<Event> where it.size <= 5

// What Sam is doing meanwhile.
type Meanwhile = watching | in_another_tab | already_pressed | saving_something_else

// Returns whether the meal was passed on. An event that doesn't suit the stage is left out.
fn happen(k: Kitchen, events: [Event]) -> Bool {
  var was_passed_on = false
  for i, event in events {
    meal = detail(k.di, k.id)
    lowest = meal.bids[0]
    match (event, meal.stage) {
      (:lower_bid, :bidding) => bid(k.cy, k.id, lowest.amount - 1)
      (:close, :bidding) => close_bidding(k.head_chef, k.id)
      (:pass_on, _) if meal.bids.any(it => it.cook_id != lowest.cook_id) => {
        if meal.stage is :bidding { close_bidding(k.head_chef, k.id) }
        pass_on(k.head_chef, k.id)
        was_passed_on = true
      }
      (:rename_lowest, _) => for cook in [copy k.ann, copy k.bo, copy k.cy] {
        if own_id(cook) == lowest.cook_id { _ = cook.send(rename_call(lowest.cook, "Cook {i}")) }
      }
      (:join_list, _) => sit([copy k.head_chef], k.id)
      else => {}
    }
  }

  was_passed_on
}

test "a press is stopped, and names the cook, just if someone else has passed the meal on" (
  press: Press,
  events: Events,
) {
  set_time_limit(5m)
  play(() => {
    k = if press is :call_off_while_bidding { three_have_bid() } else { ann_is_cooking() }
    tab = k.sam.open_tab("/meals/{k.id}")
    meanwhile = Meanwhile.all[each(0..Meanwhile.all.size)]
    if press is :enter_cost { tab.type("Real cost", "47") }
    if meanwhile is :saving_something_else {
      tab.set_network(:late_request(2s))
      tab.click("Join the waiting list")
    }

    if press is not :enter_cost { begin_calling_off(tab) }
    button = if press is :enter_cost { "Enter the cost" } else { "Call it off" }
    if meanwhile is :in_another_tab { tab.hide() }
    if meanwhile is :already_pressed {
      tab.set_network(:late_request(2s))
      tab.click(button)
    }

    was_passed_on = happen(k, events)
    tab.set_network(:ok)
    if meanwhile is :in_another_tab { tab.show() }
    wait(5s)
    if meanwhile is not :already_pressed { tab.click(button) }
    if was_passed_on {
      meal = detail(k.di, k.id)
      expect meal.stage is :cooking
      expect tab.has_text(css(".form-error"), "{meal.bids[0].cook} is now the cook.")
      tab.click(button)
    }

    expect detail(k.di, k.id).stage
      == if press is :enter_cost { :voting(47) } else { :called_off("Ann is sick") }
  })
}

test "a cost that was typed for one cook doesn't come back, ready to send, for the next" {
  play(() => {
    k = ann_is_cooking()
    first = k.sam.open_tab("/meals/{k.id}")
    first.type("Real cost", "47")
    detour = Detour.all[each(0..Detour.all.size)]
    tab = detour.make(k.sam, first, () => pass_on(k.head_chef, k.id))
    tab.click("Enter the cost")
    expect detail(k.di, k.id).stage is :cooking
  })
}
