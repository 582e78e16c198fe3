// A chef calls a meal off or enters its cost, while another chef passes it on.
import test_tabs { BrowserTab, css }
import server/scenarios { wait }
import ../share/money { Money }
import ./account { rename_call, signed_in }
import ./closing
import ./kitchen {
  Bistro, Detour, bid, close_bidding, close_vote, detail, full_bistro, lowest_seen, own_id, pass_on,
  points, sit, table_at,
}
import ./main { play }
import ./seating
import ./voting

with scenarios, test_tabs

// Ann's bid is the lowest, and then Bo's and Cy's.
fn three_have_bid() -> Bistro {
  b = full_bistro()
  bid(b.cy, b.id, 55)
  bid(b.bo, b.id, 50)
  bid(b.ann, b.id, 45)
  b
}

fn ann_is_cooking() -> Bistro {
  b = three_have_bid()
  close_bidding(b.sam, b.id)
  b
}

fn begin_calling_off(tab: BrowserTab) {
  tab.click("Call off")
  tab.type("Why", "Ann is sick")
}

test "a meal that has just been passed on is only called off at a second press" {
  play(() => {
    b = ann_is_cooking()
    tab = b.sam.open_tab("/meals/{b.id}")
    tab.resize(375, 700)
    begin_calling_off(tab)

    // The page either hears of it before the press, or doesn't.
    has_heard = each(true, false)
    if not has_heard {
      tab.set_network(:late_request(2s))
      tab.click("Call it off")
    }

    pass_on(signed_in("admin"), b.id)
    tab.set_network(:ok)
    wait(5s)
    if has_heard { tab.click("Call it off") }
    expect detail(b.di, b.id).stage is :cooking
    expect tab.has_text(css("dialog"), "Bo is now the cook.") and tab.value("Why") == "Ann is sick"

    tab.click("Call it off")
    expect detail(b.di, b.id).stage == :called_off("Ann is sick")
  })
}

test "a cost that was typed for one cook isn't entered for the next" {
  play(() => {
    b = ann_is_cooking()
    tab = b.sam.open_tab("/meals/{b.id}")
    tab.type("Real cost", "47")
    pass_on(signed_in("admin"), b.id)
    wait(5s)
    tab.click("Enter the cost")
    expect detail(b.di, b.id).stage is :cooking
    expect tab.has_text(css(".form-error"), "Bo is now the cook.")
    expect tab.value("Real cost") == "47"

    tab.type("Real cost", "48")
    tab.click("Enter the cost")
    for voter in [copy b.di, copy b.ed] { voter.send(Server.voting.vote(b.id, true)) }
    close_vote(b.sam, b.id)
    expect points(b.di) == ["Bo 12.00", "Cy 0.00"]
  })
}

test "a double click doesn't count as pressing again" {
  play(() => {
    b = ann_is_cooking()
    tab = b.sam.open_tab("/meals/{b.id}")
    button = each("Call it off", "Enter the cost")
    if button == "Call it off" { begin_calling_off(tab) } else { tab.type("Real cost", "47") }
    pass_on(signed_in("admin"), b.id)
    if each(false, true) { b.ed.send(Server.seating.leave(b.id)) }
    wait(5s)
    tab.double_click(button)
    wait(5s)
    expect detail(b.di, b.id).stage is :cooking
    expect tab.has_text(css(".form-error"), "Bo is now the cook.")
  })
}

test "the cook's new name doesn't hold the cost off" {
  play(() => {
    b = ann_is_cooking()
    tab = b.sam.open_tab("/meals/{b.id}")
    tab.type("Real cost", "44")
    _ = b.ann.send(rename_call("Ann", "Annie"))
    wait(5s)
    tab.click("Enter the cost")
    expect detail(b.di, b.id).stage == :voting(44)
  })
}

test "a new bid doesn't hold off calling the meal off" {
  play(() => {
    b = full_bistro()
    tab = b.sam.open_tab("/meals/{b.id}")
    begin_calling_off(tab)
    bid(b.bo, b.id, 50)
    wait(5s)
    tab.click("Call it off")
    expect detail(b.di, b.id).stage == :called_off("Ann is sick")
  })
}

test "a chef isn't stopped by a meal that they passed on themselves, or by a struck bid" {
  play(() => {
    b = full_bistro()
    for (cook, amount) in [(copy b.bo, 50), (copy b.ann, 47), (copy b.ann, 45), (copy b.cy, 5)] {
      bid(cook, b.id, Money(amount))
    }

    (tab, head_chef) = (b.sam.open_tab("/meals/{b.id}"), signed_in("admin"))
    head_chef.send(Server.closing.strike_bid(b.id, lowest_seen(head_chef, b.id)))
    wait(5s)
    close_bidding(head_chef, b.id)
    wait(5s)
    if each(false, true) {
      tab.click("Pass it on")
      tab.click("Yes, pass it on")
    }

    tab.type("Real cost", "47")
    tab.click("Enter the cost")
    expect detail(b.di, b.id).stage == :voting(47)
  })
}

test "a chef is told of the cook and the table at once, if the new cook was seated" {
  play(() => {
    b = ann_is_cooking()
    for guest in [copy b.ed, copy b.flo] { guest.send(Server.seating.leave(b.id)) }
    sit([b.bo, b.flo], b.id)
    tab = b.sam.open_tab("/meals/{b.id}")
    tab.type("Real cost", "47")
    has_heard = each(true, false)
    if not has_heard {
      tab.set_network(:late_request(2s))
      tab.click("Enter the cost")
    }

    pass_on(signed_in("admin"), b.id)
    tab.set_network(:ok)
    wait(5s)
    if has_heard { tab.click("Enter the cost") }
    expect tab.texts(css(".form-error"))
      == ["Bo is now the cook. Who is seated has just changed. Take a look, and try again."]

    tab.click("Enter the cost")
    expect detail(b.di, b.id).stage == :voting(47) and table_at(b.di, b.id) == "Di Flo |"
  })
}

// ## Whatever happens between the typing and the press

type Press = call_off_while_bidding | call_off | enter_cost
type Event = lower_bid | close | pass_on | rename_lowest | join_list
type Events = List<Event> where it.size <= 5

// What Sam is doing meanwhile.
type Meanwhile = watching | in_another_tab | already_pressed | saving_something_else

// Returns whether the meal was passed on. An event that doesn't suit the stage is left out.
fn happen(b: Bistro, events: [Event]) -> Bool {
  head_chef = signed_in("admin")
  var was_passed_on = false
  for i, event in events {
    meal = detail(b.di, b.id)
    lowest = meal.bids[0]
    match (event, meal.stage) {
      (:lower_bid, :bidding) => bid(b.cy, b.id, lowest.amount - 1)
      (:close, :bidding) => close_bidding(head_chef, b.id)
      (:pass_on, _) if meal.bids.any(it => it.cook_id != lowest.cook_id) => {
        if meal.stage is :bidding { close_bidding(head_chef, b.id) }
        pass_on(head_chef, b.id)
        was_passed_on = true
      }
      (:rename_lowest, _) => for cook in [copy b.ann, copy b.bo, copy b.cy] {
        if own_id(cook) == lowest.cook_id { _ = cook.send(rename_call(lowest.cook, "Cook {i}")) }
      }
      (:join_list, _) => sit([copy head_chef], b.id)
      else => {}
    }
  }

  was_passed_on
}

test "a press is stopped, and names the cook, just if someone else has passed the meal on" (
  press: Press,
  events: Events,
) {
  set_time_limit(5m)
  play(() => {
    b = if press is :call_off_while_bidding { three_have_bid() } else { ann_is_cooking() }
    tab = b.sam.open_tab("/meals/{b.id}")
    meanwhile = Meanwhile.all[each(0..Meanwhile.all.size)]
    if press is :enter_cost { tab.type("Real cost", "47") }
    if meanwhile is :saving_something_else {
      tab.set_network(:late_request(2s))
      tab.click("Join the waiting list")
    }

    if press is not :enter_cost { begin_calling_off(tab) }
    button = if press is :enter_cost { "Enter the cost" } else { "Call it off" }
    if meanwhile is :in_another_tab { tab.hide() }
    if meanwhile is :already_pressed {
      tab.set_network(:late_request(2s))
      tab.click(button)
    }

    was_passed_on = happen(b, events)
    tab.set_network(:ok)
    if meanwhile is :in_another_tab { tab.show() }
    wait(5s)
    if meanwhile is not :already_pressed { tab.click(button) }
    if was_passed_on {
      meal = detail(b.di, b.id)
      expect meal.stage is :cooking
      expect tab.has_text(css(".form-error"), "{meal.bids[0].cook} is now the cook.")
      tab.click(button)
    }

    expect detail(b.di, b.id).stage
      == if press is :enter_cost { :voting(47) } else { :called_off("Ann is sick") }
  })
}

test "a cost that was typed for one cook doesn't come back, ready to send, for the next" {
  play(() => {
    b = ann_is_cooking()
    first = b.sam.open_tab("/meals/{b.id}")
    first.type("Real cost", "47")
    detour = Detour.all[each(0..Detour.all.size)]
    tab = detour.make(b.sam, first, () => pass_on(signed_in("admin"), b.id))
    tab.click("Enter the cost")
    expect detail(b.di, b.id).stage is :cooking
  })
}
