import tasks
import test_tabs { css }
import server/scenarios { wait }
import ./account { rename_call }
import ./kitchen {
  bid, call_off, close_bidding, cost_call, detail, enter_cost, lunch, open_kitchen, own_id,
  press_after, promote, sit, table_at,
}
import ./main { play }
import ./posting
import ./seating

with scenarios

test "a chef enters the cost, and corrects it" with test_tabs {
  play(() => {
    k = open_kitchen()
    sit([k.bo], k.id)
    bid(k.ann, k.id, 50)
    close_bidding(k.head_chef, k.id)
    tab = k.head_chef.open_tab("/meals/{k.id}")
    tab.type("Real cost", "-1")
    tab.click("Enter the cost")
    expect tab.is_visible("Enter a cost from $0 to $100,000.")
    tab.type("Real cost", "54.25")
    tab.click("Enter the cost")
    expect tab.texts(css(".terms dd")) == ["8", "$60.00", "$54.25"]
    expect tab.texts(css(".steps [aria-current]")) == ["Voting"]

    tab.click("Correct the cost")
    tab.type("Real cost", "45.25")
    tab.click("Save")
    expect tab.texts(css(".terms dd")) == ["8", "$60.00", "$45.25"]
  })
}

test "the cook can't enter or correct the cost, even after a promotion" with test_tabs {
  play(() => {
    k = open_kitchen()
    sit([k.bo], k.id)
    bid(k.ann, k.id, 50)
    close_bidding(k.head_chef, k.id)
    if each(false, true) { promote(k.head_chef, k.ann) }
    expect not k.ann.open_tab("/meals/{k.id}").is_visible("Enter the cost")
    expect enter_cost(k.ann, k.id, 1) fails e and e.kind is :forbidden
    enter_cost(k.head_chef, k.id, 55)
    expect k.ann.send(Server.costing.correct(k.id, Edit.of(55, 1))) fails e and e.kind is :forbidden
  })
}

test "one chef's cost doesn't overwrite another's unseen" {
  play(() => {
    k = open_kitchen()
    sit([k.bo], k.id)
    bid(k.ann, k.id, 50)
    close_bidding(k.head_chef, k.id)
    promote(k.head_chef, k.di)
    enter_cost(k.di, k.id, 45)
    expect enter_cost(k.head_chef, k.id, 55) fails e
      and e.message == "The cost has already been entered."
    _ = k.di.send(Server.costing.correct(k.id, Edit.of(45, 46)))
    expect k.head_chef.send(Server.costing.correct(k.id, Edit.of(45, 55))) fails e
      and e.code == "changed_elsewhere"
    expect detail(k.ann, k.id).stage == :voting(46)
  })
}

test "the cost waits for the bidding to close, and for the meal's day" {
  play(() => {
    k = open_kitchen()
    id = k.head_chef.send(Server.posting.post(lunch(2)))
    sit([k.bo], id)
    bid(k.ann, id, 50)
    entering = cost_call(k.head_chef, id, 45)
    expect k.head_chef.send(entering) fails e and e.message == "The bidding is still open."
    close_bidding(k.head_chef, id)
    expect k.head_chef.send(entering) fails e and e.message == "This meal's day hasn't come yet."
    wait(each(24h, 72h))
    k.head_chef.send(entering)
    expect call_off(k.head_chef, id, "Oops") fails e
      and e.message == "This meal has been served, so it goes to a verdict."
  })
}

// ## The table

test "the cost is refused until someone is seated, and then closes the table for good"
    with test_tabs {
  play(() => {
    k = open_kitchen(seats: 2)
    bid(k.ann, k.id, 45)
    close_bidding(k.sam, k.id)
    tab = k.sam.open_tab("/meals/{k.id}")
    tab.type("Real cost", "40")
    tab.click("Enter the cost")
    expect tab.is_visible("Nobody is seated. Seat those who ate, and then enter the cost.")

    // The chef knows of their own changes, so those don't stop them.
    for name in ["Di", "Flo"] {
      tab.type("Add someone", name)
      tab.click("Add")
    }

    expect tab.texts(css(".voters")) == ["Seated, and so voting: Di and Flo"]
    tab.click("Enter the cost")
    expect detail(k.di, k.id).stage == :voting(40)

    if each(false, true) {
      _ = k.sam.send(Server.costing.correct(k.id, Edit.of(40, 42)))
    }

    for (person, call) in [
      (copy k.flo, Server.seating.leave(k.id)),
      (copy k.ed, Server.seating.ask(k.id)),
      (copy k.sam, Server.seating.add(k.id, own_id(k.ed))),
      (copy k.sam, Server.seating.remove(k.id, own_id(k.di))),
    ] {
      expect person.send(call) fails e
        and e.message == "The cost has been entered, so the table can't change."
    }

    expect table_at(k.ed, k.id) == "Di Flo |"
  })
}

test "a chef is told if who is seated has just changed, and has to press again" with test_tabs {
  play(() => {
    k = open_kitchen(seats: 2)
    bid(k.ann, k.id, 45)
    close_bidding(k.sam, k.id)
    for guest in [copy k.di, copy k.ed] { k.sam.send(Server.seating.add(k.id, own_id(guest))) }
    tab = k.sam.open_tab("/meals/{k.id}")
    expect tab.has_text(css(".voters"), "Di and Ed")
    tab.type("Real cost", "40")
    press_after(tab, "Enter the cost", () => {
      k.ed.send(Server.seating.leave(k.id))
      sit([k.flo], k.id)
    })

    expect detail(k.di, k.id).stage is :cooking
    expect tab.texts(css(".form-error"))
      == ["Who is seated has just changed. Take a look, and try again."]

    expect tab.has_text(css(".voters"), "Di and Flo") and tab.value("Real cost") == "40"
    tab.click("Enter the cost")
    expect detail(k.di, k.id).stage == :voting(40)
  })
}

test "a new name, a new order or a longer waiting list doesn't hold the cost off" with test_tabs {
  play(() => {
    k = open_kitchen(seats: 2)
    sit([k.di, k.ed], k.id)
    bid(k.ann, k.id, 45)
    close_bidding(k.sam, k.id)
    tab = k.sam.open_tab("/meals/{k.id}")
    tab.type("Real cost", "40")
    tab.set_network(:offline)
    _ = k.ed.send(rename_call("Ed", "Eddie"))
    k.di.send(Server.seating.leave(k.id))
    sit([k.di, k.flo], k.id)
    tab.set_network(:ok)
    if each(false, true) { wait(1m) }
    tab.click("Enter the cost")
    expect detail(k.di, k.id).stage == :voting(40) and table_at(k.di, k.id) == "Eddie Di | Flo"
  })
}

test "of a cost and a leaver that race, just one is accepted" {
  play(() => {
    k = open_kitchen(seats: 2)
    sit([k.di, k.ed, k.flo], k.id)
    bid(k.ann, k.id, 45)
    close_bidding(k.sam, k.id)
    sent = [k.sam.new_call(cost_call(k.sam, k.id, 40)), k.ed.new_call(Server.seating.leave(k.id))]
    simulate(only: [], () => {
      accepted = tasks.map_index(2, i => sent[i].send().status() == 200)
      expect accepted[0] != accepted[1]
      expect table_at(k.di, k.id) == if accepted[0] { "Di Ed | Flo" } else { "Di Flo |" }
    })
  })
}
