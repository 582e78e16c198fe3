import test_tabs { css }
import server/scenarios { wait }
import ./kitchen { bid, call_off, close_bidding, detail, lunch, open_kitchen, promote }
import ./main { play }
import ./posting

with scenarios

test "a chef enters the cost, and corrects it" with test_tabs {
  play(() => {
    k = open_kitchen()
    bid(k.ann, k.id, 50)
    close_bidding(k.chef, k.id)
    tab = k.chef.open_tab("/meals/{k.id}")
    tab.type("Real cost", "-1")
    tab.click("Enter the cost")
    expect tab.is_visible("Enter a cost from $0 to $100,000.")
    tab.type("Real cost", "54.25")
    tab.click("Enter the cost")
    expect tab.texts(css(".terms dd")) == ["8", "$60.00", "$54.25"]
    expect tab.texts(css(".steps [aria-current]")) == ["Voting"]

    tab.click("Correct the cost")
    tab.type("Real cost", "45.25")
    tab.click("Save")
    expect tab.texts(css(".terms dd")) == ["8", "$60.00", "$45.25"]
  })
}

test "the cook can't enter or correct the cost, even after a promotion" with test_tabs {
  play(() => {
    k = open_kitchen()
    bid(k.ann, k.id, 50)
    close_bidding(k.chef, k.id)
    if each(false, true) { promote(k.chef, k.ann) }
    expect not k.ann.open_tab("/meals/{k.id}").is_visible("Enter the cost")
    expect k.ann.send(Server.costing.enter(k.id, 1)) fails e and e.kind is :forbidden
    k.chef.send(Server.costing.enter(k.id, 55))
    expect k.ann.send(Server.costing.correct(k.id, Edit.of(55, 1))) fails e and e.kind is :forbidden
  })
}

test "one chef's cost doesn't overwrite another's unseen" {
  play(() => {
    k = open_kitchen()
    bid(k.ann, k.id, 50)
    close_bidding(k.chef, k.id)
    promote(k.chef, k.di)
    k.di.send(Server.costing.enter(k.id, 45))
    expect k.chef.send(Server.costing.enter(k.id, 55)) fails e
      and e.message == "The cost has already been entered."
    _ = k.di.send(Server.costing.correct(k.id, Edit.of(45, 46)))
    expect k.chef.send(Server.costing.correct(k.id, Edit.of(45, 55))) fails e
      and e.code == "changed_elsewhere"
    expect detail(k.ann, k.id).stage == :voting(46)
  })
}

test "the cost waits for the bidding to close, and for the meal's day" {
  play(() => {
    k = open_kitchen()
    id = k.chef.send(Server.posting.post(lunch(2)))
    bid(k.ann, id, 50)
    entering = Server.costing.enter(id, 45)
    expect k.chef.send(entering) fails e and e.message == "The bidding is still open."
    close_bidding(k.chef, id)
    expect k.chef.send(entering) fails e and e.message == "This meal's day hasn't come yet."
    wait(each(24h, 72h))
    k.chef.send(entering)
    expect call_off(k.chef, id, "Oops") fails e
      and e.message == "This meal has been served, so it goes to a verdict."
  })
}
