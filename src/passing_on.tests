import tasks
import test_tabs { css }
import server/scenarios { TestClient, becomes_true, kill, start, wait }
import ../share/money { Money }
import ./account { rename_call }
import ./cooks
import ./kitchen {
  Kitchen, ann_is_cooking, bid, bids_on, call_off, close_bidding, close_vote, cost_call, detail,
  enter_cost, lowest_seen, lunch, lunch_for_two, open_kitchen, own_id, pass_on, points, promote,
  sit, strike_bid, table_at,
}
import ./main { play }
import ./people
import ./posting
import ./seating
import ./voting

with scenarios

const just_passed_on = "This meal has just been passed on. Take a look, and try again."
const nobody_else = "Nobody else has a standing bid. Call the meal off instead."

fn finish_with_approval(k: Kitchen, cost: Money) {
  enter_cost(k.sam, k.id, cost)
  for voter in [copy k.di, copy k.ed] { voter.send(Server.voting.vote(k.id, true)) }
  close_vote(k.sam, k.id)
}

fn struck_on(viewer: TestClient, id: Str) -> List<Text> {
  detail(viewer, id).struck.map(shown => "{shown.cook} {shown.amount}")
}

test "the cost is judged against the new cook's bid, and the one who dropped out is no rival" {
  play(() => {
    k = ann_is_cooking(ann_bids_twice: true)
    pass_on(k.sam, k.id)
    finish_with_approval(k, 50.01)
    expect detail(k.di, k.id).outcome?.is_success == false
    expect points(k.di) == ["Cy 1.00", "Bo 0.00"]
    record = k.di.send(Server.cooks.record(own_id(k.ann)))
    expect record.entries.is_empty() and record.score.points == 0
  })
}

test "a meal is passed on until nobody else has a standing bid, and a restart keeps that" {
  play(() => {
    k = ann_is_cooking(ann_bids_twice: true)
    for _ in 0..2 { pass_on(k.sam, k.id) }
    expect pass_on(k.sam, k.id) fails e and e.message == nobody_else
    kill()
    start([])
    expect bids_on(k.di, k.id) == ["Cy 55.00"] and detail(k.di, k.id).bids[0].dish == "soup"
    expect struck_on(k.di, k.id) == ["Ann 52.00", "Ann 45.00", "Bo 50.00"]
    finish_with_approval(k, 55)
    expect points(k.di) == ["Cy 5.00"]
  })
}

test "neither the cook's own earlier bid nor a struck one can take the meal over" {
  play(() => {
    k = open_kitchen(seats: 2)
    bid(k.ann, k.id, 52)
    bid(k.bo, k.id, 5)
    strike_bid(k.sam, k.id)
    bid(k.ann, k.id, 45)
    close_bidding(k.sam, k.id)
    expect pass_on(k.sam, k.id) fails e and e.message == nobody_else
    expect bids_on(k.di, k.id) == ["Ann 45.00", "Ann 52.00"]
    expect struck_on(k.di, k.id) == ["Bo 5.00"]
  })
}

test "only a chef who has no bid passes a meal on, and the bidding doesn't reopen" {
  play(() => {
    k = ann_is_cooking(ann_bids_twice: true)
    for person in [copy k.di, copy k.ann, copy k.cy] {
      expect pass_on(person, k.id) fails e and e.message == "Only a chef can do that."
    }

    promote(k.head_chef, k.cy)
    expect pass_on(k.cy, k.id) fails e and e.message.contains("another chef has to run it")
    pass_on(k.sam, k.id)
    expect bid(k.ann, k.id, 40) fails e and e.message == "The bidding has closed."
    expect bids_on(k.di, k.id) == ["Bo 50.00", "Cy 55.00"]
  })
}

test "a meal is only passed on while it's being cooked" {
  play(() => {
    k = ann_is_cooking(ann_bids_twice: true)
    pass_on(k.sam, k.id)
    enter_cost(k.sam, k.id, 48)
    expect pass_on(k.sam, k.id) fails e and e.message == "The cost has already been entered."
    close_vote(k.sam, k.id)
    expect pass_on(k.sam, k.id) fails e and e.message == "The cost has already been entered."

    other_id = k.sam.send(Server.posting.post(lunch_for_two()))
    bid(k.bo, other_id, 50)
    bid(k.ann, other_id, 45)
    expect pass_on(k.sam, other_id) fails e and e.message == "The bidding is still open."
    if each(false, true) { close_bidding(k.sam, other_id) }
    call_off(k.sam, other_id, "No gas")
    expect pass_on(k.sam, other_id) fails e and e.message == "This meal has been called off."
  })
}

test "a meal is passed on before its day, to someone who is no longer a cook" {
  play(() => {
    k = open_kitchen(seats: 2)
    id = k.sam.send(Server.posting.post(lunch(9)))
    bid(k.bo, id, 50)
    bid(k.ann, id, 45)
    close_bidding(k.sam, id)
    k.head_chef.send(Server.people.set_role(own_id(k.bo), each(:diner, :head_chef)))
    pass_on(k.sam, id)
    expect bids_on(k.di, id) == ["Bo 50.00"] and detail(k.bo, id).allowed.is_empty()
  })
}

test "a cook can't hold off being replaced by changing their name" {
  play(() => {
    k = ann_is_cooking(ann_bids_twice: true)
    lowest = lowest_seen(k.sam, k.id)
    _ = k.ann.send(rename_call("Ann", "Annie"))
    k.sam.send(Server.passing_on.pass(k.id, lowest))
    expect struck_on(k.di, k.id) == ["Annie 52.00", "Annie 45.00"]
  })
}

// ## The table

test "the new cook gives up their place, and can't get it back or vote" {
  play(() => {
    k = ann_is_cooking(ann_bids_twice: true)
    k.flo.send(Server.seating.leave(k.id))
    sit([k.bo, k.flo, k.cy], k.id)
    is_seated = each(true, false)
    if is_seated { k.ed.send(Server.seating.leave(k.id)) }
    pass_on(k.sam, k.id)
    expect table_at(k.di, k.id) == if is_seated { "Di Flo | Cy" } else { "Di Ed | Flo Cy" }
    expect sit([k.bo], k.id) fails e and e.message.contains("takes no seat")
    expect k.sam.send(Server.seating.add(k.id, own_id(k.bo))) fails e
      and e.message.contains("takes no seat")
    enter_cost(k.sam, k.id, 48)
    expect k.bo.send(Server.voting.vote(k.id, true)) fails e
      and e.message == "You can't vote on your own meal."
  })
}

test "the one who dropped out may sit, vote or run the meal, like anyone who didn't bid" {
  play(() => {
    k = ann_is_cooking(ann_bids_twice: true)
    pass_on(k.sam, k.id)
    sit([k.ann], k.id)
    expect table_at(k.di, k.id) == "Di Ed | Flo Ann"
    for guest in [copy k.di, copy k.ed] { guest.send(Server.seating.leave(k.id)) }
    promote(k.head_chef, k.ann)
    enter_cost(k.ann, k.id, 48)
    k.ann.send(Server.voting.vote(k.id, true))
    expect detail(k.di, k.id).voters == ["Ann"]
  })
}

// ## The page

test "a chef is asked first, and then everyone's open screens show the new cook" with test_tabs {
  play(() => {
    k = ann_is_cooking(ann_bids_twice: true)
    (office, board, line) =
      (k.sam.open_tab("/meals/{k.id}"), k.bo.open_tab("/"), k.ann.open_tab("/meals/{k.id}"))
    office.click("Pass it on")
    expect office.is_visible(
      "Ann drops out, and their bids are struck. Bo will cook “tacos” for at most $50.00."
    )
    office.click("Cancel")
    expect bids_on(k.di, k.id) == ["Ann 45.00", "Bo 50.00", "Ann 52.00", "Cy 55.00"]
    expect board.texts(css(".cue")) == ["Take a look"]

    office.click("Pass it on")
    office.click("Yes, pass it on")
    expect office.texts(css(".struck del")) == ["Ann's bid of $52.00", "Ann's bid of $45.00"]
    expect becomes_true(5s, () => board.texts(css(".cue")) == ["You're cooking"])
    expect board.texts(css(".best p")) == ["$50.00", "tacos", "Bo · 2 bids in all"]
    expect becomes_true(5s, () => line.has_text(css(".next"), "Bo is cooking."))
    expect line.texts(css(".slate p"))
      == ["Winning bid", "$50.00", "tacos", "by Bo · $25.00 a head"]

    finish_with_approval(k, 48)
    expect points(k.di) == ["Bo 12.00", "Cy 0.00"]
    expect k.di.open_tab("/history").texts(css("tbody td")).join("|")
      == "tacos|Mar 1, 2027|Bo|$60.00|$50.00|$48.00|2 of 2|Success"
  })
}

test "the question skips the cook's other bids, and the last try says to call the meal off"
    with test_tabs {
  play(() => {
    k = open_kitchen(seats: 2)
    bid(k.cy, k.id, 55, "soup")
    bid(k.ann, k.id, 52)
    bid(k.ann, k.id, 45)
    close_bidding(k.sam, k.id)
    office = k.sam.open_tab("/meals/{k.id}")
    office.click("Pass it on")
    expect office.has_text(css("dialog"), "Cy will cook “soup” for at most $55.00.")
    office.click("Yes, pass it on")
    office.click("Pass it on")
    expect office.has_text(css("body"), nobody_else) and office.count(css("dialog")) == 0
    expect bids_on(k.di, k.id) == ["Cy 55.00"]
  })
}

test "a chef whose question was open when another passed the meal on has to press again"
    with test_tabs {
  play(() => {
    k = ann_is_cooking(ann_bids_twice: true)
    office = k.sam.open_tab("/meals/{k.id}")
    office.click("Pass it on")
    pass_on(k.head_chef, k.id)
    expect becomes_true(5s, () => office.has_text(css(".slate"), "tacos"))
    expect office.has_text(css("dialog"), "Ann drops out")
    office.click("Yes, pass it on")
    expect office.has_text(css("body"), just_passed_on)
    expect bids_on(k.di, k.id) == ["Bo 50.00", "Cy 55.00"]

    office.click("Pass it on")
    expect office.has_text(css("dialog"), "Bo drops out")
    office.click("Yes, pass it on")
    expect bids_on(k.di, k.id) == ["Cy 55.00"]
  })
}

test "an open question goes away with its button when another chef enters the cost" with test_tabs {
  play(() => {
    k = ann_is_cooking(ann_bids_twice: true)
    office = k.sam.open_tab("/meals/{k.id}")
    office.click("Pass it on")
    enter_cost(k.head_chef, k.id, 40)
    expect becomes_true(5s, () => office.has_text(css(".terms"), "Real cost"))
    expect office.count(css("dialog")) == 0
    expect not office.is_visible("Pass it on") and struck_on(k.di, k.id).is_empty()
  })
}

test "a lost reply doesn't pass the meal on twice" with test_tabs {
  play(() => {
    k = ann_is_cooking(ann_bids_twice: true)
    office = k.sam.open_tab("/meals/{k.id}")
    office.click("Pass it on")
    office.set_network(:lost_reply(1))
    office.click("Yes, pass it on")
    wait(1m)
    expect office.has_text(css(".slate"), "tacos")
      and not office.has_text(css("body"), just_passed_on)
    expect bids_on(k.di, k.id) == ["Bo 50.00", "Cy 55.00"]
  })
}

test "the button is only offered to a chef who has no bid, while the meal is being cooked"
    with test_tabs {
  play(() => {
    k = ann_is_cooking(ann_bids_twice: true)
    for person in [copy k.di, copy k.ann, copy k.cy] { expect not is_offered(person, k.id) }
    promote(k.head_chef, k.cy)
    expect not is_offered(k.cy, k.id) and is_offered(k.sam, k.id)

    other_id = k.sam.send(Server.posting.post(lunch_for_two()))
    bid(k.bo, other_id, 50)
    bid(k.ann, other_id, 45)
    expect not is_offered(k.sam, other_id)
    call_off(k.sam, other_id, "No gas")
    expect not is_offered(k.sam, other_id)
  })
}

fn is_offered(person: TestClient, id: Str) -> Bool {
  person.open_tab("/meals/{id}").is_visible("Pass it on")
}

// ## At the same moment

test "of two chefs who pass a meal on at once, one is told that it has just been passed on" {
  play(() => {
    k = ann_is_cooking(ann_bids_twice: true)

    // That comes first even when nobody else is left, so that the chef isn't told to call it off.
    is_last = each(false, true)
    if is_last { pass_on(k.sam, k.id) }
    call = Server.passing_on.pass(k.id, lowest_seen(k.sam, k.id))
    sent = [k.sam.new_call(call), k.head_chef.new_call(call)]
    simulate(only: [], () => {
      replies = tasks.map_index(2, i => sent[i].send())
      expect replies.count(reply => reply.status() == 200) == 1
      expect replies.count(reply => reply.contains(just_passed_on)) == 1
      expect bids_on(k.di, k.id).join(", ")
        == if is_last { "Cy 55.00" } else { "Bo 50.00, Cy 55.00" }
    })
  })
}

test "a meal that's passed on as its cost is entered, or as its next cook sits, never seats its cook" {
  play(() => {
    k = ann_is_cooking(ann_bids_twice: true)
    for guest in [copy k.ed, copy k.flo] { guest.send(Server.seating.leave(k.id)) }
    sent = [
      k.sam.new_call(Server.passing_on.pass(k.id, lowest_seen(k.sam, k.id))),
      k.bo.new_call(Server.seating.ask(k.id)),
      k.head_chef.new_call(cost_call(k.sam, k.id, 48)),
    ]

    simulate(only: [], () => {
      statuses = tasks.map_index(3, i => sent[i].send().status())
      expect statuses.all(status => status < 500) and table_at(k.di, k.id) == "Di |"
      expect (statuses[0] == 200) != (statuses[2] == 200)  // Ann's cost is never entered for Bo.
      after = detail(k.di, k.id)
      expect after.bids[0].cook == if statuses[0] == 200 { "Bo" } else { "Ann" }
      expect after.stage == if statuses[2] == 200 { :voting(48) } else { :cooking }
    })
  })
}
