import tasks
import test_tabs { BrowserTab, css }
import time
import server/scenarios { becomes_true, move_clock, wait }
import ../share/money { Money }
import ./account { signed_in }
import ./kitchen {
  bid, bid_call, bids_on, call_off, close_bidding, close_vote, detail, enter_cost, full_table,
  lunch, lunch_for_two, open_kitchen, sit,
}
import ./main { play }
import ./people { invited }
import ./posting
import ./standings
import ./voting

with scenarios

test "the first bid may be the whole budget, and each later one has to be lower" {
  play(() => {
    k = open_kitchen()
    expect bid(k.ann, k.id, 60.01) fails e and e.message == "That's over the top budget of $60.00."
    bid(k.ann, k.id, 60)
    expect bid(k.bo, k.id, 60) fails e
      and e.message == "The best bid is now $60.00. Yours has to be lower."
    bid(k.bo, k.id, 59.99)
    bid(k.bo, k.id, 50)
    expect bid(k.ann, k.id, 55) fails e and e.message.contains("now $50.00")
    expect bids_on(k.di, k.id) == ["Bo 50.00", "Bo 59.99", "Ann 60.00"]
  })
}

test "a bid of nothing, or less, or part of a cent is refused" {
  play(() => {
    k = open_kitchen()
    call = bid_call(k.id, lunch(), 12.34)
    expect call.body.contains("12.34")
    for amount in ["0", "-5", "12.345"] {
      expect k.ann.post(call.path, call.body.replace("12.34", amount)).status() == 400
    }

    expect bids_on(k.ann, k.id).is_empty()
  })
}

test "only cooks can bid" {
  play(() => {
    k = open_kitchen()
    for other in [copy k.di, copy k.head_chef] {
      expect not detail(other, k.id).allowed.has(:bid)
      expect bid(other, k.id, 40) fails e and e.message == "Only cooks can bid."
    }
  })
}

test "the bidding goes on past midnight, and the meal counts toward its own month" with test_tabs {
  play(() => {
    move_clock(24h * 336 + 14h + 50m)  // It's now 23:50 on January 31.
    (chef, (di, _)) = (signed_in("admin"), invited("Di"))
    (ann, bo, cy) = (invited("Ann", :cook).0, invited("Bo", :cook).0, invited("Cy", :cook).0)
    supper = Terms { ..lunch(), title: "Supper", day: time.Date { year: 2028, month: 1, day: 31 } }
    id = chef.send(Server.posting.post(supper))
    bid(bo, id, 60)
    tab = cy.open_tab("/")
    expect not tab.has_text(css("main"), "day has passed")

    wait(15m)
    tab.reload()
    expect tab.has_text(css(".ticket"), "Its day has passed")
    expect tab.texts(css(".cue")) == ["Place a bid"]
    tab.click("Supper")
    expect tab.has_text(css("main"), "This meal's day has passed")
    bid_by_form(tab, "Dal", "45")
    expect bids_on(di, id) == ["Cy 45.00", "Bo 60.00"]
    expect bid(ann, id, 45) fails e and e.message.contains("Yours has to be lower.")

    close_bidding(chef, id)
    expect bid(ann, id, 44) fails e and e.message == "The bidding has closed."
    sit([di], id)
    enter_cost(chef, id, 40)
    di.send(Server.voting.vote(id, true))
    close_vote(chef, id)
    january = di.send(Server.standings.get(:last_month))
    expect january.cooks.map(it => "{it.cook} {it.score.points}") == ["Cy 20.00", "Bo 0.00"]
    expect di.send(Server.standings.get(:this_month)).cooks.is_empty()
  })
}

test "a meal that's days old takes its first bid, and none once it's called off" {
  play(() => {
    k = open_kitchen()
    wait(72h)
    bid(k.ann, k.id, 60)
    call_off(k.head_chef, k.id, "Nobody came")
    expect bid(k.bo, k.id, 50) fails e and e.message == "This meal has been called off."
  })
}

test "one cook can't swell a meal a cent at a time, or use up anyone else's bids" {
  set_time_limit(2m)
  play(() => {
    k = open_kitchen()
    for i in 0..200 { k.ann.send(bid_call(k.id, lunch(), Money.units(6000 - i))) }
    expect bid(k.ann, k.id, 50) fails e and e.message == "You've used all your bids on this meal."
    bid(k.bo, k.id, 50)
    close_bidding(k.head_chef, k.id)
  })
}

test "two cooks can take a meal all the way down by the page's smallest step" {
  set_time_limit(2m)
  play(() => {
    k = open_kitchen()
    cooks = [copy k.ann, copy k.bo]
    for i in 0..240 {
      cooks[i % 2].send(bid_call(k.id, lunch(), Money.units(6000 - 25 * i)))
    }

    expect bids_on(k.di, k.id)[0] == "Bo 0.25"
  })
}

test "three cooks send the same bid at once, and exactly one gets it" {
  play(() => {
    k = open_kitchen()
    cooks = [copy k.ann, copy k.bo, copy k.cy]
    simulate(only: [], () => {
      replies = tasks.map_index(3, i => cooks[i].post_call(bid_call(k.id, lunch(), 45)))
      expect replies.count(reply => reply.status() == 200) == 1
      expect bids_on(k.di, k.id).size == 1
    })
  })
}

test "a bid is saved once, even if the server crashes or its disk fails" {
  play(() => {
    k = open_kitchen()
    same_call = k.ann.with_header("idempotency-key", "first-bid")
    _ = simulate(() => same_call.post_call(bid_call(k.id, lunch(), 45)))
    same_call.send(bid_call(k.id, lunch(), 45))
    expect bids_on(k.di, k.id) == ["Ann 45.00"]
  })
}

// ## Through the page

fn bid_by_form(tab: BrowserTab, dish: Str, amount: Str) {
  tab.type("What you'd cook", dish)
  tab.type("Your price for the table", amount)
  tab.click("Place bid")
}

test "a cook bids, sees that they've been outbid, and undercuts again" with test_tabs {
  play(() => {
    k = open_kitchen()
    tab = k.ann.open_tab("/meals/{k.id}")
    expect tab.texts(css(".terms dd")) == ["8", "$60.00"]
    expect tab.texts(css(".slate p"))
      == ["No bids yet", "$60.00", "is the most that anyone can bid"]
    bid_by_form(tab, "Dal", "54")
    expect tab.is_visible("You're the lowest bidder. If it stays that way, you cook.")

    bid(k.bo, k.id, 46, "Tacos")
    expect becomes_true(5s, () => tab.is_visible("Bo has outbid you."))
    tab.click("Undercut by $1.00")
    expect tab.value("What you'd cook") == "Dal" and tab.texts(css("output")) == ["$5.63 a head"]
    tab.click("Place bid")
    expect tab.texts(css(".slate p")) == ["Lowest bid", "$45.00", "Dal", "by Ann · $5.63 a head"]
    expect tab.texts(css(".ladder .amount")) == ["$45.00", "$46.00", "$54.00"]
    expect tab.texts(css(".ladder .offer")) == ["Dal", "Tacos", "Dal"]
    expect tab.attribute(css(".best .bar"), "style") is some(style) and style.contains("75%")
    expect not k.di.open_tab("/meals/{k.id}").is_visible("Place bid")
  })
}

test "a cook is only told how many bids they have left once there are ten" with test_tabs {
  set_time_limit(2m)
  play(() => {
    k = full_table()
    for i in 0..189 {
      k.bo.send(bid_call(k.id, lunch_for_two(), Money.units(6000 - i)))
    }

    tab = k.bo.open_tab("/meals/{k.id}")
    expect tab.is_visible("Place bid") and not tab.has_text(css("main"), "left on this meal")
    bid_by_form(tab, "Dal", "50")
    expect tab.is_visible("You have 10 bids left on this meal.")
  })
}

test "a cook is warned before their last bid, and told after it" with test_tabs {
  set_time_limit(2m)
  play(() => {
    k = open_kitchen()
    for i in 0..199 { k.ann.send(bid_call(k.id, lunch(), Money.units(6000 - i))) }
    tab = k.ann.open_tab("/meals/{k.id}")
    expect tab.is_visible("You have 1 bid left on this meal.")
    bid_by_form(tab, "Dal", "50")
    expect tab.has_text(css(".next"), "You've used all your bids on this meal.")
    expect bids_on(k.di, k.id)[0] == "Ann 50.00" and not tab.is_visible("Place bid")
  })
}

test "a bid that's overtaken on its way is refused, and what was typed stays" with test_tabs {
  play(() => {
    k = open_kitchen()
    tab = k.ann.open_tab("/meals/{k.id}")
    tab.set_network(:late_request(2s))
    bid_by_form(tab, "Dal", "50")
    bid(k.bo, k.id, 48)
    expect becomes_true(
      9s,
      () => tab.is_visible("The best bid is now $48.00. Yours has to be lower."),
    )
    expect tab.value("What you'd cook") == "Dal" and bids_on(k.di, k.id) == ["Bo 48.00"]
  })
}

test "a bid is placed once, whatever the network does" with test_tabs {
  play(() => {
    k = open_kitchen()
    tab = k.ann.open_tab("/meals/{k.id}")
    tab.set_network(each(:lost_request(1), :lost_reply(1), :repeat(5s)))
    bid_by_form(tab, "Dal", "50")
    wait(45s)
    expect bids_on(k.di, k.id) == ["Ann 50.00"] and tab.value("Your price for the table") == ""
  })
}

test "a bid that looks mistyped is only placed once the cook confirms it" with test_tabs {
  play(() => {
    k = open_kitchen()
    tab = k.ann.open_tab("/meals/{k.id}")
    bid_by_form(tab, "Dal", "4.50")
    tab.click("Cancel")
    expect bids_on(k.di, k.id).is_empty() and tab.value("Your price for the table") == "4.50"
    tab.click("Place bid")
    tab.click("Bid $4.50")
    expect bids_on(k.di, k.id) == ["Ann 4.50"]
  })
}

test "only a bid under a third of the price to beat is questioned, and no undercut reaches $0"
    with test_tabs {
  play(() => {
    k = full_table()
    tab = k.bo.open_tab("/meals/{k.id}")
    bid_by_form(tab, "Dal", "20")
    expect tab.count(css("dialog")) == 0 and bids_on(k.di, k.id) == ["Bo 20.00"]
    bid_by_form(tab, "Dal", "6.66")
    expect tab.is_visible("Bid just $6.66?")
    tab.click("Cancel")
    bid_by_form(tab, "Dal", "6.67")
    expect tab.count(css("dialog")) == 0 and bids_on(k.di, k.id) == ["Bo 6.67", "Bo 20.00"]

    undercuts = css("[aria-label^=Undercut]")
    expect tab.texts(undercuts) == ["$0.25", "$1.00", "$5.00"]
    bid(k.ann, k.id, 5)
    expect becomes_true(5s, () => tab.texts(undercuts) == ["$0.25", "$1.00"])
    bid(k.ann, k.id, 0.25)
    expect becomes_true(5s, () => tab.count(undercuts) == 0) and tab.is_visible("Place bid")
  })
}

test "a bid that arrives after the closing is refused, and the cook is told" with test_tabs {
  play(() => {
    k = open_kitchen()
    bid(k.bo, k.id, 55)
    tab = k.ann.open_tab("/meals/{k.id}")
    tab.set_network(:late_request(2s))
    bid_by_form(tab, "Dal", "50")
    close_bidding(k.head_chef, k.id)
    expect becomes_true(9s, () => tab.has_text(css("body"), "The bidding has closed."))
    expect bids_on(k.di, k.id) == ["Bo 55.00"]
  })
}
