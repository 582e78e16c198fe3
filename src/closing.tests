import tasks
import test_tabs { css }
import server/scenarios { becomes_true }
import ./account { rename_call }
import ./kitchen { bid, bid_call, bids_on, detail, lowest_seen, lunch, open_kitchen, promote }
import ./main { play }
import ./striking

with scenarios

test "a chef closes the bidding, and the lowest bidder cooks" with test_tabs {
  play(() => {
    k = open_kitchen()
    bid(k.ann, k.id, 55, "Dal")
    bid(k.bo, k.id, 48, "Tacos")
    (office, line) = (k.head_chef.open_tab("/meals/{k.id}"), k.ann.open_tab("/meals/{k.id}"))
    expect line.is_visible("Place bid") and not line.is_visible("Close the bidding")
    office.click("Close the bidding")
    expect office.is_visible("Bo will cook “Tacos” for at most $48.00.")
    office.click("Close it")
    expect becomes_true(5s, () => not line.is_visible("Place bid"))
    expect line.texts(css(".slate p")) == ["Winning bid", "$48.00", "Tacos", "by Bo · $6.00 a head"]
    expect bid(k.ann, k.id, 40) fails e and e.message == "The bidding has closed."
  })
}

test "a bid that comes in while the chef is being asked stops the closing" with test_tabs {
  play(() => {
    k = open_kitchen()
    bid(k.ann, k.id, 55)
    office = k.head_chef.open_tab("/meals/{k.id}")
    office.click("Close the bidding")
    bid(k.bo, k.id, 48)
    expect becomes_true(5s, () => office.has_text(css(".slate"), "$48.00"))
    office.click("Close it")
    expect office.has_text(css("body"), "The lowest bid has just changed.")
    expect detail(k.di, k.id).stage is :bidding
  })
}

test "a cook can't hold off the closing, or a strike, by changing their name" {
  play(() => {
    k = open_kitchen()
    bid(k.ann, k.id, 55)
    lowest = lowest_seen(k.head_chef, k.id)
    _ = k.ann.send(rename_call("Ann", "Annie"))
    if each(false, true) {
      k.head_chef.send(Server.closing.close_bidding(k.id, lowest))
      expect detail(k.di, k.id).stage is :cooking and bids_on(k.di, k.id) == ["Annie 55.00"]
    } else {
      k.head_chef.send(Server.striking.strike(k.id, lowest))
      expect bids_on(k.di, k.id).is_empty()
    }
  })
}

test "of a bid and a closing that are sent at once, exactly one is saved" {
  play(() => {
    k = open_kitchen()
    bid(k.ann, k.id, 55)
    sent = [
      k.head_chef.new_call(Server.closing.close_bidding(k.id, lowest_seen(k.head_chef, k.id))),
      k.bo.new_call(bid_call(k.id, lunch(), 48)),
    ]

    simulate(only: [], () => {
      replies = tasks.map_index(2, i => sent[i].send())
      expect replies.count(reply => reply.status() == 200) == 1
      after = detail(k.di, k.id)
      expect after.bids[0].cook == if after.stage is :bidding { "Bo" } else { "Ann" }
    })
  })
}

test "the bidding can't close with no bids" {
  play(() => {
    k = open_kitchen()
    bid(k.ann, k.id, 55)
    lowest = lowest_seen(k.head_chef, k.id)
    k.head_chef.send(Server.striking.strike(k.id, lowest))
    expect k.head_chef.send(Server.closing.close_bidding(k.id, lowest)) fails e
      and e.message == "Nobody has bid yet."
  })
}

test "a cook can't close the bidding or strike a bid, even after a promotion" {
  play(() => {
    k = open_kitchen()
    bid(k.ann, k.id, 55)
    lowest = lowest_seen(k.ann, k.id)
    call = each(Server.closing.close_bidding(k.id, lowest), Server.striking.strike(k.id, lowest))
    expect k.ann.send(call) fails e and e.message == "Only a chef can do that."
    promote(k.head_chef, k.ann)
    expect k.ann.send(call) fails e and e.message.contains("another chef has to run it")
  })
}
