import tasks
import server/scenarios { wait }
import ./kitchen { bid, bid_call, bids_on, detail, lunch, open_kitchen }
import ./main { play }

with scenarios

test "the first bid may be the whole budget, and each later one has to be lower" {
  play(() => {
    k = open_kitchen()
    expect bid(k.ann, k.id, 60.01) fails e and e.message == "That's over the top budget of $60.00."
    bid(k.ann, k.id, 60)
    expect bid(k.bo, k.id, 60) fails e
      and e.message == "The best bid is now $60.00. Yours has to be lower."
    bid(k.bo, k.id, 59.99)
    bid(k.bo, k.id, 50)
    expect bid(k.ann, k.id, 55) fails e and e.message.contains("now $50.00")
    expect bids_on(k.di, k.id) == ["Bo 50.00", "Bo 59.99", "Ann 60.00"]
  })
}

test "a bid of nothing, or less, or part of a cent is refused" {
  play(() => {
    k = open_kitchen()
    call = bid_call(k.id, lunch(), 12.34)
    expect call.body.contains("12.34")
    for amount in ["0", "-5", "12.345"] {
      expect k.ann.post(call.path, call.body.replace("12.34", amount)).status() == 400
    }

    expect bids_on(k.ann, k.id).is_empty()
  })
}

test "only cooks can bid" {
  play(() => {
    k = open_kitchen()
    for other in [copy k.di, copy k.chef] {
      expect not detail(other, k.id).allowed.has(:bid)
      expect bid(other, k.id, 40) fails e and e.message == "Only cooks can bid."
    }
  })
}

test "a meal whose day has passed takes no more bids" {
  play(() => {
    k = open_kitchen()
    wait(14h)
    bid(k.ann, k.id, 50)
    wait(1h)
    expect bid(k.bo, k.id, 40) fails e and e.message.contains("day has passed")
  })
}

test "three cooks send the same bid at once, and exactly one gets it" {
  play(() => {
    k = open_kitchen()
    cooks = [copy k.ann, copy k.bo, copy k.cy]
    simulate(only: [], () => {
      replies = tasks.map_index(3, i => cooks[i].post_call(bid_call(k.id, lunch(), 45)))
      expect replies.count(reply => reply.status() == 200) == 1
      expect bids_on(k.di, k.id).size == 1
    })
  })
}

test "a bid is saved once, even if the server crashes or its disk fails" {
  play(() => {
    k = open_kitchen()
    same_call = k.ann.with_header("idempotency-key", "first-bid")
    _ = simulate(() => same_call.post_call(bid_call(k.id, lunch(), 45)))
    same_call.send(bid_call(k.id, lunch(), 45))
    expect bids_on(k.di, k.id) == ["Ann 45.00"]
  })
}
