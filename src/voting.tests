import test_tabs { css }
import server/scenarios { anonymous }
import server/two_worlds
import ./account { joined }
import ./kitchen { bid, close_bidding, detail, open_kitchen, serve }
import ./main { play }

with scenarios

test "a diner votes, changes their mind, and still has one vote" with test_tabs {
  play(() => {
    k = open_kitchen()
    serve(k.chef, k.ann, k.id, 50, 45)
    tab = k.di.open_tab("/meals/{k.id}")
    expect tab.texts(css(".turnout")) == ["0 votes in"]
    k.bo.send(Server.voting.vote(k.id, true))
    tab.click("Yes, it was")
    expect tab.texts(css(".ballot [aria-pressed=true]")) == ["Yes, it was"]
    tab.click("Not really")
    expect tab.texts(css(".ballot [aria-pressed=true]")) == ["Not really"]
    expect tab.texts(css(".turnout")) == ["2 votes in, from Bo and Di"]
  })
}

test "the cook can't vote, and nor can a newcomer or a stranger" with test_tabs {
  play(() => {
    k = open_kitchen()
    serve(k.chef, k.ann, k.id, 50, 45)
    approving = Server.voting.vote(k.id, true)
    expect not k.ann.open_tab("/meals/{k.id}").is_visible("Yes, it was")
    expect k.ann.send(approving) fails e and e.message == "You can't vote on your own meal."
    expect joined("mal").send(approving) fails e and e.message == "A chef has to let you in first."
    expect anonymous().send(approving) fails e and e.kind is :signed_out
    expect detail(k.di, k.id).voters.is_empty()
  })
}

test "nobody votes before the cost is in" {
  play(() => {
    k = open_kitchen()
    approving = Server.voting.vote(k.id, true)
    bid(k.ann, k.id, 50)
    expect k.di.send(approving) fails e and e.message == "The bidding is still open."
    close_bidding(k.chef, k.id)
    expect k.di.send(approving) fails e and e.message == "The cost hasn't been entered yet."
  })
}

test "while the vote is open, nobody else can tell how Di voted, not even the head chef" {
  set_time_limit(5m)
  two_worlds.run(play, worlds => {
    k = open_kitchen()
    serve(k.chef, k.ann, k.id, 50, 45)
    _ = worlds.secretly_either(
      owner: k.di,
      outsiders: [k.chef, k.ann, k.bo],
      () => k.di.post_call(Server.voting.vote(k.id, true)),
      () => k.di.post_call(Server.voting.vote(k.id, false)),
    )
  })
}
