import calls { Edit }
import tasks
import test_tabs { css }
import server/scenarios { Reply, TestClient, anonymous, becomes_true, wait }
import server/two_worlds
import ./account { joined, rename_call }
import ./board
import ./kitchen {
  ann_is_cooking, bid, close_bidding, close_vote, detail, enter_cost, lunch, open_kitchen, points,
  promote, serve, sit,
}
import ./main { play }
import ./meal { Tally }
import ./posting
import ./costing

with scenarios

test "a diner votes, changes their mind, and still has one vote" with test_tabs {
  play(() => {
    k = open_kitchen()
    serve(k, k.ann, k.id, 50, 45)
    tab = k.di.open_tab("/meals/{k.id}")
    expect tab.texts(css(".turnout")) == ["0 votes in"]
    expect tab.has_text(
      css("main"),
      "With only a few votes, or all alike, those can give yours away.",
    )
    k.bo.send(Server.voting.vote(k.id, true))
    tab.click("Yes, it was")
    expect tab.texts(css(".ballot [aria-pressed=true]")) == ["Yes, it was"]
    tab.click("Not really")
    expect tab.texts(css(".ballot [aria-pressed=true]")) == ["Not really"]
    expect tab.texts(css(".turnout")) == ["2 votes in, from Bo and Di"]
  })
}

test "the cook can't vote, and nor can a newcomer or a stranger" with test_tabs {
  play(() => {
    k = open_kitchen()
    serve(k, k.ann, k.id, 50, 45)
    approving = Server.voting.vote(k.id, true)
    expect not k.ann.open_tab("/meals/{k.id}").is_visible("Yes, it was")
    expect k.ann.send(approving) fails e and e.message == "You can't vote on your own meal."
    expect joined("mal").send(approving) fails e and e.message == "A chef has to let you in first."
    expect anonymous().send(approving) fails e and e.kind is :signed_out
    expect detail(k.di, k.id).voters.is_empty()
  })
}

test "nobody votes before the cost is in" {
  play(() => {
    k = open_kitchen()
    approving = Server.voting.vote(k.id, true)
    bid(k.ann, k.id, 50)
    expect k.di.send(approving) fails e and e.message == "The bidding is still open."
    expect k.ann.send(approving) fails e and e.message == "You can't vote on your own meal."
    close_bidding(k.head_chef, k.id)
    expect k.di.send(approving) fails e and e.message == "The cost hasn't been entered yet."
  })
}

test "while the vote is open, nobody else can tell how Di voted, not even the head chef" {
  set_time_limit(5m)
  two_worlds.run(
    play,
    worlds => {
      k = open_kitchen()
      serve(k, k.ann, k.id, 50, 45)
      _ = worlds.secretly_either(
        owner: k.di,
        outsiders: [k.head_chef, k.ann, k.bo],
        () => k.di.post_call(Server.voting.vote(k.id, true)),
        () => k.di.post_call(Server.voting.vote(k.id, false)),
      )

      // The test can't make this call up. The chef's is accepted, and the others are refused.
      for outsider in [copy k.ann, copy k.bo, copy k.head_chef] {
        _ = outsider.post_call(Server.costing.correct(k.id, Edit.of(45, 46)))
      }

      save_names([k.ann, k.bo, k.head_chef])
      expect detail(k.bo, k.id).stage == :voting(46)
    },
    except: ["POST /_calls/voting/close"],
  )  // Closing the vote is meant to tell the totals.
}

test "after the verdict, nobody else can tell which of two people voted no" {
  set_time_limit(5m)
  two_worlds.run(play, worlds => {
    k = open_kitchen()
    serve(k, k.ann, k.id, 50, 45)
    _ = worlds.secretly_either(
      owner: k.di,
      outsiders: [k.head_chef, k.ann],
      () => split_vote(k.di, k.bo, k.id),
      () => split_vote(k.bo, k.di, k.id),
    )
    close_vote(k.head_chef, k.id)
    save_names([k.ann, k.head_chef])
  })
}

// The two tests above can't make this call up, and would otherwise leave its route out.
fn save_names(outsiders: [TestClient]) {
  for outsider in outsiders {
    name = outsider.send(Server.account.me()).name
    _ = outsider.send(rename_call(name, name))
  }
}

fn split_vote(fan: TestClient, critic: TestClient, id: Str) -> Reply {
  fan.send(Server.voting.vote(id, true))
  critic.post_call(Server.voting.vote(id, false))
}

fn tally_of(viewer: TestClient, id: Str) -> Tally {
  :settled(verdict) = detail(viewer, id).stage else panic("it has no verdict")
  verdict.tally
}

test "the verdict counts this meal's last ballots, and later ones are refused" {
  play(() => {
    k = open_kitchen()
    other_id = k.head_chef.send(Server.posting.post(lunch()))
    for id in [k.id, other_id] { serve(k, k.ann, id, 50, 45) }
    k.bo.send(Server.voting.vote(other_id, false))
    for voter in [copy k.bo, copy k.cy, copy k.di] { voter.send(Server.voting.vote(k.id, true)) }
    k.cy.send(Server.voting.vote(k.id, false))
    close_vote(k.head_chef, k.id)
    expect k.head_chef.send(Server.voting.vote(k.id, true)) fails e
      and e.message == "The vote has closed."
    expect k.head_chef.send(Server.costing.correct(k.id, Edit.of(45, 55))) fails e
      and e.message == "The vote has closed."
    expect tally_of(k.di, k.id) == Tally { yes: 2, no: 1 }
  })
}

test "of the votes that race the closing, just those that were accepted are counted" {
  play(() => {
    k = open_kitchen()
    serve(k, k.ann, k.id, 50, 45)
    var sent =
      [copy k.bo, copy k.cy, copy k.di].map(voter => voter.new_call(Server.voting.vote(k.id, true)))
    sent.insert(1, k.head_chef.new_call(Server.voting.close(k.id, Seen.of(45))))
    simulate(only: [], () => {
      replies = tasks.map_index(sent.size, i => sent[i].send())
      accepted = replies.count(reply => reply.status() == 200) - 1
      expect tally_of(k.di, k.id) == Tally { yes: accepted, no: 0 }
    })
  })
}

test "the vote isn't closed by the cook, or on a cost that has since been corrected" {
  play(() => {
    k = open_kitchen()
    serve(k, k.ann, k.id, 50, 45)
    closing = Server.voting.close(k.id, Seen.of(45))
    if each(false, true) { promote(k.head_chef, k.ann) }
    expect k.ann.send(closing) fails e and e.kind is :forbidden
    _ = k.head_chef.send(Server.costing.correct(k.id, Edit.of(45, 55)))
    expect k.head_chef.send(closing) fails e and e.message.starts_with("Another chef has corrected")
  })
}

test "a cost that's corrected while a chef is being asked stops the verdict" with test_tabs {
  play(() => {
    k = ann_is_cooking()
    enter_cost(k.sam, k.id, 40)
    k.di.send(Server.voting.vote(k.id, true))
    tab = k.sam.open_tab("/meals/{k.id}")
    tab.click("Close the vote")
    expect tab.has_text(css("dialog"), "a cost of $40.00.")
    _ = k.head_chef.send(Server.costing.correct(k.id, Edit.of(40, 46)))
    expect becomes_true(5s, () => tab.has_text(css(".terms"), "$46.00"))
    tab.click("Give the verdict")
    expect tab.has_text(css("body"), "wasn't saved") and detail(k.di, k.id).stage == :voting(46)

    tab.click("Close the vote")
    expect tab.has_text(css("dialog"), "a cost of $46.00.")
    tab.click("Give the verdict")
    expect tab.texts(css(".stamp")) == ["Failed"]
    expect points(k.di) == ["Bo 1.00", "Cy 1.00", "Ann 0.00"]
  })
}

test "a change of mind stands, even if the first vote's request comes again later" with test_tabs {
  play(() => {
    k = open_kitchen()
    serve(k, k.ann, k.id, 50, 45)
    tab = k.di.open_tab("/meals/{k.id}")
    tab.set_network(each(:lost_reply(1), :late_request(5s), :repeat(5s)))
    tab.click("Yes, it was")
    tab.set_network(:ok)
    tab.click("Not really")
    wait(1m)
    close_vote(k.head_chef, k.id)
    expect tally_of(k.di, k.id) == Tally { yes: 0, no: 1 }
  })
}

// ## The table

test "rivals who weren't seated can't vote a meal down" with test_tabs {
  play(() => {
    k = open_kitchen(seats: 2)
    sit([k.di, k.ed, k.bo, k.cy], k.id)
    bid(k.bo, k.id, 55)
    bid(k.cy, k.id, 50)
    bid(k.ann, k.id, 45)
    close_bidding(k.sam, k.id)
    enter_cost(k.sam, k.id, 40)
    for person in [copy k.ann, copy k.bo, copy k.cy, copy k.sam] {
      expect person.send(Server.voting.vote(k.id, false)) fails e and e.kind is :forbidden
      expect person.send(Server.board.get()).in_play[0].cue is not :vote
    }

    expect k.ann.open_tab("/meals/{k.id}").has_text(css("main"), "You can't vote on your own meal.")
    tab = k.bo.open_tab("/meals/{k.id}")
    expect tab.has_text(
      css("main"),
      "You can't vote, since you weren't seated when the cost was entered.",
    )
    expect tab.is_visible("Di and Ed have yet to vote.") and not tab.is_visible("Not really")
    k.di.send(Server.voting.vote(k.id, true))
    expect becomes_true(5s, () => tab.is_visible("Ed has yet to vote."))
    k.ed.send(Server.voting.vote(k.id, true))
    expect becomes_true(5s, () => tab.count(css(".yet-to-vote")) == 0)
    close_vote(k.sam, k.id)
    expect points(k.di) == ["Ann 20.00", "Bo 0.00", "Cy 0.00"]
  })
}

test "a rival who was seated votes, and so does whoever got the cook's seat" {
  play(() => {
    k = open_kitchen(seats: 2)
    sit([k.ann, k.bo, k.di], k.id)
    bid(k.bo, k.id, 50)
    serve(k, k.ann, k.id, 45, 40)
    _ = split_vote(k.di, k.bo, k.id)
    close_vote(k.sam, k.id)
    expect tally_of(k.di, k.id) == Tally { yes: 1, no: 1 }
    expect points(k.di) == ["Bo 1.00", "Ann 0.00"]
  })
}

test "a chef is told who has yet to vote, and they count for neither side" with test_tabs {
  play(() => {
    k = open_kitchen(seats: 2)
    sit([k.di, k.flo], k.id)
    serve(k, k.ann, k.id, 45, 40)
    _ = k.sam.send(Server.costing.correct(k.id, Edit.of(40, 42)))
    k.di.send(Server.voting.vote(k.id, true))
    tab = k.sam.open_tab("/meals/{k.id}")
    tab.click("Close the vote")
    expect tab.has_text(css("dialog"), "Flo has yet to vote. It will be judged on 1 vote")
    tab.click("Give the verdict")
    expect points(k.di) == ["Ann 18.00"]
    expect tab.is_visible("Success") and tab.texts(css(".seated .name")) == ["Di", "Flo"]
  })
}
