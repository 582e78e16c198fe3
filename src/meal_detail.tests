import test_tabs { BrowserTab, css }
import server/scenarios { kill, start }
import ../share/money { Money }
import ./kitchen { Kitchen, bid, close_bidding, open_kitchen, serve }
import ./main { play }
import ./voting

with scenarios, test_tabs

// Bo bids twice and Cy once, and Ann wins at $45. Di approves, and so does Bo if `is_liked`.
fn contest(k: Kitchen, cost: Money, is_liked: Bool) -> BrowserTab {
  bid(k.bo, k.id, 58)
  bid(k.cy, k.id, 55)
  bid(k.bo, k.id, 50)
  serve(k, k.ann, k.id, 45, cost)
  k.di.send(Server.voting.vote(k.id, true))
  k.bo.send(Server.voting.vote(k.id, is_liked))
  expect not k.ann.open_tab("/meals/{k.id}").is_visible("Close the vote")
  tab = k.head_chef.open_tab("/meals/{k.id}")
  tab.click("Close the vote")
  expect tab.has_text(css("dialog"), "judged on 2 votes and a cost of ${cost}.")
  tab.click("Give the verdict")
  expect tab.texts(css(".steps .reached")) == ["Bidding", "Cooking", "Voting", "Verdict"]
  tab
}

test "a success shows its sums and the cook's points, which outlast a restart" {
  play(() => {
    tab = contest(open_kitchen(), 42.5, true)
    kill()
    start([])
    tab.reload()
    expect tab.texts(css(".stamp")) == ["Success"]
    expect tab.texts(css(".figures")) == ["$42.50 spent, $45.00 bid", "2 for, 0 against"]
    expect tab.texts(css(".award a")) == ["Ann"] and tab.texts(css(".award b")) == ["+17.50 points"]
    expect tab.count(css(".missed")) == 0
    expect tab.is_visible("The $60.00 budget less the $42.50 spent goes to the cook.")
  })
}

test "a failure shows which test it missed, and gives each rival one point" {
  play(() => {
    is_liked = each(true, false)
    tab = contest(open_kitchen(), if is_liked { 45.01 } else { 45 }, is_liked)
    expect tab.texts(css(".stamp")) == ["Failed"]
    expect tab.texts(css(".missed .figures"))
      == [if is_liked { "$45.01 spent, $45.00 bid" } else { "1 for, 1 against" }]
    expect tab.texts(css(".award a")) == ["Bo", "Cy"]
    expect tab.texts(css(".award b")) == ["+1 point", "+1 point"]
  })
}

test "a chef is warned that a meal with no votes fails, and with no rivals nobody scores" {
  play(() => {
    k = open_kitchen()
    serve(k, k.ann, k.id, 45, 40)
    tab = k.head_chef.open_tab("/meals/{k.id}")
    tab.click("Close the vote")
    expect tab.has_text(css("dialog"), "Nobody has voted, so the meal will fail.")
    tab.click("Give the verdict")
    expect tab.texts(css(".stamp")) == ["Failed"]
    expect tab.is_visible("Nobody was outbid, so nobody scores.")
  })
}

test "whoever has nothing to press is told what happens next" {
  play(() => {
    k = open_kitchen()
    expect k.di.open_tab("/meals/{k.id}").has_text(css(".next"), "until a chef closes the bidding")
    bid(k.ann, k.id, 45)
    close_bidding(k.head_chef, k.id)
    expect k.ann.open_tab("/meals/{k.id}")
      .has_text(css(".next"), "You're cooking. Feed 8 for at most $45.00")
    tab = k.di.open_tab("/meals/{k.id}")
    expect tab.has_text(css(".next"), "Ann is cooking.")
    expect tab.texts(css(".steps .reached")) == ["Bidding", "Cooking"]
    expect k.di.open_tab("/meals/nothing").is_visible("There's no such meal.")
  })
}
