import test_tabs { BrowserTab, css }
import server/scenarios
import ./account { signed_in }
import ./kitchen { bid, close_vote, judge, open_kitchen, own_id, play_a_month, serve }
import ./main { play }
import ./voting
import ./people

with scenarios, test_tabs

// Each row is a cook's place, name, points, meals bid on, meals cooked and successes.
fn rows(tab: BrowserTab) -> List<Text> {
  cells = tab.texts(css("tbody .place, tbody .who, tbody td:not(:has(.who))"))
  cells.chunks(6).map(row => row.join(" "))
}

test "the standings add up each period's meals" {
  play(() => {
    play_a_month(open_kitchen())
    tab = signed_in("di").open_tab("/standings")
    expect rows(tab) == ["1 Cy 10.75 1 1 1"]
    expect tab.texts(css(".stats dd")) == ["1", "1", "$10.75"]

    tab.click("Last month")
    expect rows(tab) == ["1 Ann 18.50 3 2 1", "2 Bo 1.00 3 1 0", "2 Cy 1.00 1 0 0"]
    expect tab.texts(css(".stats dd")) == ["3", "1", "$32.50"]
    expect tab.texts(css(".slate p")) == ["Top of the kitchen", "Ann", "18.50 points"]

    tab.click("All time")
    expect rows(tab) == ["1 Ann 18.50 3 2 1", "2 Cy 11.75 2 1 1", "3 Bo 1.00 3 1 0"]
    expect tab.texts(css(".stats dd")) == ["4", "2", "$43.25"]
  })
}

test "an overspent first meal leaves the bistro over budget, and two rivals level" {
  play(() => {
    k = open_kitchen()
    bid(k.cy, k.id, 55)
    bid(k.bo, k.id, 50)
    bid(k.ann, k.id, 45)
    tab = k.di.open_tab("/standings")
    expect tab.is_visible("No meal had its verdict in this period.")
    judge(k.head_chef, k.id, 64, [(copy k.di, true)])
    tab.reload()
    expect rows(tab) == ["1 Bo 1.00 1 0 0", "1 Cy 1.00 1 0 0", "3 Ann 0.00 1 1 0"]
    expect tab.texts(css(".slate p")) == ["Level at the top", "Bo & Cy", "1 point"]
    expect tab.is_visible("Over budget") and tab.texts(css(".stats dd")) == ["1", "0", "$4.00"]
  })
}

test "someone who is disabled or given another role keeps their bid, vote and points" {
  play(() => {
    k = open_kitchen()
    serve(k, k.ann, k.id, 50, 45)
    k.bo.send(Server.voting.vote(k.id, true))
    is_disabled = each(false, true)
    for cook in [copy k.ann, copy k.bo] {
      id = own_id(cook)
      k.head_chef.send(
        if is_disabled {
          Server.people.set_disabled(id, true)
        } else {
          Server.people.set_role(id, :diner)
        }
      )
    }

    close_vote(k.head_chef, k.id)
    expect rows(k.di.open_tab("/standings")) == ["1 Ann 15.00 1 1 1"]
  })
}
