// A chef calls a meal off or enters its cost, while another chef passes it on.
import test_tabs { BrowserTab, css }
import server/scenarios { wait }
import ./account { rename_call, signed_in }
import ./kitchen { Bistro, bid, close_bidding, close_vote, detail, full_bistro, pass_on, points }
import ./main { play }
import ./voting

with scenarios, test_tabs

// Ann's bid is the lowest, and then Bo's and Cy's.
fn three_have_bid() -> Bistro {
  b = full_bistro()
  bid(b.cy, b.id, 55)
  bid(b.bo, b.id, 50)
  bid(b.ann, b.id, 45)
  b
}

fn ann_is_cooking() -> Bistro {
  b = three_have_bid()
  close_bidding(b.sam, b.id)
  b
}

fn begin_calling_off(tab: BrowserTab) {
  tab.click("Call off")
  tab.type("Why", "Ann is sick")
}

test "a meal that has just been passed on is only called off at a second press" {
  play(() => {
    b = ann_is_cooking()
    tab = b.sam.open_tab("/meals/{b.id}")
    tab.resize(375, 700)
    begin_calling_off(tab)

    // The page either hears of it before the press, or doesn't.
    has_heard = each(true, false)
    if not has_heard {
      tab.set_network(:late_request(2s))
      tab.click("Call it off")
    }

    pass_on(signed_in("admin"), b.id)
    tab.set_network(:ok)
    wait(5s)
    if has_heard { tab.click("Call it off") }
    expect detail(b.di, b.id).stage is :cooking
    expect tab.has_text(css("dialog"), "Bo is now the cook.") and tab.value("Why") == "Ann is sick"

    tab.click("Call it off")
    expect detail(b.di, b.id).stage == :called_off("Ann is sick")
  })
}

test "a cost that was typed for one cook isn't entered for the next" {
  play(() => {
    b = ann_is_cooking()
    tab = b.sam.open_tab("/meals/{b.id}")
    tab.type("Real cost", "47")
    pass_on(signed_in("admin"), b.id)
    wait(5s)
    tab.click("Enter the cost")
    expect detail(b.di, b.id).stage is :cooking
    expect tab.has_text(css(".form-error"), "Bo is now the cook.")
    expect tab.value("Real cost") == "47"

    tab.type("Real cost", "48")
    tab.click("Enter the cost")
    for voter in [copy b.di, copy b.ed] { voter.send(Server.voting.vote(b.id, true)) }
    close_vote(b.sam, b.id)
    expect points(b.di) == ["Bo 12.00", "Cy 0.00"]
  })
}

test "the cook's new name doesn't hold the cost off" {
  play(() => {
    b = ann_is_cooking()
    tab = b.sam.open_tab("/meals/{b.id}")
    tab.type("Real cost", "44")
    _ = b.ann.send(rename_call("Ann", "Annie"))
    wait(5s)
    tab.click("Enter the cost")
    expect detail(b.di, b.id).stage == :voting(44)
  })
}

test "a new bid doesn't hold off calling the meal off" {
  play(() => {
    b = full_bistro()
    tab = b.sam.open_tab("/meals/{b.id}")
    begin_calling_off(tab)
    bid(b.bo, b.id, 50)
    wait(5s)
    tab.click("Call it off")
    expect detail(b.di, b.id).stage == :called_off("Ann is sick")
  })
}
