// A cook types a price, and a chef changes the meal before it's sent.
import calls { Edit }
import test_tabs { BrowserTab }
import server/scenarios { wait }
import ./kitchen { Bistro, Detour, bids_on, detail, full_bistro, open_bistro }
import ./main { play }
import ./meal { HeadCount, Terms }
import ./posting

with scenarios, test_tabs

const price = "Your price for the table"

fn type_tacos_for_40(b: Bistro) -> BrowserTab {
  tab = b.bo.open_tab("/meals/{b.id}")
  tab.type("What you'd cook", "tacos")
  tab.type(price, "40")
  tab
}

fn resize(b: Bistro, head_count: HeadCount) {
  was = detail(b.sam, b.id).terms
  _ = b.sam.send(Server.posting.change(b.id, Edit.of(was, Terms { ..was, head_count })))
}

test "a price that was typed for 2 doesn't come back as a bid to feed 30" {
  play(() => {
    b = full_bistro()
    tab = each(Detour.back, Detour.reload).make(b.bo, type_tacos_for_40(b), () => resize(b, 30))
    tab.click("Place bid")
    expect bids_on(b.di, b.id).is_empty()

    tab.type(price, "40")
    tab.click("Place bid")
    expect bids_on(b.di, b.id) == ["Bo 40.00"] and detail(b.di, b.id).bids[0].dish == "tacos"
  })
}

test "a price isn't placed if the meal changed while the cook was taking a seat" {
  play(() => {
    b = open_bistro()
    tab = type_tacos_for_40(b)
    tab.set_network(:late_request(2s))
    tab.click("Take a seat")
    resize(b, 30)
    tab.set_network(:ok)
    wait(5s)
    tab.click("Place bid")
    expect bids_on(b.di, b.id).is_empty() and tab.value(price) == "40"
    tab.click("Place bid")
    expect bids_on(b.di, b.id) == ["Bo 40.00"]
  })
}

test "a price comes back, and is placed at the first press, if the meal hasn't changed" {
  play(() => {
    b = full_bistro()
    tab = Detour.all[each(0..Detour.all.size)].make(b.bo, type_tacos_for_40(b), () => {})
    expect tab.value(price) == "40"
    tab.click("Place bid")
    expect bids_on(b.di, b.id) == ["Bo 40.00"]
  })
}
