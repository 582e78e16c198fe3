// The table on a meal's screen.
import test_tabs { BrowserTab, css }
import server/scenarios { becomes_true }
import ./account { joined }
import ./kitchen { bid, call_off, close_bidding, open_kitchen, sit, table_at }
import ./main { play }
import ./people { invited }
import ./seating

with scenarios, test_tabs

fn seated(tab: BrowserTab) -> List<Text> { tab.texts(css(".seated .name")) }
fn waiting(tab: BrowserTab) -> List<Text> { tab.texts(css(".waiting .name")) }

test "someone takes a seat and gives it up" {
  play(() => {
    k = open_kitchen(seats: 2)
    tab = k.di.open_tab("/meals/{k.id}")
    expect tab.is_visible("Nobody is seated.") and tab.is_visible("2 seats free")
    tab.click("Take a seat")
    expect seated(tab) == ["Di"]
      and tab.is_visible("1 seat free")
      and tab.is_visible("You're seated.")
    expect not tab.is_visible("Remove Di") and not tab.is_visible("Add")
    tab.click("Give up your seat")
    expect seated(tab).is_empty() and tab.is_visible("Take a seat")
  })
}

test "someone who is waiting sees their turn, and is seated with no reload" {
  play(() => {
    k = open_kitchen(seats: 2)
    sit([k.di, k.ed], k.id)
    tab = k.flo.open_tab("/meals/{k.id}")
    tab.click("Join the waiting list")
    sit([k.bo], k.id)
    expect becomes_true(5s, () => waiting(tab) == ["Flo", "Bo"])
    expect seated(tab) == ["Di", "Ed"] and tab.texts(css(".turn")) == ["1", "2"]
    expect tab.is_visible("0 seats free") and tab.is_visible("You're number 1 on the waiting list.")

    k.di.send(Server.seating.leave(k.id))
    expect becomes_true(5s, () => tab.is_visible("You're seated."))
    expect seated(tab) == ["Ed", "Flo"] and waiting(tab) == ["Bo"]
    k.bo.open_tab("/meals/{k.id}").click("Leave the list")
    expect table_at(k.di, k.id) == "Ed Flo |"
  })
}

test "a chef is offered just those who can be added, and adds and removes them" {
  play(() => {
    k = open_kitchen(seats: 2)
    _ = joined("mal")
    k.sam.send(Server.people.set_disabled(invited("Gus").1, true))
    k.sam.send(Server.people.invite("Hal", "hal@example.com", :diner))
    sit([k.di, k.ed, k.cy], k.id)
    bid(k.ann, k.id, 45)
    close_bidding(k.sam, k.id)

    tab = k.sam.open_tab("/meals/{k.id}")
    tab.press_in("Add someone", "down")
    expect tab.texts(css("[role=option]")) == ["Bo", "Flo", "Head chef", "Sam"]
    tab.type("Add someone", "fl")
    tab.click(css("[role=option]"))
    tab.click("Add")
    expect waiting(tab) == ["Cy", "Flo"] and tab.value("Add someone") == ""
    tab.click("Remove Di")
    tab.click("Remove")
    expect seated(tab) == ["Ed", "Cy"] and waiting(tab) == ["Flo"]
  })
}

test "the cook is offered no seat, and a closed table is shown with no buttons" {
  play(() => {
    k = open_kitchen(seats: 2)
    sit([k.di], k.id)
    bid(k.ann, k.id, 45)
    close_bidding(k.sam, k.id)
    cooks_tab = k.ann.open_tab("/meals/{k.id}")
    expect seated(cooks_tab) == ["Di"] and cooks_tab.count(css(".seating button")) == 0
    expect cooks_tab.is_visible("You eat from the pot, so you take no seat.")

    call_off(k.sam, k.id, "No gas")
    for person in [copy k.sam, copy k.di, copy k.ed] {
      tab = person.open_tab("/meals/{k.id}")
      expect seated(tab) == ["Di"] and tab.count(css(".seating button")) == 0
      expect tab.is_visible("The table is closed.")
    }
  })
}
