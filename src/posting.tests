import test_tabs { css }
import server/scenarios { kill, start, wait }
import ./account { signed_in }
import ./kitchen
import ./kitchen {
  bid, bid_call, change_call, change_meal, close_bidding, detail, full_table, lunch, lunch_for_two,
  march, open_kitchen, press_after, table_at,
}
import ./main { play }
import ./board
import ./people { invited }

with scenarios

test "a chef posts meals, and the board lists them by day" with test_tabs {
  play(() => {
    chef = signed_in("admin")
    _ = chef.send(Server.posting.post(lunch(3)))
    tab = chef.open_tab("/")
    tab.click("Post a meal")
    expect tab.value("Day") == "2027-03-01"
    tab.type("Meal", "Supper")
    tab.type("Head count", "12")
    tab.type("Top budget", "75.50")
    tab.click("Open the bidding")
    expect tab.texts(css(".terms dd")) == ["12", "$75.50"]
    tab.click("Board")
    expect tab.texts(css(".ticket h3")) == ["Supper", "Lunch"]
  })
}

test "only a chef can post" with test_tabs {
  play(() => {
    (ann, _) = invited("ann", each(:diner, :cook))
    expect not ann.open_tab("/").is_visible("Post a meal")
    expect ann.send(Server.posting.post(lunch())) fails e
      and e.message == "Only a chef can post a meal."
  })
}

test "a meal can't be posted for a day that has passed, or for years ahead" {
  play(() => {
    chef = signed_in("admin")
    wait(24h)
    expect chef.send(Server.posting.post(lunch(1))) fails e
      and e.message == "That day has already passed."
    mistyped = Terms { ..lunch(), day: time.Date { ..march(2), year: 2072 } }
    expect chef.send(Server.posting.post(mistyped)) fails e
      and e.message == "Choose a day within the next year."
    _ = chef.send(Server.posting.post(lunch(2)))
  })
}

// The scene starts on 2027-03-01, and 2028 is a leap year.
test "a meal can be posted 365 days ahead, and no further" {
  play(() => {
    chef = signed_in("admin")
    last = Terms { ..lunch(), day: time.Date { year: 2028, month: 2, day: 29 } }
    _ = chef.send(Server.posting.post(last))
    too_late = Terms { ..lunch(), day: time.Date { ..march(1), year: 2028 } }
    expect chef.send(Server.posting.post(too_late)) fails e
      and e.message == "Choose a day within the next year."
  })
}

test "a meal is posted once, even if it's sent again after the server is killed" {
  play(() => {
    chef = signed_in("admin")
    same_call = chef.with_header("idempotency-key", "k1")
    id = same_call.send(Server.posting.post(lunch()))
    kill()
    start([])
    expect same_call.send(Server.posting.post(lunch())) == id
    expect chef.send(Server.board.get()).in_play.size == 1
  })
}

test "a chef changes a meal, and a bid on what it was is refused" with test_tabs {
  play(() => {
    k = open_kitchen()
    tab = k.head_chef.open_tab("/meals/{k.id}")
    tab.click("Change")
    tab.type("Head count", "30")
    tab.click("Save")
    expect tab.texts(css(".terms dd")) == ["30", "$60.00"]
    expect k.ann.send(bid_call(k.id, lunch(), 40)) fails e
      and e.message.starts_with("The chef has changed this meal.")
  })
}

test "a meal can't be changed under a bid, by a cook, or to a day that has passed" {
  play(() => {
    k = open_kitchen()
    bigger = change_call(k.id, lunch(), it => it.head_count = 30)
    expect k.ann.send(bigger) fails e and e.message == "Only a chef can do that."
    earlier = time.Date { ..march(1), month: 2 }
    expect change_meal(k.head_chef, k.id, it => it.day = earlier) fails e
      and e.message == "That day has already passed."
    bid(k.ann, k.id, 40)
    expect k.head_chef.send(bigger) fails e and e.message.starts_with("Someone has bid")
    expect detail(k.di, k.id).terms == lunch()
  })
}

test "after midnight, a meal with no bids is changed, and everyone keeps their place"
    with test_tabs {
  play(() => {
    k = full_table()
    wait(15h + 5m)  // It's now 00:05.
    tab = k.sam.open_tab("/meals/{k.id}")
    tab.click("Change")
    tab.type("Top budget", "80")
    tab.type("Notes for the cooks", "No nuts")
    tab.click("Save")
    for_two = Terms { ..lunch_for_two(), budget: 80, brief: "No nuts" }
    expect detail(k.di, k.id).terms == for_two and table_at(k.di, k.id) == "Di Ed | Flo"

    change_meal(k.sam, k.id, it => it.head_count = 3)
    expect table_at(k.di, k.id) == "Di Ed Flo |"
    expect change_meal(k.sam, k.id, it => it.head_count = 2) fails e
      and e.message.starts_with("3 people are seated")

    bid(k.ann, k.id, 70)
    expect change_meal(k.sam, k.id, it => it.budget = 75) fails e
      and e.message.starts_with("Someone has bid")
  })
}

test "a meal whose day has passed only moves to today or the year ahead, which empties its table" {
  play(() => {
    k = full_table()
    wait(48h)
    for (day, refusal) in [
      (march(2), "That day has already passed."),
      (time.Date { ..march(3), year: 2028 }, "Choose a day within the next year."),
    ] {
      expect change_meal(k.sam, k.id, it => it.day = day) fails e and e.message == refusal
      expect table_at(k.di, k.id) == "Di Ed | Flo"
    }

    change_meal(k.sam, k.id, it => it.day = march(3))
    expect table_at(k.di, k.id) == "|"
    expect k.sam.send(Server.posting.post(lunch(2))) fails e
      and e.message == "That day has already passed."
  })
}

test "a chef calls a meal off, and nothing more can be done to it" with test_tabs {
  play(() => {
    k = open_kitchen()
    bid(k.ann, k.id, 40)
    if each(false, true) { close_bidding(k.head_chef, k.id) }
    expect kitchen.call_off(k.ann, k.id, "Too low") fails e and e.kind is :forbidden
    tab = k.head_chef.open_tab("/meals/{k.id}")
    tab.click("Call off")
    tab.type("Why", "The oven is out")
    tab.click("Call it off")
    expect tab.texts(css(".slate p")) == ["Called off", "The oven is out"]
    expect detail(k.head_chef, k.id).allowed.is_empty()
    expect bid(k.bo, k.id, 30) fails e and e.message == "This meal has been called off."
  })
}

test "a meal that another chef has just moved isn't called off unseen" with test_tabs {
  play(() => {
    k = open_kitchen()
    tab = k.head_chef.open_tab("/meals/{k.id}")
    tab.click("Call off")
    tab.type("Why", "We're closed today")
    press_after(tab, "Call it off", () => change_meal(k.sam, k.id, it => it.day = march(4)))
    expect detail(k.di, k.id).stage is :bidding

    expect tab.has_text(css("dialog"), "changed") and tab.value("Why") == "We're closed today"
    tab.click("Call it off")
    expect detail(k.di, k.id).stage == :called_off("We're closed today")
  })
}

test "a change from before a chef opened Call off stops them too, unless it was their own"
    with test_tabs {
  play(() => {
    k = open_kitchen()
    tab = k.sam.open_tab("/meals/{k.id}")
    is_own = each(false, true)
    if is_own {
      tab.click("Change")
      tab.type("Head count", "30")
      tab.click("Save")
    } else {
      change_meal(k.head_chef, k.id, it => it.head_count = 30)
    }

    wait(5s)
    tab.click("Call off")
    tab.type("Why", "No gas")
    tab.click("Call it off")
    expect (detail(k.di, k.id).stage is :bidding) == not is_own
  })
}
