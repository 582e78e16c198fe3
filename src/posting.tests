import test_tabs { css }
import server/scenarios { kill, start, wait }
import ./account { signed_in }
import ./kitchen { lunch, march }
import ./main { play }
import ./board
import ./people { invited }

with scenarios

test "a chef posts meals, and the board lists them by day" with test_tabs {
  play(() => {
    chef = signed_in("admin")
    _ = chef.send(Server.posting.post(lunch(3)))
    tab = chef.open_tab("/")
    tab.click("Post a meal")
    expect tab.value("Day") == "2027-03-01"
    tab.type("Meal", "Supper")
    tab.type("Head count", "12")
    tab.type("Top budget", "75.50")
    tab.click("Open the bidding")
    expect tab.texts(css(".ticket h3")) == ["Supper", "Lunch"]
  })
}

test "only a chef can post" with test_tabs {
  play(() => {
    (ann, _) = invited("ann", each(:diner, :cook))
    expect not ann.open_tab("/").is_visible("Post a meal")
    expect ann.send(Server.posting.post(lunch())) fails e
      and e.message == "Only a chef can post a meal."
  })
}

test "a meal can't be posted for a day that has passed, or for years ahead" {
  play(() => {
    chef = signed_in("admin")
    wait(24h)
    expect chef.send(Server.posting.post(lunch(1))) fails e
      and e.message == "That day has already passed."
    mistyped = Terms { ..lunch(), day: time.Date { ..march(2), year: 2072 } }
    expect chef.send(Server.posting.post(mistyped)) fails e
      and e.message == "Choose a day within the next year."
    _ = chef.send(Server.posting.post(lunch(2)))
  })
}

test "a meal is posted once, even if it's sent again after the server is killed" {
  play(() => {
    chef = signed_in("admin")
    same_call = chef.with_header("idempotency-key", "k1")
    id = same_call.send(Server.posting.post(lunch()))
    kill()
    start([])
    expect same_call.send(Server.posting.post(lunch())) == id
    expect chef.send(Server.board.get()).in_play.size == 1
  })
}
