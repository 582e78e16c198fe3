import calls { Edit }
import tasks
import test_tabs { css }
import server/scenarios { kill, start, wait }
import ./account { joined, signed_in }
import ./closing
import ./kitchen {
  bid, call_off, close_bidding, detail, lowest_seen, lunch_for_two, open_bistro, own_id, promote,
  sit, table_at,
}
import ./main { play }
import ./meal { Terms }
import ./people { id_of, invited }
import ./posting

with scenarios

test "a freed seat goes to whoever has waited longest, and a restart keeps the order" {
  play(() => {
    b = open_bistro()
    sit([b.di, b.ed, b.flo, b.bo], b.id)
    expect table_at(b.cy, b.id) == "Di Ed | Flo Bo"
    sit([b.flo, b.di], b.id)
    expect table_at(b.cy, b.id) == "Di Ed | Flo Bo"
    b.di.send(Server.seating.leave(b.id))
    expect table_at(b.cy, b.id) == "Ed Flo | Bo"
    sit([b.di], b.id)
    kill()
    start([])
    expect table_at(b.cy, b.id) == "Ed Flo | Bo Di"

    for _ in 0..2 { b.bo.send(Server.seating.leave(b.id)) }
    expect table_at(b.cy, b.id) == "Ed Flo | Di"
  })
}

test "of two who ask for the last seat at once, one is seated and the other waits" {
  play(() => {
    b = open_bistro()
    sit([b.di], b.id)
    asks = [copy b.ann, copy b.cy].map(guest => guest.new_call(Server.seating.ask(b.id)))
    simulate(only: [], () => {
      expect tasks.map_index(2, i => asks[i].send()).all(reply => reply.status() == 200)
      expect table_at(b.di, b.id) is "Di Ann | Cy" | "Di Cy | Ann"
    })
  })
}

test "someone who asks just as a seat is freed doesn't pass those who were waiting" {
  play(() => {
    b = open_bistro()
    sit([b.di, b.ed, b.flo, b.bo], b.id)
    sent = [
      b.di.new_call(Server.seating.leave(b.id)),
      b.cy.new_call(Server.seating.ask(b.id)),
      b.flo.new_call(Server.seating.ask(b.id)),
    ]

    simulate(only: [], () => {
      expect tasks.map_index(3, i => sent[i].send()).all(reply => reply.status() == 200)
      expect table_at(b.di, b.id) == "Ed Flo | Bo Cy"
    })
  })
}

test "a newcomer can't take a seat, or see the table" {
  play(() => {
    (b, mal) = (open_bistro(), joined("mal"))
    expect sit([mal], b.id) fails e and e.code == "not_let_in"
    expect table_at(mal, b.id) fails e and e.code == "not_let_in"
  })
}

test "the table is open days after the meal's day, and stays on show once it's called off" {
  play(() => {
    b = open_bistro()
    wait(48h)
    sit([b.di], b.id)
    call_off(b.sam, b.id, "No gas")
    expect b.di.send(Server.seating.leave(b.id)) fails e
      and e.message == "This meal has been called off."
    expect sit([b.ed], b.id) fails e and e.message == "This meal has been called off."
    expect table_at(b.ed, b.id) == "Di |" and detail(b.ed, b.id).table?.free_seats == 1
  })
}

// ## Chefs

test "a chef can't add someone who couldn't have asked for themselves" {
  play(() => {
    b = open_bistro()
    (_, gus_id) = invited("Gus")
    b.sam.send(Server.people.set_disabled(gus_id, true))
    b.sam.send(Server.people.invite("Hal", "hal@example.com", :diner))
    (guest_id, why) = each(
      (own_id(joined("mal")), "They haven't been let in yet."),
      (gus_id, "Their account is disabled."),
      (id_of(b.sam, "hal"), "They haven't accepted their invitation."),
      (Text("nobody"), "There's no such person."),
    )

    expect b.sam.send(Server.seating.add(b.id, guest_id)) fails e and e.message == why
    expect table_at(b.sam, b.id) == "|"
  })
}

test "only a chef who has no bid adds or removes others, and a disabled guest keeps their seat" {
  play(() => {
    b = open_bistro()
    (di_id, flo_id) = (own_id(b.di), own_id(b.flo))
    (removing_di, adding_flo) =
      (Server.seating.remove(b.id, di_id), Server.seating.add(b.id, flo_id))
    b.sam.send(Server.seating.add(b.id, di_id))
    bid(b.bo, b.id, 50)
    promote(signed_in("admin"), b.bo)
    sit([b.bo], b.id)
    for call in [removing_di, adding_flo] {
      expect b.ed.send(call) fails e and e.message == "Only a chef can do that."
      expect b.bo.send(call) fails e and e.message.starts_with("You bid on this meal")
    }

    b.sam.send(adding_flo)
    b.sam.send(Server.seating.add(b.id, di_id))
    b.sam.send(Server.people.set_role(flo_id, :cook))
    b.sam.send(Server.people.set_disabled(di_id, true))
    expect table_at(b.ed, b.id) == "Di Bo | Flo"
    b.sam.send(removing_di)
    expect table_at(b.ed, b.id) == "Bo Flo |"
  })
}

// ## The cook

test "closing the bidding takes the winner off the table, and they can't get back on" {
  play(() => {
    b = open_bistro()
    sit([b.ann, b.bo, b.di], b.id)
    bid(b.bo, b.id, 50)
    bid(b.ann, b.id, 45)
    expect table_at(b.di, b.id) == "Ann Bo | Di"
    close_bidding(b.sam, b.id)
    expect table_at(b.di, b.id) == "Bo Di |"
    expect sit([b.ann], b.id) fails e
      and e.message == "The cook eats from the pot, and takes no seat."
    expect b.sam.send(Server.seating.add(b.id, own_id(b.ann))) fails e
      and e.message == "The cook eats from the pot, and takes no seat."
  })
}

test "a winner who was waiting is taken off the list, even if they ask just as the bidding closes" {
  play(() => {
    b = open_bistro()
    bid(b.ann, b.id, 45)
    sit([b.di, b.ed, b.ann, b.flo], b.id)
    if each(false, true) { b.ann.send(Server.seating.leave(b.id)) }
    sent = [
      b.ann.new_call(Server.seating.ask(b.id)),
      b.sam.new_call(Server.closing.close_bidding(b.id, lowest_seen(b.sam, b.id))),
    ]

    simulate(only: [], () => {
      expect tasks.map_index(2, i => sent[i].send())[1].status() == 200
      expect table_at(b.di, b.id) == "Di Ed | Flo"
    })
  })
}

// ## Changing a meal

test "a higher head count seats people, one that's too low is refused, and a new day empties the table"
    with test_tabs {
  play(() => {
    b = open_bistro()
    sit([b.di, b.ed, b.flo, b.bo], b.id)
    tab = b.sam.open_tab("/meals/{b.id}")
    tab.click("Change")
    tab.type("Head count", "3")
    tab.click("Save")
    expect table_at(b.di, b.id) == "Di Ed Flo | Bo"

    tab.click("Change")
    tab.type("Head count", "2")
    tab.click("Save")
    expect tab.texts(css(".field-error"))
      == ["3 people are seated, so the head count can't be lower than that."]
    expect tab.attribute("Head count", "aria-invalid") == "true"
    tab.type("Head count", "3")
    tab.type("Meal", "Supper")
    tab.type("Top budget", "70")
    expect not tab.has_text(css("dialog"), "empties the table")
    tab.click("Save")
    expect tab.texts(css(".terms dd")) == ["3", "$70.00"]
    expect table_at(b.di, b.id) == "Di Ed Flo | Bo"

    tab.click("Change")
    tab.type("Day", "2027-03-02")
    tab.type("Head count", "1")
    expect tab.has_text(css("dialog"), "A new day empties the table and the waiting list.")
    tab.click("Save")
    expect tab.texts(css(".terms dd")) == ["1", "$70.00"] and table_at(b.di, b.id) == "|"
  })
}

test "a lower head count that races a request for a seat unseats nobody" {
  play(() => {
    b = open_bistro()
    sit([b.di], b.id)
    lowered = Edit.of(lunch_for_two(), Terms { ..lunch_for_two(), head_count: 1 })
    sent = [
      b.sam.new_call(Server.posting.change(b.id, lowered)),
      b.ed.new_call(Server.seating.ask(b.id)),
    ]
    simulate(only: [], () => {
      is_lowered = tasks.map_index(2, i => sent[i].send())[0].status() == 200
      expect table_at(b.di, b.id) == if is_lowered { "Di | Ed" } else { "Di Ed |" }
    })
  })
}
