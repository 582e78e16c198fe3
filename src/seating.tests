import tasks
import test_tabs { css }
import server/scenarios { kill, start, wait }
import ./account { joined }
import ./closing
import ./kitchen {
  bid, call_off, change_call, close_bidding, detail, lowest_seen, lunch_for_two, open_kitchen,
  own_id, promote, sit, table_at,
}
import ./main { play }
import ./people { id_of, invited }

with scenarios

test "a freed seat goes to whoever has waited longest, and a restart keeps the order" {
  play(() => {
    k = open_kitchen(seats: 2)
    sit([k.di, k.ed, k.flo, k.bo], k.id)
    expect table_at(k.cy, k.id) == "Di Ed | Flo Bo"
    sit([k.flo, k.di], k.id)
    expect table_at(k.cy, k.id) == "Di Ed | Flo Bo"
    k.di.send(Server.seating.leave(k.id))
    expect table_at(k.cy, k.id) == "Ed Flo | Bo"
    sit([k.di], k.id)
    kill()
    start([])
    expect table_at(k.cy, k.id) == "Ed Flo | Bo Di"

    for _ in 0..2 { k.bo.send(Server.seating.leave(k.id)) }
    expect table_at(k.cy, k.id) == "Ed Flo | Di"
  })
}

test "of two who ask for the last seat at once, one is seated and the other waits" {
  play(() => {
    k = open_kitchen(seats: 2)
    sit([k.di], k.id)
    asks = [copy k.ann, copy k.cy].map(guest => guest.new_call(Server.seating.ask(k.id)))
    simulate(only: [], () => {
      expect tasks.map_index(2, i => asks[i].send()).all(reply => reply.status() == 200)
      expect table_at(k.di, k.id) is "Di Ann | Cy" | "Di Cy | Ann"
    })
  })
}

test "someone who asks just as a seat is freed doesn't pass those who were waiting" {
  play(() => {
    k = open_kitchen(seats: 2)
    sit([k.di, k.ed, k.flo, k.bo], k.id)
    sent = [
      k.di.new_call(Server.seating.leave(k.id)),
      k.cy.new_call(Server.seating.ask(k.id)),
      k.flo.new_call(Server.seating.ask(k.id)),
    ]

    simulate(only: [], () => {
      expect tasks.map_index(3, i => sent[i].send()).all(reply => reply.status() == 200)
      expect table_at(k.di, k.id) == "Ed Flo | Bo Cy"
    })
  })
}

test "a newcomer can't take a seat, or see the table" {
  play(() => {
    (k, mal) = (open_kitchen(seats: 2), joined("mal"))
    expect sit([mal], k.id) fails e and e.code == "not_let_in"
    expect table_at(mal, k.id) fails e and e.code == "not_let_in"
  })
}

test "the table is open days after the meal's day, and stays on show once it's called off" {
  play(() => {
    k = open_kitchen(seats: 2)
    wait(48h)
    sit([k.di], k.id)
    call_off(k.sam, k.id, "No gas")
    expect k.di.send(Server.seating.leave(k.id)) fails e
      and e.message == "This meal has been called off."
    expect sit([k.ed], k.id) fails e and e.message == "This meal has been called off."
    expect table_at(k.ed, k.id) == "Di |" and detail(k.ed, k.id).table?.free_seats == 1
  })
}

// ## Chefs

test "a chef can't add someone who couldn't have asked for themselves" {
  play(() => {
    k = open_kitchen(seats: 2)
    (_, gus_id) = invited("Gus")
    k.sam.send(Server.people.set_disabled(gus_id, true))
    k.sam.send(Server.people.invite("Hal", "hal@example.com", :diner))
    (guest_id, why) = each(
      (own_id(joined("mal")), "They haven't been let in yet."),
      (gus_id, "Their account is disabled."),
      (id_of(k.sam, "hal"), "They haven't accepted their invitation."),
      (Text("nobody"), "There's no such person."),
    )

    expect k.sam.send(Server.seating.add(k.id, guest_id)) fails e and e.message == why
    expect table_at(k.sam, k.id) == "|"
  })
}

test "only a chef who has no bid adds or removes others, and a disabled guest keeps their seat" {
  play(() => {
    k = open_kitchen(seats: 2)
    (di_id, flo_id) = (own_id(k.di), own_id(k.flo))
    (removing_di, adding_flo) =
      (Server.seating.remove(k.id, di_id), Server.seating.add(k.id, flo_id))
    k.sam.send(Server.seating.add(k.id, di_id))
    bid(k.bo, k.id, 50)
    promote(k.head_chef, k.bo)
    sit([k.bo], k.id)
    for call in [removing_di, adding_flo] {
      expect k.ed.send(call) fails e and e.message == "Only a chef can do that."
      expect k.bo.send(call) fails e and e.message.starts_with("You bid on this meal")
    }

    k.sam.send(adding_flo)
    k.sam.send(Server.seating.add(k.id, di_id))
    k.sam.send(Server.people.set_role(flo_id, :cook))
    k.sam.send(Server.people.set_disabled(di_id, true))
    expect table_at(k.ed, k.id) == "Di Bo | Flo"
    k.sam.send(removing_di)
    expect table_at(k.ed, k.id) == "Bo Flo |"
  })
}

// ## The cook

test "closing the bidding takes the winner off the table, and they can't get back on" {
  play(() => {
    k = open_kitchen(seats: 2)
    sit([k.ann, k.bo, k.di], k.id)
    bid(k.bo, k.id, 50)
    bid(k.ann, k.id, 45)
    expect table_at(k.di, k.id) == "Ann Bo | Di"
    close_bidding(k.sam, k.id)
    expect table_at(k.di, k.id) == "Bo Di |"
    expect sit([k.ann], k.id) fails e
      and e.message == "The cook eats from the pot, and takes no seat."
    expect k.sam.send(Server.seating.add(k.id, own_id(k.ann))) fails e
      and e.message == "The cook eats from the pot, and takes no seat."
  })
}

test "a winner who was waiting is taken off the list, even if they ask just as the bidding closes" {
  play(() => {
    k = open_kitchen(seats: 2)
    bid(k.ann, k.id, 45)
    sit([k.di, k.ed, k.ann, k.flo], k.id)
    if each(false, true) { k.ann.send(Server.seating.leave(k.id)) }
    sent = [
      k.ann.new_call(Server.seating.ask(k.id)),
      k.sam.new_call(Server.closing.close_bidding(k.id, lowest_seen(k.sam, k.id))),
    ]

    simulate(only: [], () => {
      expect tasks.map_index(2, i => sent[i].send())[1].status() == 200
      expect table_at(k.di, k.id) == "Di Ed | Flo"
    })
  })
}

// ## Changing a meal

test "a higher head count seats people, one that's too low is refused, and a new day empties the table"
    with test_tabs {
  play(() => {
    k = open_kitchen(seats: 2)
    sit([k.di, k.ed, k.flo, k.bo], k.id)
    tab = k.sam.open_tab("/meals/{k.id}")
    tab.click("Change")
    tab.type("Head count", "3")
    tab.click("Save")
    expect table_at(k.di, k.id) == "Di Ed Flo | Bo"

    tab.click("Change")
    tab.type("Head count", "2")
    tab.click("Save")
    expect tab.texts(css(".field-error"))
      == ["3 people are seated, so the head count can't be lower than that."]
    expect tab.attribute("Head count", "aria-invalid") == "true"
    tab.type("Head count", "3")
    tab.type("Meal", "Supper")
    tab.type("Top budget", "70")
    expect not tab.has_text(css("dialog"), "empties the table")
    tab.click("Save")
    expect tab.texts(css(".terms dd")) == ["3", "$70.00"]
    expect table_at(k.di, k.id) == "Di Ed Flo | Bo"

    tab.click("Change")
    tab.type("Day", "2027-03-02")
    tab.type("Head count", "1")
    expect tab.has_text(css("dialog"), "A new day empties the table and the waiting list.")
    tab.click("Save")
    expect tab.texts(css(".terms dd")) == ["1", "$70.00"] and table_at(k.di, k.id) == "|"
  })
}

test "a lower head count that races a request for a seat unseats nobody" {
  play(() => {
    k = open_kitchen(seats: 2)
    sit([k.di], k.id)
    lowered = change_call(k.id, lunch_for_two(), it => it.head_count = 1)
    sent = [k.sam.new_call(lowered), k.ed.new_call(Server.seating.ask(k.id))]
    simulate(only: [], () => {
      is_lowered = tasks.map_index(2, i => sent[i].send())[0].status() == 200
      expect table_at(k.di, k.id) == if is_lowered { "Di | Ed" } else { "Di Ed |" }
    })
  })
}
