import tasks
import server/scenarios { kill, start, wait }
import ./account { joined }
import ./kitchen { call_off, detail, open_bistro, sit, table_at }
import ./main { play }

with scenarios

test "a freed seat goes to whoever has waited longest, and a restart keeps the order" {
  play(() => {
    b = open_bistro()
    sit([b.di, b.ed, b.flo, b.bo], b.id)
    expect table_at(b.cy, b.id) == "Di Ed | Flo Bo"
    sit([b.flo, b.di], b.id)
    expect table_at(b.cy, b.id) == "Di Ed | Flo Bo"
    b.di.send(Server.seating.leave(b.id))
    expect table_at(b.cy, b.id) == "Ed Flo | Bo"
    sit([b.di], b.id)
    kill()
    start([])
    expect table_at(b.cy, b.id) == "Ed Flo | Bo Di"

    for _ in 0..2 { b.bo.send(Server.seating.leave(b.id)) }
    expect table_at(b.cy, b.id) == "Ed Flo | Di"
  })
}

test "of two who ask for the last seat at once, one is seated and the other waits" {
  play(() => {
    b = open_bistro()
    sit([b.di], b.id)
    asks = [copy b.ann, copy b.cy].map(guest => guest.new_call(Server.seating.ask(b.id)))
    simulate(only: [], () => {
      expect tasks.map_index(2, i => asks[i].send()).all(reply => reply.status() == 200)
      expect table_at(b.di, b.id) is "Di Ann | Cy" | "Di Cy | Ann"
    })
  })
}

test "someone who asks just as a seat is freed doesn't pass those who were waiting" {
  play(() => {
    b = open_bistro()
    sit([b.di, b.ed, b.flo, b.bo], b.id)
    sent = [
      b.di.new_call(Server.seating.leave(b.id)),
      b.cy.new_call(Server.seating.ask(b.id)),
      b.flo.new_call(Server.seating.ask(b.id)),
    ]

    simulate(only: [], () => {
      expect tasks.map_index(3, i => sent[i].send()).all(reply => reply.status() == 200)
      expect table_at(b.di, b.id) == "Ed Flo | Bo Cy"
    })
  })
}

test "a newcomer can't take a seat, or see the table" {
  play(() => {
    (b, mal) = (open_bistro(), joined("mal"))
    expect sit([mal], b.id) fails e and e.code == "not_let_in"
    expect table_at(mal, b.id) fails e and e.code == "not_let_in"
  })
}

test "the table is open days after the meal's day, and stays on show once it's called off" {
  play(() => {
    b = open_bistro()
    wait(48h)
    sit([b.di], b.id)
    call_off(b.sam, b.id, "No gas")
    expect b.di.send(Server.seating.leave(b.id)) fails e
      and e.message == "This meal has been called off."
    expect sit([b.ed], b.id) fails e and e.message == "This meal has been called off."
    expect table_at(b.ed, b.id) == "Di |" and detail(b.ed, b.id).table?.free_seats == 1
  })
}
