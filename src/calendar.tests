import server/scenarios { wait }
import ./account { signed_in }
import ./board
import ./kitchen { lunch, march }
import ./main { play_with }
import ./posting

test "the day turns at the bistro's midnight, and not at UTC's" with scenarios {
  play_with(["TZ=PST8"], () => {
    chef = signed_in("admin")
    wait(22h)  // It's now 23:00 on Monday at the bistro, and 07:00 on Tuesday in UTC.
    expect chef.send(Server.board.get()).today == march(1)
    _ = chef.send(Server.posting.post(lunch(1)))
    wait(1h)
    expect chef.send(Server.posting.post(lunch(1))) fails e
      and e.message == "That day has already passed."
  })
}
