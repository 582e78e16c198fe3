import calls { Edit, Seen }
import server/access_test { Customer }
import server/request_search
import server/scenarios { anonymous }
import server/two_worlds
import ./account { joined, rename_call, signed_in }
import ./closing
import ./costing
import ./guards { KnownCook }
import ./kitchen { bid, change_call, lowest_seen, lunch, march, own_id }
import ./main { play }
import ./passing_on
import ./people
import ./people { invited }
import ./posting
import ./seating
import ./striking
import ./voting

// This finds each export by itself, and fails if one lets in someone that it shouldn't. The contest
// is open to the whole crew, so its routes are shared. voting.tests checks that ballots aren't.
test "each route keeps users apart" with scenarios {
  set_time_limit(5m)
  access_test.run(play, set_up_users, [
    :shared("/_calls/account/join"),
    :shared("/_calls/reset/*"),
    :shared("/_calls/bidding/*"),
    :shared("/_calls/board/*"),
    :shared("/_calls/cooks/*"),
    :shared("/_calls/history/*"),
    :shared("/_calls/meal_detail/*"),
    :shared("/_calls/seating/*"),
    :shared("/_calls/standings/*"),
    :shared("/_calls/voting/*"),
  ])
}

// The test above lets a `:shared` route send anything. This one plays a scene twice, changing only
// a secret, and fails if any route then sends an outsider something different.
test "only chefs can tell what a member's email address is" with scenarios {
  set_time_limit(5m)
  two_worlds.run(play, worlds => {
    (admin, (bo, _)) = (signed_in("admin"), invited("bo"))
    _ = worlds.secretly_either(
      owner: admin,
      outsiders: [bo, anonymous()],
      () => admin.post_call(Server.people.invite("Ann", "ann@example.com", :diner)),
      () => admin.post_call(Server.people.invite("Ann", "amy@example.com", :diner)),
    )
  })
}

test "a newcomer can't tell whether one of the crew has their name" with scenarios {
  set_time_limit(5m)
  two_worlds.run(play, worlds => {
    (ann, _) = invited("Ann")
    _ = worlds.secretly_either(
      owner: ann,
      outsiders: [joined("mal"), anonymous()],
      () => ann.post_call(rename_call("Ann", "mal")),
      () => ann.post_call(rename_call("Ann", "Amy")),
    )
  })
}

// This sends generated requests, moves the clock and restarts the server. It fails on a panic or a
// 500, which the proofs don't rule out, or if a rule that's only checked at run time is broken.
test "no request breaks a rule" (seed: request_search.Seed) with scenarios {
  set_time_limit(5m)

  // These need an invitation's id and a mailed code, which the search can't get from a reply.
  // people.tests and reset.tests cover them.
  except = ["POST /_calls/people/withdraw", "POST /_calls/reset/set_password"]
  request_search.run(play, seed, set_up_users, except: except, requests: 200)
}

// A route that's added later is refused too, unless it's listed here.
const not_for_newcomers = """
  /_calls/* except /_calls/account/* /_calls/reset/* /_calls/session /_calls/sign_out
  """

// This is called for each of two users, on one server. If the test can't make an export work, it
// prints a line to add here, and a release waits for that.
fn set_up_users(name: Str) -> Customer {
  ((user, _), (dropout, _)) = (invited(name, :cook), invited("sick-{name}", :cook))
  (newcomer, signed_out, admin) = (joined("new-{name}"), joined("old-{name}"), signed_in("admin"))
  expect signed_out.post("/_calls/sign_out", "").status() == 204
  ((sous, _), (leaver, leaver_id)) =
    (invited("sous-{name}", :sous_chef), invited("left-{name}", :sous_chef))
  (diner, diner_id) = invited("diner-{name}", :cook)
  admin.send(Server.people.set_role(diner_id, :diner))
  meal_id = admin.send(Server.posting.post(lunch()))
  open_id = admin.send(Server.posting.post(lunch()))
  doomed_id = admin.send(Server.posting.post(lunch()))
  _ = admin.send(change_call(open_id, lunch(), it => it.day = march(2)))
  sous.send(Server.seating.ask(meal_id))
  admin.send(Server.seating.add(open_id, diner_id))
  admin.send(Server.seating.remove(open_id, diner_id))
  bid(user, meal_id, 50)
  bid(dropout, meal_id, 48)
  bid(user, open_id, 5)
  (first_cook, next_cook) = (KnownCook { struck_count: 0 }, KnownCook { struck_count: 1 })
  entering = Server.costing.enter(meal_id, Seen.of([own_id(sous)]), next_cook, 40)
  (winning, mistaken) = (lowest_seen(admin, meal_id), lowest_seen(admin, open_id))

  // Each of these only works once, so the test has the others try it first. It won't if the set-up
  // goes on to read a bid, so keep them last.
  admin.send(Server.posting.call_off(doomed_id, Seen.of(lunch()), first_cook, "No gas"))
  admin.send(Server.striking.strike(open_id, mistaken))
  admin.send(Server.closing.close_bidding(meal_id, winning))
  admin.send(Server.passing_on.pass(meal_id, winning))
  admin.send(entering)
  _ = admin.send(Server.costing.correct(meal_id, Edit.of(40, 45)))
  sous.send(Server.voting.vote(meal_id, true))
  admin.send(Server.voting.close(meal_id, Seen.of(45)))
  Customer {
    people: [user, dropout, copy diner],
    staff: [copy admin, copy sous],  // They may see every user's data.
    staff_only: [
      "/_calls/people/*",
      "/_calls/posting/*",
      "/_calls/closing/*",
      "/_calls/striking/*",
      "/_calls/passing_on/*",
      "/_calls/costing/*",
      "/_calls/seating/add",
      "/_calls/seating/remove",
      "/_calls/voting/close",
    ],
    refused: [
      (signed_out, "/_calls/account/me"),
      (newcomer, not_for_newcomers),
      (diner, "/_calls/bidding/*"),
      (sous, "/_calls/bidding/*"),
    ],
    leavers: [(leaver, admin.new_call(Server.people.set_disabled(leaver_id, true)))],
  }
}
