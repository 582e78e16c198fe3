// Scenes run the real main on a simulated network, disk and clock. kitchen.tests has their helpers.
import calls { Edit }
import test_tabs { css, open_tab }
import server/scenarios
import ./account { joined, rename_call }  // so that stet eval has it
import ./kitchen { bid, close_bidding, judge, march, open_kitchen, own_id, serve, sit }
import ./meal { Terms }
import ./posting

// Starts the server and runs a scene.
pub fn play(scene: fn()) { play_with([], scene) }

pub fn play_with(more_settings: [Text], files: [(Str, [u8])] = [], scene: fn()) {
  usual: List<Text> = [
    "ADMIN_EMAIL=admin@example.com",
    "ADMIN_PASSWORD=a-password",
    "SMTP={scenarios.mail_relay_address("smtp")}",
    "MAIL_FROM=app@example.com",
    "SITE_URL=https://app.example",
  ]

  scenarios.run(main, settings: usual + more_settings, files: files, scene)
}

test "the server starts with no settings and no data" with scenarios, test_tabs {
  scenarios.run(main, () => { expect open_tab("/").is_visible("Sign in") })
}

test "clicking and typing at random doesn't break the page" with scenarios, test_tabs {
  set_time_limit(2m)
  play(() => {
    k = open_kitchen()
    bid(k.bo, k.id, 55)
    if each(false, true) { serve(k, k.cy, k.id, 50, 45) }
    person = if each(false, true) { copy k.head_chef } else { copy k.ann }
    person.open_tab("/meals/{k.id}").run_random_steps(60)
  })
}

test "the longest names and the largest amounts fit on a phone" with scenarios, test_tabs {
  set_time_limit(2m)
  play(() => {
    k = open_kitchen()
    long = "W".repeat(80)
    _ = k.ann.send(rename_call("Ann", "W".repeat(100)))
    terms = Terms { title: long, day: march(1), head_count: 500, budget: 100_000, brief: long }
    ids = [1, 2, 3].map(_ => k.head_chef.send(Server.posting.post(terms)))
    for id in ids { bid(k.ann, id, 99_999.99, long) }
    sit([k.ann], ids[2])
    sit([k.ann], k.id)
    bid(k.bo, k.id, 50)
    close_bidding(k.head_chef, k.id)
    crowded = k.head_chef.send(Server.posting.post(Terms { ..terms, head_count: 1 }))
    sit([k.di, k.ann], crowded)
    judge(k.head_chef, ids[0], 0, [(copy k.di, true)])
    serve(k, k.bo, ids[1], 99_999, 99_999)
    k.ann.send(Server.voting.vote(ids[1], true))

    tab = k.head_chef.open_tab("/")
    tab.resize(360, 800)
    record: Text = "/standings/{own_id(k.ann)}"
    for path in (ids + [k.id, crowded]).map(id => "/meals/{id}")
        + ["/", "/standings", record, "/history", "/people"] {
      tab.visit(path)
      expect not tab.overflows_horizontally(css("html"))
    }
  })
}
