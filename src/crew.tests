import calls { CallError }
import tasks
import test_tabs { css }
import server/scenarios { TestClient, anonymous, checkpoint, consistently, start }
import ./account { joined, mailed_code, rename_call, signed_in }
import ./kitchen { open_kitchen }
import ./main { play }
import ./people { id_of, invited }

with scenarios

fn own_name(person: TestClient) -> Text { copy person.send(Server.account.me()).name }

fn rename(person: TestClient, name: Str) { _ = person.send(rename_call(own_name(person), name)) }

fn says_taken(refusal: CallError) -> Bool { refusal.message.contains("name is taken") }

test "nobody takes the name of one of the crew, even one who is disabled" {
  play(() => {
    k = open_kitchen()
    for name in ["Bo", "bo", " Bo ", "B\u{200B}o"] {
      expect rename(k.ann, name) fails e and says_taken(e)
    }

    expect own_name(k.ann) == "Ann"
    rename(k.ann, "ANN")
    rename(k.ann, "Bo K")
    expect rename(k.cy, "Bo  K") fails e and says_taken(e)
    k.head_chef.send(Server.people.set_disabled(id_of(k.head_chef, "bo"), true))
    expect rename(k.cy, "Bo") fails e and says_taken(e)
    rename(k.cy, "Ann")
  })
}

test "an invitation needs a name that's free, and holds it until it's withdrawn" {
  play(() => {
    k = open_kitchen()
    since = checkpoint()
    expect k.head_chef.send(Server.people.invite("Bo", "new@example.com", :cook)) fails e
      and says_taken(e)
    expect k.head_chef.send(Server.people.list()).size == 8
    expect consistently(20s, () => since.outgoing_calls("MAIL").is_empty())

    codes = [1, 2].map(_ => {
      before = checkpoint()
      k.head_chef.send(Server.people.invite("Bo K", "new@example.com", :cook))
      mailed_code("new", before)
    })

    expect codes[0] != codes[1]
    expect rename(k.ann, "Bo K") fails e and says_taken(e)
    k.head_chef.send(Server.people.withdraw(id_of(k.head_chef, "new")))
    rename(k.ann, "Bo K")
  })
}

test "a newcomer may choose any name, which reserves nothing, but isn't let in under a taken one" {
  play(() => {
    k = open_kitchen()
    newcomer = joined("new", called: "Cy")
    letting_in = Server.people.set_role(id_of(k.head_chef, "new"), :cook)
    expect k.head_chef.send(letting_in) fails e and says_taken(e)
    expect k.head_chef.send(Server.people.waiting_count()) == 1

    rename(newcomer, "Bo")
    rename(newcomer, "Gus")
    rename(k.di, "Gus")
    expect k.head_chef.send(letting_in) fails e and says_taken(e)
    rename(newcomer, "Cy R")
    k.head_chef.send(letting_in)
    expect newcomer.send(Server.account.me()).role is :cook
  })
}

test "someone who was turned away holds no name, and giving them a role is a letting-in" {
  play(() => {
    (chef, (di, _), _) = (signed_in("admin"), invited("Di"), joined("new", called: "Flo"))
    chef.send(Server.people.set_disabled(id_of(chef, "new"), true))
    rename(di, "Flo")
    expect chef.send(Server.people.set_role(id_of(chef, "new"), :cook)) fails e and says_taken(e)
  })
}

test "a head chef who is added by the settings gets the first name that's free" {
  play(() => {
    _ = joined("mal", called: "Head chef 2")
    start(["ADMIN_EMAIL=second@example.com"])
    me = signed_in("second").send(Server.account.me())
    expect me.name == "Head chef 2" and me.role is :head_chef

    rename(invited("Di").0, "HEAD  CHEF 3")
    start(["ADMIN_EMAIL=third@example.com"])
    expect own_name(signed_in("third")) == "Head chef 4"
  })
}

// ## Generated crews

// Each spelling has the name that a reader would take it for.
table Spelling | text: Str                      | reads_as: Str {
  plain        | "Zoë K"                        | "Zoë K"
  capitals     | "ZOË k"                        | "Zoë K"
  spaced       | "\u{A0}Zoë \u{2003}K "         | "Zoë K"
  padded       | "Z\u{3164}oë \u{2800} K\u{AD}" | "Zoë K"
  split_accent | "Zoe\u{200B}\u{308} K"         | "Zoë K"
  no_accent    | "Zoe K"                        | "Zoe K"
  no_space     | "ZoëK"                         | "ZoëK"
}

// Ann is a cook, Bo and Cy are newcomers, and Di and Ed have no accounts yet.
type Holder = ann | bo | cy
type Guest = di | ed

type Step =
  | rename(Holder, Spelling)
  | give_role(Holder)
  | disable_and_enable(Holder)
  | invite(Guest, Spelling)
  | withdraw(Guest)

type Steps = List<Step> where it.size <= 12

// The model is written from the rule's words, and calls none of the server's code.
test "a step is refused just when two of the crew would share a name" (steps: Steps) {
  set_time_limit(2m)
  play(() => {
    chef = signed_in("admin")
    _ = (invited("ann", :cook), joined("bo", called: "Zoë K"), joined("cy", called: "zoë k"))

    // By address: the name that each has, what it reads as, and whether they're one of the crew.
    var model = Map<Text, (Text, Text, Bool)>()
    model["admin"] = ("Head chef", "Head chef", true)
    model["ann"] = ("ann", "ann", true)
    model["bo"] = ("Zoë K", "Zoë K", false)
    model["cy"] = ("zoë k", "Zoë K", false)
    for step in steps {
      var wanted = copy model
      call = match step {
        :rename(who, name) => {
          wanted[who.name] = (name.text, name.reads_as, model[who.name].2)
          renaming = rename_call(model[who.name].0, name.text)
          signed_in(who.name).new_call(renaming)
        }
        :give_role(who) => {
          wanted[who.name].2 = true
          chef.new_call(Server.people.set_role(id_of(chef, who.name), :diner))
        }
        :disable_and_enable(who) => {
          chef.send(Server.people.set_disabled(id_of(chef, who.name), true))
          chef.new_call(Server.people.set_disabled(id_of(chef, who.name), false))
        }
        :invite(who, name) => {
          wanted[who.name] = (name.text, name.reads_as, true)
          chef.new_call(Server.people.invite(name.text, "{who.name}@example.com", :cook))
        }
        :withdraw(who) => {
          if wanted.swap_remove(who.name) is none { continue }
          chef.new_call(Server.people.withdraw(id_of(chef, who.name)))
        }
      }

      reply = call.send()
      crew_names = wanted.values().filter(it => it.2).map(it => copy it.1)
      if Set.of(crew_names).size == crew_names.size {
        expect reply.status() == 200
        model = wanted
      } else {
        expect reply.contains("name is taken")
      }

      listed = chef.send(Server.people.list())
      expect listed.map(it => (copy it.email, copy it.name, it.role is not :newcomer)).sorted()
        == model.map((who, it) => ("{who}@example.com", copy it.0, it.2)).sorted()
    }
  })
}

// ## At the same moment

test "of those who ask for a name at once, in whatever way, exactly one gets it" {
  set_time_limit(2m)
  play(() => {
    (chef, (ann, _), (cy, _)) = (signed_in("admin"), invited("Ann", :cook), invited("Cy", :cook))
    _ = joined("new", called: "Max")
    claims = [
      ann.new_call(rename_call("Ann", "Max")),
      cy.new_call(rename_call("Cy", "Max")),
      chef.new_call(Server.people.invite("Max", "max@example.com", :cook)),
      chef.new_call(Server.people.set_role(id_of(chef, "new"), :cook)),
    ]

    count = each(2, 4)
    simulate(only: [], () => {
      replies = tasks.map_index(count, i => claims[i].send())
      expect replies.count(reply => reply.status() == 200) == 1
      expect replies.count(reply => reply.contains("name is taken")) == count - 1
      expect crew_called(chef, "Max") == 1
    })
  })
}

test "a newcomer can't take a name at the moment that they're let in" {
  set_time_limit(2m)
  play(() => {
    (chef, newcomer) = (signed_in("admin"), joined("new"))
    sent = [
      chef.new_call(Server.people.set_role(id_of(chef, "new"), :cook)),
      newcomer.new_call(rename_call("new", "Head chef")),
    ]

    simulate(only: [], () => {
      replies = tasks.map_index(2, i => sent[i].send())
      expect replies.count(reply => reply.status() == 200) == 1
      expect crew_called(chef, "Head chef") == 1
    })
  })
}

fn crew_called(chef: TestClient, name: Str) -> Int {
  chef.send(Server.people.list()).count(it => it.name == name and it.role is not :newcomer)
}

// ## Through the page

test "a name that's taken is refused at its field" with test_tabs {
  play(() => {
    k = open_kitchen()
    tab = k.head_chef.open_tab("/account")
    tab.type("Name", "bo")
    tab.click("Save name")
    expect tab.texts(css(".field-error")) == ["That name is taken."]

    tab.visit("/people")
    tab.type("Their name", "bo")
    tab.type("Their email", "new@example.com")
    tab.click("Invite")
    expect tab.texts(css(".field-error")) == ["That name is taken."]
  })
}

test "a chef is told to have a newcomer change their name, who can find where to" with test_tabs {
  play(() => {
    k = open_kitchen()
    (door, office) = (joined("new", called: "Cy").open_tab("/"), k.head_chef.open_tab("/people"))
    office.click("Let new@example.com in as a cook")
    expect office.has_text(css("body"), "Their name is taken. Have them change it")

    door.click("Your menu")
    door.click("Your account")
    door.type("Name", "Cy R")
    door.click("Save name")
    office.click("Let new@example.com in as a cook")
    expect k.head_chef.send(Server.people.waiting_count()) == 0
  })
}
