// Scenes that start on names and text which today's rules would refuse. The store has:
// - admin, the head chef
// - bo and bo2, who are cooks, and bo3, who is still invited, all three called "Bo"
// - di, a diner whose name is just U+3164
// - flo, a newcomer whose name has a line break
// - a $60 meal for March 1, whose title has a U+202E. bo2 has bid $55, and bo has bid $50 with a
//   dish that has a line break.
// - a $60 meal for March 2, with no bids, whose title is just U+2800
import test_tabs { css }
import server/scenarios { TestClient, anonymous, checkpoint }
import ./account { mailed_code, rename_call, signed_in }
import ./board
import ./kitchen { bid, bids_on, detail, judge, own_id, strike_bid }
import ./meal_detail { Guest }
import ./old_data { play_on, returning }
import ./people { id_of }
import ./reset

with scenarios

fn meal_ids(viewer: TestClient) -> List<Text> {
  viewer.send(Server.board.get()).in_play.map(it => copy it.id)
}

test "an old meal goes to its verdict, whatever its title, its dish and its cooks' names" {
  play_on(:before_name_rules, () => {
    (chef, bo, other_bo, di) =
      (returning("admin"), returning("bo"), returning("bo2"), returning("di"))
    id = copy meal_ids(chef)[0]
    bid(other_bo, id, 48)
    bid(bo, id, 46)
    expect bids_on(di, id) == ["Bo 46.00", "Bo 48.00", "Bo 50.00", "Bo 55.00"]
    for _ in 0..2 { strike_bid(chef, id) }

    judge(chef, id, 40, [(copy di, true)])

    over = detail(di, id)
    expect over.terms.title == "Lunch \u{202E}yadot" and over.bids[0].dish == "Fish\npie"
    expect over.voters == ["\u{3164}"]
    expect over.outcome is some(outcome)
      and outcome.awards.map(it => (copy it.cook_id, it.points.units))
        == [(id_of(chef, "bo"), 2000)]
  })
}

test "a cook's form doesn't start from an old dish that would be refused" with test_tabs {
  play_on(:before_name_rules, () => {
    (address, dish) = each(("bo", ""), ("bo2", "Dal"))
    cook = returning(address)
    expect cook.open_tab("/meals/{meal_ids(cook)[0]}").value("What you'd cook") == dish
  })
}

test "a chef changes an old meal's head count, and leaves its title" with test_tabs {
  play_on(:before_name_rules, () => {
    chef = returning("admin")
    tab = chef.open_tab("/meals/{meal_ids(chef)[1]}")
    tab.click("Change")
    tab.type("Head count", "30")
    tab.click("Save")
    expect tab.texts(css(".terms dd")) == ["30", "$60.00"]
  })
}

test "a chef seats the right one of two who share a name" with test_tabs {
  play_on(:before_name_rules, () => {
    (chef, other_bo) = (returning("admin"), returning("bo2"))
    id = copy meal_ids(chef)[0]
    tab = chef.open_tab("/meals/{id}")
    tab.type("Add someone", "bo")
    expect tab.texts(css("[role=option]")) == ["Bo (bo@example.com)", "Bo (bo2@example.com)"]
    tab.click(css("[role=option]", text: "Bo (bo2@example.com)"))
    tab.click("Add")
    expect detail(chef, id).table?.seated == [Guest { id: own_id(other_bo), name: "Bo" }]
  })
}

test "a chef demotes, disables and enables either of two who already share a name" {
  play_on(:before_name_rules, () => {
    (chef, address) = (returning("admin"), each("bo", "bo2"))
    id = id_of(chef, address)
    chef.send(Server.people.set_role(id, :diner))
    chef.send(Server.people.set_disabled(id, true))
    chef.send(Server.people.set_disabled(id, false))
    me = returning(address).send(Server.account.me())
    expect me.name == "Bo" and me.role is :diner
  })
}

test "an old invitation is sent again, and an old newcomer is let in, under their old names" {
  play_on(:before_name_rules, () => {
    (chef, since) = (returning("admin"), checkpoint())
    chef.send(Server.people.invite("Bo", "bo3@example.com", :cook))
    anonymous().send(Server.reset.set_password(mailed_code("bo3", since), "a-password"))
    expect signed_in("bo3").send(Server.account.me()).name == "Bo"

    chef.send(Server.people.set_role(id_of(chef, "flo"), :diner))
    me = returning("flo").send(Server.account.me())
    expect me.name == "Flo\nK" and me.role is :diner
  })
}

test "someone saves their old name as it is, or changes it" with test_tabs {
  play_on(:before_name_rules, () => {
    (address, name) = each(("di", "\u{3164}"), ("bo", "Bo"))
    person = returning(address)
    expect person.send(rename_call(name, name)).name == name
    tab = person.open_tab("/account")
    tab.type("Name", "Ed")
    tab.click("Save name")
    expect person.send(Server.account.me()).name == "Ed"
  })
}
