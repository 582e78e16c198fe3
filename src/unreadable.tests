import test_tabs { css, open_tab }
import server/scenarios { Reply, anonymous }
import ./account { rename_call }
import ./kitchen { Kitchen, bid_call, change_call, detail, lunch, open_kitchen }
import ./main { play }
import ./meal { Terms }
import ./people
import ./posting

with scenarios

// Everywhere that a name, a title or a dish is entered.
table Entry | field: Str {
  rename    | "name"
  join      | "name"
  invite    | "name"
  post      | "title"
  change    | "title"
  bid       | "dish"
}

fn enter(k: Kitchen, entry: Entry, text: Str) -> Reply {
  match entry {
    :rename => k.ann.post_call(rename_call("Ann", text))
    :join => anonymous().post_call(Server.account.join(text, "new@example.com", "a-password", none))
    :invite => k.head_chef.post_call(Server.people.invite(text, "new@example.com", :cook))
    :post => k.head_chef.post_call(Server.posting.post(Terms { ..lunch(), title: text }))
    :change => k.head_chef.post_call(change_call(k.id, lunch(), it => it.title = text))
    :bid => k.ann.post_call(bid_call(k.id, lunch(), 50, text))
  }
}

test "a name, a title or a dish that can't be read is refused at its field" {
  play(() => {
    k = open_kitchen()
    for entry in Entry.all {
      for text in ["\u{3164}", "\u{2800}", "\u{200E}", "\u{202E}oB", "a\nb", "Soup\u{0}"] {
        reply = enter(k, entry, text)
        expect reply.status() == 400 and reply.text_at("field") == entry.field
      }
    }
  })
}

test "accents, other scripts and emoji are welcome" {
  play(() => {
    k = open_kitchen()
    text = each("José", "李", "می\u{200C}نا", "👩\u{200D}🍳 Pho")
    expect enter(k, Entry.all[each(0..Entry.all.size)], text).status() == 200
  })
}

test "a meal's notes can have line breaks" {
  play(() => {
    k = open_kitchen()
    id = k.head_chef.send(Server.posting.post(Terms {
      ..lunch(),
      brief: "No nuts.\nUse the leeks.",
    }))

    expect detail(k.di, id).terms.brief == "No nuts.\nUse the leeks."
  })
}

test "each form shows the refusal at its field" with test_tabs {
  play(() => {
    k = open_kitchen()
    entry = Entry.all[each(0..Entry.all.size)]
    (tab, label, button) = match entry {
      :rename => (k.ann.open_tab("/account"), "Name", "Save name")
      :join => (open_tab("/"), "Name", "Join")
      :invite => (k.head_chef.open_tab("/people"), "Their name", "Invite")
      :post => (k.head_chef.open_tab("/"), "Meal", "Open the bidding")
      :change => (k.head_chef.open_tab("/meals/{k.id}"), "Meal", "Save")
      :bid => (k.ann.open_tab("/meals/{k.id}"), "What you'd cook", "Place bid")
    }

    match entry {
      :rename => {}
      :join => {
        tab.click("Create an account")
        tab.type("Email", "new@example.com")
        tab.type("Password", "a-password")
      }
      :invite => tab.type("Their email", "new@example.com")
      :post => {
        tab.click("Post a meal")
        tab.type("Head count", "8")
        tab.type("Top budget", "60")
      }
      :change => tab.click("Change")
      :bid => tab.type("Your price for the table", "50")
    }

    tab.type(label, "\u{3164}")
    tab.click(button)
    expect tab.attribute(label, "aria-invalid") == "true"
    expect tab.texts(css(".field-error"))
      == ["Type this on one line, in characters that people can read."]
  })
}
