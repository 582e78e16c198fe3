// Names, titles, dishes and reasons in Arabic or Hebrew, among the page's English.
import test_tabs { BrowserTab, css }
import server/scenarios { wait }
import ../share/money { Money }
import ./account { rename_call }
import ./kitchen {
  bid, call_off, change_meal, close_bidding, close_vote, full_table, judge, lunch_for_two, own_id,
  pass_on,
}
import ./main { play }
import ./meal { Terms }
import ./posting
import ./voting

with scenarios, test_tabs

// Where the middle of an element is, from 0 at the left of the one round it to 1 at its right.
fn position(tab: BrowserTab, outer: Str, inner: Str) -> F64 {
  (whole, part) = (tab.bounding_box(css(outer)), tab.bounding_box(css("{outer} {inner}")))
  (part.x + part.width / 2 - whole.x) / whole.width
}

test "a name that reads from right to left stays apart from the figures after it" {
  play(() => {
    k = full_table()
    name = each("علي", "שרה")
    _ = k.ann.send(rename_call("Ann", name))
    bid(k.bo, k.id, 50)
    bid(k.ann, k.id, 45, "מרק")
    wait(5m)
    tab = k.sam.open_tab("/meals/{k.id}")
    tab.resize(375, 800)

    // If the 5 came before the name, the time would start where its line does.
    expect tab.texts(css(".best small")) == ["{name} · 5 minutes ago"]
    expect tab.bounding_box(css(".best time")).x > tab.bounding_box(css(".best small")).x + 10
    expect tab.texts(css(".slate p:last-child")) == ["by {name} · $22.50 a head"]
    expect position(tab, ".slate p:last-child", "bdi") < 0.4

    // U+2068 and U+2069 do in plain text what <bdi> does in markup.
    tab.click("Close the bidding")
    expect tab.has_text(
      css("dialog"),
      "\u{2068}{name}\u{2069} will cook “\u{2068}מרק\u{2069}” for at most $45.00.",
    )

    tab.visit("/")
    expect tab.texts(css(".best .muted")) == ["{name} · 2 bids in all"]
    expect tab.bounding_box(css(".best .muted bdi")).x == tab.bounding_box(css(".best .muted")).x
  })
}

// ## Every screen and question

// The names of Ann, Bo, Cy, Di, Ed, Flo and Sam, and then a title, a dish and a reason.
const names = ["علي", "שרה", "ليلى", "דוד", "عمر", "רותי", "سامي"]
const title = "غداء 2!"
const dish = "מרק (חריף)"
const reason = "لا غاز."

// Such a text can only disturb its neighbors, or lose its own order, if it isn't isolated.
fn expect_isolated(tab: BrowserTab) {
  wait(2s)
  (screen, in_markup) = (tab.texts(css("body")).join(""), tab.texts(css("bdi")))
  expect names.any(name => screen.contains(name))
  for typed in names[..] + [title, dish, reason] {
    in_plain_text = times_in(screen, "\u{2068}{typed}\u{2069}")
    expect (typed, times_in(screen, typed))
      == (typed, in_markup.count(it => it == typed) + in_plain_text)
  }
}

fn times_in(text: Str, part: Str) -> Int { text.split_text(part).list().size - 1 }

fn expect_question_isolated(tab: BrowserTab, button: Str) {
  tab.click(button)
  expect tab.count(css("dialog")) == 1
  expect_isolated(tab)
  tab.click("Cancel")
}

test "every name, title, dish and reason is isolated, from a meal's posting to the standings" {
  set_time_limit(2m)
  play(() => {
    k = full_table()
    for i, person in [k.ann, k.bo, k.cy, k.di, k.ed, k.flo, k.sam] {
      _ = person.send(rename_call(person.send(Server.account.me()).name, names[i]))
    }

    terms = Terms { ..lunch_for_two(), title }
    change_meal(k.sam, k.id, it => it.title = title)
    call_off(k.sam, k.sam.send(Server.posting.post(terms)), reason)
    for i, cook in [copy k.cy, copy k.ann, copy k.bo, copy k.ann] {
      bid(cook, k.id, Money(55 - i), dish)
    }

    tab = k.sam.open_tab("/")
    expect_isolated(tab)
    tab.click(css(".endings a"))
    expect tab.has_text(css(".slate"), reason)
    expect_isolated(tab)
    expect_isolated(k.bo.open_tab("/meals/{k.id}"))
    tab.visit("/meals/{k.id}")
    for button in ["Close the bidding", "Strike the lowest bid", "Remove {names[3]}"] {
      expect_question_isolated(tab, button)
    }

    close_bidding(k.sam, k.id)
    expect_isolated(k.di.open_tab("/meals/{k.id}"))
    wait(5s)
    expect_question_isolated(tab, "Pass it on")
    pass_on(k.head_chef, k.id)
    wait(5s)
    tab.type("Real cost", "54")
    tab.click("Enter the cost")
    expect tab.has_text(css(".form-error"), "is now the cook")
    expect_isolated(tab)

    tab.click("Enter the cost")
    k.di.send(Server.voting.vote(k.id, true))
    wait(5s)
    expect_question_isolated(tab, "Close the vote")
    close_vote(k.sam, k.id)

    // Cy's point for that failure is matched by Ann's for another, so two share the lead.
    other_id = k.sam.send(Server.posting.post(terms))
    bid(k.ann, other_id, 50, dish)
    bid(k.bo, other_id, 45, dish)
    judge(k.sam, other_id, 46, [])
    for path in [
      "/meals/{k.id}",
      "/",
      "/standings",
      "/standings/{own_id(k.cy)}",
      "/history",
      "/people",
    ] {
      tab.visit(path)
      expect_isolated(tab)
    }
  })
}
