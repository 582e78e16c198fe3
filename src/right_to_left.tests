// Names, titles, dishes and reasons in Arabic or Hebrew, among the page's English.
import test_tabs { BrowserTab, css }
import server/scenarios { wait }
import ./account { rename_call }
import ./kitchen { bid, full_bistro }
import ./main { play }

with scenarios, test_tabs

// Where the middle of an element is, from 0 at the left of the one round it to 1 at its right.
fn position(tab: BrowserTab, outer: Str, inner: Str) -> F64 {
  (whole, part) = (tab.bounding_box(css(outer)), tab.bounding_box(css("{outer} {inner}")))
  (part.x + part.width / 2 - whole.x) / whole.width
}

test "a name that reads from right to left stays apart from the figures after it" {
  play(() => {
    b = full_bistro()
    name = each("علي", "שרה")
    _ = b.ann.send(rename_call("Ann", name))
    bid(b.bo, b.id, 50)
    bid(b.ann, b.id, 45, "מרק")
    wait(5m)
    tab = b.sam.open_tab("/meals/{b.id}")
    tab.resize(375, 800)

    // If the 5 came before the name, the time would start where its line does.
    expect tab.texts(css(".best small")) == ["{name} · 5 minutes ago"]
    expect tab.bounding_box(css(".best time")).x > tab.bounding_box(css(".best small")).x + 10
    expect tab.texts(css(".slate p:last-child")) == ["by {name} · $22.50 a head"]
    expect position(tab, ".slate p:last-child", "bdi") < 0.4

    // U+2068 and U+2069 do in plain text what <bdi> does in markup.
    tab.click("Close the bidding")
    expect tab.has_text(
      css("dialog"),
      "\u{2068}{name}\u{2069} will cook “\u{2068}מרק\u{2069}” for at most $45.00.",
    )

    tab.visit("/")
    expect tab.texts(css(".best .muted")) == ["{name} · 2 bids in all"]
    expect tab.bounding_box(css(".best .muted bdi")).x == tab.bounding_box(css(".best .muted")).x
  })
}
