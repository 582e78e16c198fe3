import test_tabs { css }
import server/scenarios
import ./account { signed_in }
import ./kitchen { open_kitchen, play_a_month }
import ./main { play }

with scenarios, test_tabs

test "past meals are listed newest first, with their figures, and can be searched" {
  play(() => {
    play_a_month(open_kitchen())
    tab = signed_in("cy").open_tab("/history")
    expect tab.texts(css("tbody td")).chunks(8).map(cells => cells.join("|")) == [
      "Pie|Apr 1, 2027|Cy|$60.00|$50.00|$49.25|1 of 1|Success",
      "Lunch|Mar 31, 2027||$60.00||||Called off",
      "Stew|Mar 31, 2027|Ann|$60.00|$40.00|$64.00|1 of 1|Failed",
      "Tacos|Mar 3, 2027|Bo|$60.00|$50.00|$41.00|1 of 2|Failed",
      "Dal|Mar 2, 2027|Ann|$60.00|$45.00|$42.50|2 of 3|Success",
    ]

    tab.type("Search", "taco")
    tab.click("Tacos")
    expect tab.is_visible("cooked by Bo")
  })
}

test "a meal that's still in play isn't in the history" {
  play(() => {
    expect open_kitchen().di.open_tab("/history").is_visible("No meal has had its verdict yet.")
  })
}
