import test_tabs { css }
import server/scenarios
import ./account { signed_in }
import ./kitchen { open_kitchen, play_a_month }
import ./main { play }

test "a cook's record accounts for each of their points" with scenarios, test_tabs {
  play(() => {
    play_a_month(open_kitchen())
    tab = signed_in("di").open_tab("/standings?period=all_time")
    tab.click("Ann")
    expect tab.texts(css(".stats dd")) == ["18.50", "3", "2", "1"]
    expect tab.texts(css(".ledger small"))
      == ["Cooked it · Mar 31, 2027", "Outbid by Bo · Mar 3, 2027", "Cooked it · Mar 2, 2027"]
    expect tab.texts(css(".earned")) == ["No points", "+1 point", "+17.50 points"]

    // Cy also bid on the meal that was called off.
    tab.back()
    tab.click("Cy")
    expect tab.texts(css(".ledger a")) == ["Pie", "Tacos"]
  })
}
