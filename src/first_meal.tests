import test_tabs { css, open_tab }
import server/scenarios { wait }
import ./account { join_by_form, sign_in_by_form }
import ./main { play }

test "a new bistro takes its first meal to a verdict, as README.md tells it to"
    with scenarios, test_tabs {
  play(() => {
    (chef, ann) = (open_tab("/"), open_tab("/", browser: "private"))
    sign_in_by_form(chef, "admin", "a-password")
    join_by_form(ann, "Ann")
    chef.click("People")
    chef.click(css("button", text: "Let in as cook"))

    chef.click("Board")
    chef.click("Post a meal")
    chef.type("Meal", "Lunch")
    chef.type("Head count", "2")
    chef.type("Top budget", "60")
    chef.click("Open the bidding")
    chef.click("Take a seat")

    wait(15s)
    ann.click("Lunch")
    ann.type("What you'd cook", "dal")
    ann.type("Your price for the table", "45")
    ann.click("Place bid")

    wait(5s)
    chef.click("Close the bidding")
    chef.click("Close it")
    chef.type("Real cost", "40")
    chef.click("Enter the cost")
    chef.click("Yes, it was")
    chef.click("Close the vote")
    chef.click("Give the verdict")
    chef.click("Standings")
    expect chef.texts(css(".slate p")) == ["Top of the kitchen", "Ann", "20 points"]
  })
}
