import test_tabs { css }
import server/scenarios
import ./kitchen { bid, bids_on, close_bidding, open_kitchen, strike_bid }
import ./main { play }

with scenarios

test "a struck bid stays on show, and the one before it is the best again" with test_tabs {
  play(() => {
    k = open_kitchen()
    bid(k.ann, k.id, 55)
    bid(k.bo, k.id, 4.8)
    office = k.head_chef.open_tab("/meals/{k.id}")
    office.click("Strike the lowest bid")
    office.click("Strike it")
    expect office.texts(css(".struck li")) == ["Struck by a chef: Bo's bid of $4.80"]
    bid(k.bo, k.id, 48)
    expect bids_on(k.di, k.id) == ["Bo 48.00", "Ann 55.00"]
    close_bidding(k.head_chef, k.id)
    expect strike_bid(k.head_chef, k.id) fails e and e.message == "The bidding has closed."
  })
}
