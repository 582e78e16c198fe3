import ./kitchen { bid_of, lunch }
import ./meal { Verdict }

// The budget is $60. Bo bids twice, and so does Ann, who wins at $45. Cy's bid was struck.
fn judged_meal(cost: Money, yes: Int, no: Int) -> Meal {
  Meal {
    terms: lunch(),
    posted_by: "sam",
    stage: :settled(Verdict { cost, tally: Tally { yes, no } }),
    bids: [bid_of("bo", 58), bid_of("ann", 55), bid_of("bo", 50), bid_of("ann", 45)],
    struck: [bid_of("cy", 4)],
  }
}

fn scores(judged: Meal) -> Text {
  ["ann", "bo", "cy"].map(id => points_for(judged, id).text()).join(" ")
}

test "a success earns the cook the budget less the real cost" {
  expect scores(judged_meal(42.5, 3, 2)) == "17.50 0.00 0.00"
  expect scores(judged_meal(45, 1, 0)) == "15.00 0.00 0.00"
  expect scores(judged_meal(0, 1, 0)) == "60.00 0.00 0.00"
}

test "a cent over, a tie or no votes is a failure, and each rival gets one point" {
  failed = each(judged_meal(45.01, 5, 0), judged_meal(40, 2, 2), judged_meal(40, 0, 0))
  expect scores(failed) == "0.00 1.00 0.00"
}

test "each bidder is listed once" { expect bidders(judged_meal(40, 1, 0)) == ["ann", "bo"] }
