import ./kitchen { lunch }

test "an old meal only gets a table if it's being bid on or cooked, and keeps all else" (
  stage: Stage,
  bids: List<Bid>,
  struck: List<Bid>,
) {
  upgraded = Meal.upgrade(MealV1 { terms: lunch(), posted_by: "sam", stage, bids, struck })
  expect upgraded == Meal {
    terms: lunch(),
    posted_by: "sam",
    stage,
    bids,
    struck,
    table: match stage {
      :bidding | :cooking => some([])
      :voting(_) | :settled(_) | :called_off(_) => none
    },
  }
}
