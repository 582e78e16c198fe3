// Who is lowest on a meal and who cooks it, under the same names as in src/meal.stet.
import ../../src/meal_detail { MealDetail }
import ../../src/shown_bid { ShownBid }

// The server sends the bids from the lowest up.
pub fn lowest_bid(meal: MealDetail) -> read ShownBid? { meal.bids.first() }

pub fn is_lowest_bidder(meal: MealDetail, id: Str) -> Bool { lowest_bid(meal)?.cook_id == id }

// The lowest bidder only becomes the cook when the bidding closes.
pub fn is_cooked_by(meal: MealDetail, id: Str) -> Bool {
  meal.stage is :cooking | :voting(_) | :settled(_) and is_lowest_bidder(meal, id)
}
