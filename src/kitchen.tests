// Helpers that the scenes share.
import calls { ExportCall, Seen }
import time
import server/scenarios { TestClient }
import ../share/money { Money }
import ./account { signed_in }
import ./bidding { Offer }
import ./meal { Terms }
import ./meal_detail { MealDetail, ShownBid }
import ./people { invited }
import ./posting
import ./closing
import ./costing
import ./voting

// Every scene starts on Monday, March 1, 2027.
pub fn march(day: Int) -> time.Date { time.Date.of(2027, 3, day) else panic("not in March") }

pub fn lunch(day: Int = 1) -> Terms {
  Terms { title: "Lunch", day: march(day), head_count: 8, budget: 60, brief: "" }
}

// Ann, Bo and Cy are cooks, and Di is a diner. `id` is today's lunch, whose top budget is $60.
pub data Kitchen {
  chef: TestClient,
  ann: TestClient,
  bo: TestClient,
  cy: TestClient,
  di: TestClient,
  id: Text,
}

pub fn open_kitchen() -> Kitchen {
  chef = signed_in("admin")
  (ann, bo, cy) = (invited("Ann", :cook).0, invited("Bo", :cook).0, invited("Cy", :cook).0)
  id = chef.send(Server.posting.post(lunch()))
  Kitchen { chef, ann, bo, cy, di: invited("Di").0, id }
}

pub fn detail(viewer: TestClient, id: Str) -> MealDetail { viewer.send(Server.meal_detail.get(id)) }

pub fn bid_call(id: Str, terms: Terms, amount: Money, dish: Str = "Soup") -> ExportCall<()> {
  Server.bidding.place(id, Seen.of(terms), Offer { amount, dish })
}

pub fn bid(cook: TestClient, id: Str, amount: Money, dish: Str = "Soup") {
  cook.send(bid_call(id, detail(cook, id).terms, amount, dish))
}

// The standing bids from the lowest up, each as "Ann 45.00".
pub fn bids_on(viewer: TestClient, id: Str) -> List<Text> {
  detail(viewer, id).bids.map(shown => "{shown.cook} {shown.amount}")
}

pub fn lowest_seen(viewer: TestClient, id: Str) -> Seen<ShownBid> {
  Seen.of(detail(viewer, id).bids[0])
}

pub fn close_bidding(chef: TestClient, id: Str) {
  chef.send(Server.closing.close_bidding(id, lowest_seen(chef, id)))
}

pub fn promote(head_chef: TestClient, cook: TestClient) {
  head_chef.send(Server.people.set_role(cook.send(Server.account.me()).id, :sous_chef))
}

// Has the cook win the meal with this bid, and opens its vote.
pub fn serve(chef: TestClient, cook: TestClient, id: Str, amount: Money, cost: Money) {
  bid(cook, id, amount)
  close_bidding(chef, id)
  chef.send(Server.costing.enter(id, cost))
}

pub fn close_vote(chef: TestClient, id: Str) {
  :voting(cost) = detail(chef, id).stage else panic("the vote isn't open")
  chef.send(Server.voting.close(id, Seen.of(cost)))
}
