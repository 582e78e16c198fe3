// Helpers that the scenes share.
import calls { Edit, ExportCall, Seen }
import test_tabs { BrowserTab, css }
import time
import server/scenarios { TestClient, wait }
import ../share/money { Money }
import ./account { signed_in }
import ./bidding { Offer }
import ./closing
import ./costing
import ./guards { KnownCook }
import ./meal { Bid, HeadCount, Terms }
import ./meal_detail { MealDetail }
import ./passing_on
import ./people { invited_by }
import ./posting
import ./seating
import ./shown_bid { ShownBid }
import ./standings
import ./striking
import ./voting

// Every scene starts on Monday, March 1, 2027.
pub fn march(day: Int) -> time.Date { time.Date.of(2027, 3, day) else panic("not in March") }

pub fn lunch(day: Int = 1) -> Terms {
  Terms { title: "Lunch", day: march(day), head_count: 8, budget: 60, brief: "" }
}

pub fn lunch_for_two() -> Terms { Terms { ..lunch(), head_count: 2 } }

// Sam is a sous chef, Ann, Bo and Cy are cooks, and Di, Ed and Flo are diners. `id` is today's
// lunch, which Sam has posted with a top budget of $60.
pub data Kitchen {
  head_chef: TestClient,
  sam: TestClient,
  ann: TestClient,
  bo: TestClient,
  cy: TestClient,
  di: TestClient,
  ed: TestClient,
  flo: TestClient,
  id: Text,
}

// Unless the lunch is for fewer, there's a seat for everyone.
pub fn open_kitchen(seats: HeadCount = 8) -> Kitchen {
  head_chef = signed_in("admin")
  sam = invited_by(head_chef, "Sam", :sous_chef)
  ann = invited_by(head_chef, "Ann", :cook)
  bo = invited_by(head_chef, "Bo", :cook)
  cy = invited_by(head_chef, "Cy", :cook)
  di = invited_by(head_chef, "Di", :diner)
  ed = invited_by(head_chef, "Ed", :diner)
  flo = invited_by(head_chef, "Flo", :diner)
  id = sam.send(Server.posting.post(Terms { ..lunch(), head_count: seats }))
  Kitchen { head_chef, sam, ann, bo, cy, di, ed, flo, id }
}

// The lunch is for two. Di and Ed are seated, and Flo is waiting.
pub fn full_table() -> Kitchen {
  k = open_kitchen(seats: 2)
  sit([k.di, k.ed, k.flo], k.id)
  k
}

// At that table, Cy bids $55 for soup, Bo $50 for tacos and Ann $45 for dal. If Ann bids twice, she
// also bids $52 for stew, between the other two.
pub fn three_have_bid(ann_bids_twice: Bool = false) -> Kitchen {
  k = full_table()
  bid(k.cy, k.id, 55, "soup")
  if ann_bids_twice { bid(k.ann, k.id, 52, "stew") }
  bid(k.bo, k.id, 50, "tacos")
  bid(k.ann, k.id, 45, "dal")
  k
}

// The same, once Sam has closed the bidding.
pub fn ann_is_cooking(ann_bids_twice: Bool = false) -> Kitchen {
  k = three_have_bid(ann_bids_twice: ann_bids_twice)
  close_bidding(k.sam, k.id)
  k
}

// Has each of them ask for a seat, in this order.
pub fn sit(guests: [TestClient], id: Str) {
  for guest in guests { guest.send(Server.seating.ask(id)) }
}

pub fn own_id(person: TestClient) -> Text { person.send(Server.account.me()).id }

// Those who are seated and then those who are waiting, as in "Di Ed | Flo".
pub fn table_at(viewer: TestClient, id: Str) -> Text {
  shown = detail(viewer, id).table else return "no table"
  (shown.seated.map(it => copy it.name) + ["|"] + shown.waiting.map(it => copy it.name)).join(" ")
}

pub fn detail(viewer: TestClient, id: Str) -> MealDetail { viewer.send(Server.meal_detail.get(id)) }

// The call that a chef's form makes, if it began from the terms `was`.
pub fn change_call(id: Str, was: Terms, make_edit: fn(edit Terms)) -> ExportCall<Terms> {
  var typed = copy was
  make_edit(edit typed)
  Server.posting.change(id, Edit.of(was, typed))
}

pub fn change_meal(chef: TestClient, id: Str, make_edit: fn(edit Terms)) {
  _ = chef.send(change_call(id, detail(chef, id).terms, make_edit))
}

// A bid as it's saved, for tests that have no server.
pub fn bid_of(cook_id: Str, amount: Money) -> Bid {
  Bid { cook_id, amount, dish: "Soup", at: Moment.epoch() }
}

pub fn bid_call(id: Str, terms: Terms, amount: Money, dish: Str = "Soup") -> ExportCall<()> {
  Server.bidding.place(id, Seen.of(terms), Offer { amount, dish })
}

pub fn bid(cook: TestClient, id: Str, amount: Money, dish: Str = "Soup") {
  cook.send(bid_call(id, detail(cook, id).terms, amount, dish))
}

// The standing bids from the lowest up, each as "Ann 45.00".
pub fn bids_on(viewer: TestClient, id: Str) -> List<Text> {
  detail(viewer, id).bids.map(shown => "{shown.cook} {shown.amount}")
}

pub fn lowest_seen(viewer: TestClient, id: Str) -> Seen<ShownBid> {
  Seen.of(detail(viewer, id).bids[0])
}

pub fn close_bidding(chef: TestClient, id: Str) {
  chef.send(Server.closing.close_bidding(id, lowest_seen(chef, id)))
}

pub fn strike_bid(chef: TestClient, id: Str) {
  chef.send(Server.striking.strike(id, lowest_seen(chef, id)))
}

pub fn pass_on(chef: TestClient, id: Str) {
  chef.send(Server.passing_on.pass(id, lowest_seen(chef, id)))
}

fn cook_in(seen: MealDetail) -> KnownCook { KnownCook { struck_count: seen.struck.size } }

pub fn call_off(chef: TestClient, id: Str, reason: Str) {
  seen = detail(chef, id)
  chef.send(Server.posting.call_off(id, Seen.of(seen.terms), cook_in(seen), reason))
}

pub fn promote(head_chef: TestClient, cook: TestClient) {
  head_chef.send(Server.people.set_role(own_id(cook), :sous_chef))
}

pub fn cost_call(viewer: TestClient, id: Str, cost: Money) -> ExportCall<()> {
  seen = detail(viewer, id)
  seated = seen.table?.seated else []
  Server.costing.enter(id, Seen.of(seated.map(it => copy it.id).sorted()), cook_in(seen), cost)
}

pub fn enter_cost(chef: TestClient, id: Str, cost: Money) { chef.send(cost_call(chef, id, cost)) }

// Has everyone ask for a seat and the cook win the meal with this bid, and opens its vote.
pub fn serve(k: Kitchen, cook: TestClient, id: Str, amount: Money, cost: Money) {
  sit([k.head_chef, k.sam, k.ann, k.bo, k.cy, k.di, k.ed, k.flo], id)
  bid(cook, id, amount)
  close_bidding(k.head_chef, id)
  enter_cost(k.head_chef, id, cost)
}

pub fn close_vote(chef: TestClient, id: Str) {
  :voting(cost) = detail(chef, id).stage else panic("the vote isn't open")
  chef.send(Server.voting.close(id, Seen.of(cost)))
}

// The all-time standings, each as "Ann 20.00".
pub fn points(viewer: TestClient) -> List<Text> {
  viewer.send(Server.standings.get(:all_time)).cooks.map(it => "{it.cook} {it.score.points}")
}

// Plays five more meals, each with a budget of $60, and ends on April 1.
// - March 2: Ann outbids Bo and succeeds, which earns 17.50.
// - March 3: Bo outbids Cy and Ann, and the vote is tied, so they get 1 each.
// - March 31: Ann outbids Bo and overspends, so Bo gets 1. Another meal is called off.
// - April 1: Cy is the only bidder and succeeds, which earns 10.75.
pub fn play_a_month(k: Kitchen) {
  april_1 = march(31).plus_days(1) else panic("that's a date")
  ids = [lunch(2), lunch(3), lunch(31), lunch(31), Terms { ..lunch(), day: april_1 }].map(
    terms => k.head_chef.send(Server.posting.post(terms))
  )
  bid(k.bo, ids[0], 50)
  bid(k.ann, ids[0], 45, "Dal")
  bid(k.cy, ids[1], 58)
  bid(k.ann, ids[1], 56)
  bid(k.cy, ids[1], 54)
  bid(k.bo, ids[1], 50, "Tacos")
  bid(k.bo, ids[2], 44)
  bid(k.ann, ids[2], 40, "Stew")
  bid(k.cy, ids[3], 44)
  bid(k.bo, ids[3], 40)
  call_off(k.head_chef, ids[3], "Closed for the day")
  bid(k.cy, ids[4], 50, "Pie")

  // A session lasts for 30 days, so the voters have to sign in again.
  wait(24h * 31)
  (chef, bo, di) = (signed_in("admin"), signed_in("bo"), signed_in("di"))
  judge(chef, ids[0], 42.5, [(copy chef, true), (copy di, true), (bo, false)])
  judge(chef, ids[1], 41, [(copy chef, true), (copy di, false)])
  judge(chef, ids[2], 64, [(copy di, true)])
  judge(chef, ids[4], 49.25, [(di, true)])
}

// Seats the chef and the voters, and takes the meal from its bidding to its verdict.
pub fn judge(chef: TestClient, id: Str, cost: Money, votes: [(TestClient, Bool)]) {
  close_bidding(chef, id)
  sit([copy chef] + votes.map(it => copy it.0), id)
  enter_cost(chef, id, cost)
  for (voter, approves) in votes { voter.send(Server.voting.vote(id, approves)) }
  close_vote(chef, id)
}

// Presses the button so that the press arrives after someone else's `change`. The scene is played
// twice, since the page either hears of the change before the press, or doesn't.
pub fn press_after(tab: BrowserTab, button: Str, change: fn()) {
  has_heard = each(true, false)
  if not has_heard {
    tab.set_network(:late_request(2s))
    tab.click(button)
  }

  change()
  tab.set_network(:ok)
  wait(5s)
  if has_heard { tab.click(button) }
}

// The ways to leave a screen and come back to it, after which the page may put back what was typed.
pub type Detour = back | link | reload | reload_elsewhere | address_bar | closed_tab

// Leaves the screen of the board's only meal, and returns the tab that shows it again.
pub fn Detour.make(self, person: TestClient, tab: BrowserTab, away: fn()) -> BrowserTab {
  address = tab.address()
  wait(2s)  // for what was typed to be stored
  if self is not :reload | :closed_tab { tab.click("Standings") }
  if self is :closed_tab { tab.close() }
  away()
  wait(2s)
  if self is :reload | :reload_elsewhere { tab.reload() }
  if self is :back | :reload_elsewhere { tab.back() }
  if self is :link {
    for link in ["Board", css(".ticket a")] { tab.click(link) }
  }

  if self is :address_bar { tab.visit(address) }
  returned = if self is :closed_tab { person.open_tab(address) } else { tab }
  wait(2s)
  returned
}
