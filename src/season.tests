// Plays generated meals on the real server, and compares what everyone is shown with a plain model.
// The model is written from NOTES.md, in cents, and calls none of the server's code or its specs.
import time
import server/scenarios { TestClient, kill, start, wait }
import ../share/money { Money }
import ./account { signed_in }
import ./cooks
import ./history
import ./kitchen {
  bid, bid_call, call_off, close_bidding, close_vote, detail, enter_cost, lowest_seen, lunch, sit,
  strike_bid,
}
import ./main { play }
import ./meal { Terms }
import ./passing_on
import ./people { invited }
import ./periods { Period }
import ./posting
import ./standings
import ./voting

// Ann, Bo and Cy are cooks, and Di is a diner.
type Person = ann | bo | cy | di

// There are few amounts, so that they often tie. The budget is $60.
table Amount  | cents: Int {
  low         | 4500
  a_cent_more | 4501
  high        | 5000
  budget      | 6000
  over        | 6001
}

// The standings are read on April 1.
table Day  | month: Int | of_month: Int {
  march_1  | 3          | 1
  march_31 | 3          | 31
  april_1  | 4          | 1
}

type Move = bid(Person, Amount) | strike
type End = verdict | called_off | still_voting
type Moves = List<Move> where it.size <= 6
type Passes = Int where 0 <= it <= 3
type Guests = List<Person> where it.size <= 5
type Votes = List<(Person, Bool)> where it.size <= 5

// Ann opens the bidding at the top budget, so that most meals get cooked. Each meal is for two,
// and Di asks for a seat after its `guests`, so that someone is seated. Once the bidding has
// closed, the chef tries `passes` times to pass it on.
data Plan {
  day: Day,
  guests: Guests,
  moves: Moves,
  passes: Passes,
  cost: Amount,
  votes: Votes,
  end: End,
}

type Plans = List<Plan> where it.size <= 4

data ModelMeal {
  id: Text,
  plan: Plan,
  bids: List<(Person, Int)> = [],
  is_judged: Bool = false,
  is_success: Bool = false,
}

test "the server agrees with a plain model of the contest" (plans: Plans) with scenarios {
  set_time_limit(5m)
  play(() => {
    ids = Person.all.map(it => invited(it.name, if it is :di { :diner } else { :cook }).1)
    var model = plans.map(plan => bid_on(plan))
    wait(24h * 31)
    for edit meal in model { finish(edit meal) }
    kill()
    start([])

    viewer = signed_in("di")
    for period in Period.all {
      judged = model.filter(
        it => it.is_judged and match period {
          :this_month => it.plan.day.month == 4
          :last_month => it.plan.day.month == 3
          :all_time => true
        }
      )

      shown = viewer.send(Server.standings.get(period))
      expect shown.cooks.map(it => (it.place, copy it.cook, it.score.points.units))
        == ranking(judged)
      expect shown.served == judged.size and shown.successes == judged.count(it => it.is_success)
      expect shown.saved.units == judged.sum(it => 6000 - it.plan.cost.cents)
    }

    for person in Person.all {
      entered = model.filter(it => it.is_judged and has_bid(it, person))
      record = viewer.send(Server.cooks.record(ids[Int(person)]))
      expect record.entries.map(it => (copy it.meal.id, it.points.units)).sorted()
        == entered.map(it => (copy it.id, points(it, person))).sorted()
    }

    past = viewer.send(Server.history.list())
    over = model.filter(it => it.is_judged or it.plan.end is :called_off)
    expect past.map(it => (copy it.id, it.ending is :success)).sorted()
      == over.map(it => (copy it.id, it.is_success)).sorted()
  })
}

// Posts the meal and plays its bidding.
fn bid_on(plan: Plan) -> ModelMeal {
  chef = signed_in("admin")
  day = time.Date.of(2027, plan.day.month, plan.day.of_month) else panic("that's a date")
  terms = Terms { ..lunch(), day, head_count: 2 }
  var meal = ModelMeal { id: chef.send(Server.posting.post(terms)), plan }
  for move in [Move.bid(:ann, :budget)] + plan.moves {
    match move {
      :bid(person, amount) => {
        is_allowed = person is not :di and amount.cents < (meal.bids.last()?.1 else 6001)
        reply =
          signed_in(person.name).post_call(bid_call(meal.id, terms, Money.units(amount.cents)))
        expect (reply.status() == 200) == is_allowed
        if is_allowed { meal.bids.push((person, amount.cents)) }
      }
      :strike => if meal.bids.pop() is not none { strike_bid(chef, meal.id) }
    }
  }

  expect detail(chef, meal.id).bids.map(it => (copy it.cook, it.amount.units))
    == meal.bids.reversed().map(((person, cents)) => (Text(person.name), cents))
  meal
}

fn finish(edit meal: ModelMeal) {
  chef = signed_in("admin")
  if meal.plan.end is :called_off { return call_off(chef, meal.id, "No gas") }
  if meal.bids.is_empty() { return }
  guests = meal.plan.guests + [Person.di]
  sit(guests.map(guest => signed_in(guest.name)), meal.id)
  close_bidding(chef, meal.id)
  cooks_so_far = try_passes(chef, edit meal)
  lowest = meal.bids[meal.bids.size - 1].1

  var seated = List<Person>()
  for guest in guests {
    if not cooks_so_far.has(guest) and not seated.has(guest) and seated.size < 2 {
      seated.push(guest)
    }
  }

  enter_cost(chef, meal.id, Money.units(meal.plan.cost.cents))

  var votes = Map<Person, Bool>()
  for (voter, approves) in meal.plan.votes {
    reply = signed_in(voter.name).post_call(Server.voting.vote(meal.id, approves))
    expect (reply.status() == 200) == seated.has(voter)
    if seated.has(voter) { votes[voter] = approves }
  }

  if meal.plan.end is :still_voting { return }
  close_vote(chef, meal.id)
  meal.is_judged = true
  meal.is_success =
    meal.plan.cost.cents <= lowest and 2 * votes.count((_, approves) => approves) > votes.size
}

// Returns everyone who has been the meal's cook, and so has lost their place at its table.
fn try_passes(chef: TestClient, edit meal: ModelMeal) -> List<Person> {
  var cooks_so_far: List<Person> = [meal.bids[meal.bids.size - 1].0]
  for _ in 0..meal.plan.passes {
    rest = meal.bids.filter(it => not cooks_so_far.has(it.0))
    reply = chef.post_call(Server.passing_on.pass(meal.id, lowest_seen(chef, meal.id)))
    expect (reply.status() == 200) == not rest.is_empty()
    if rest.min_by(it => it.1) is some((next, _)) {
      cooks_so_far.push(next)
      meal.bids = rest
    }
  }

  cooks_so_far
}

fn has_bid(meal: ModelMeal, person: Person) -> Bool { meal.bids.any(it => it.0 == person) }

// In hundredths of a point.
fn points(meal: ModelMeal, person: Person) -> Int {
  is_cook = meal.bids.last()?.0 == person
  if meal.is_success and is_cook { return 6000 - meal.plan.cost.cents }
  if not meal.is_success and not is_cook and has_bid(meal, person) { 100 } else { 0 }
}

// Each bidder's place, name and points.
fn ranking(judged: [ModelMeal]) -> List<(Int, Text, Int)> {
  bidders = Person.all.filter(person => judged.any(it => has_bid(it, person)))
  totals = bidders.map(person => (Text(person.name), judged.sum(it => points(it, person))))
  totals
    .map(((name, total)) => (1 + totals.count(other => other.1 > total), copy name, total))
    .sorted()
}
