// Plays generated steps on one meal's table, and compares what people are shown with a plain model.
// The model is written from NOTES.md. It keeps two lists, and hands each freed seat on.
import server/scenarios { TestClient, move_clock, wait }
import ./board
import ./kitchen {
  Kitchen, bid_call, call_off, change_call, close_bidding, detail, enter_cost, lowest_seen, lunch,
  march, open_kitchen, own_id, table_at,
}
import ./main { play }
import ./meal { Terms }
import ./passing_on
import ./seating
import ./voting

// Ann and Bo are cooks, Di and Ed are diners, and Sam is the sous chef.
table Person | shown: Str {
  ann        | "Ann"
  bo         | "Bo"
  di         | "Di"
  ed         | "Ed"
  sam        | "Sam"
}

type Seats = Int where 1 <= it <= 4

type Step =
  | ask(Person)
  | leave(Person)
  | add(chef: Person, guest: Person)
  | remove(chef: Person, guest: Person)
  | resize(Seats)
  | move_day(Seats)
  | midnight
  | pass_on(chef: Person)
  | vote(Person)

type Steps = List<Step> where it.size <= 8
type Phase = no_bids | bidding | cooking | closed

data Model {
  phase: Phase = :no_bids,
  cook: Person = :ann,
  day: Int = 1,
  today: Int = 1,
  seats: Int = 2,
  seated: List<Person> = [],
  waiting: List<Person> = [],
  is_voting: Bool = false,
  voted: List<Person> = [],
}

fn Model.fill_seats(edit self) {
  while @seated.size < @seats and not @waiting.is_empty() { @seated.push(@waiting.remove(0)) }
}

fn Model.take_off(edit self, guest: Person) {
  @seated.retain(it => it != guest)
  @waiting.retain(it => it != guest)
  @fill_seats()
}

// Returns whether the step is accepted. Ann wins the bidding, and Bo is the only other bidder.
fn Model.apply(edit self, step: Step) -> Bool {
  match step {
    :ask(guest) | :add(:sam, guest) => {
      if @phase is :closed or (@phase is :cooking and guest == @cook) { return false }
      if @seated.has(guest) or @waiting.has(guest) { return true }
      if @seated.size < @seats { @seated.push(guest) } else { @waiting.push(guest) }
    }
    :leave(guest) if @phase is :cooking and guest == @cook => return false
    :leave(guest) | :remove(:sam, guest) => {
      if @phase is :closed { return false }
      @take_off(guest)
    }
    :add(_, _) | :remove(_, _) => return false
    :resize(seats) => {
      if @phase is not :no_bids or seats < @seated.size { return false }
      @seats = seats
      @fill_seats()
    }
    :move_day(seats) => {
      if @phase is not :no_bids or 3 - @day < @today { return false }
      self = Model { day: 3 - @day, today: @today, seats }
    }
    :midnight => @today += 1
    :pass_on(chef) => {
      if chef is not :sam or @phase is not :cooking or @cook is :bo { return false }
      @cook = :bo
      @take_off(:bo)
    }
    :vote(voter) => {
      if not @is_voting or not @seated.has(voter) { return false }
      @voted.push(voter)
    }
  }

  true
}

fn Model.terms(self) -> Terms { Terms { ..lunch(@day), head_count: @seats } }

fn client(k: Kitchen, person: Person) -> TestClient {
  copy [k.ann, k.bo, k.di, k.ed, k.sam][Int(person)]
}

fn send(k: Kitchen, was: Terms, step: Step) -> Int {
  match step {
    :ask(guest) => client(k, guest).post_call(Server.seating.ask(k.id)).status()
    :leave(guest) => client(k, guest).post_call(Server.seating.leave(k.id)).status()
    :add(chef, guest) =>
      client(k, chef).post_call(Server.seating.add(k.id, own_id(client(k, guest)))).status()
    :remove(chef, guest) =>
      client(k, chef).post_call(Server.seating.remove(k.id, own_id(client(k, guest)))).status()
    :resize(seats) => k.sam.post_call(change_call(k.id, was, it => it.head_count = seats)).status()
    :move_day(seats) => {
      moving = change_call(k.id, was, it => {
        it.day = march(3 - was.day.day)
        it.head_count = seats
      })

      k.sam.post_call(moving).status()
    }
    :midnight => {
      move_clock(24h)
      200
    }
    :pass_on(chef) => {
      // With no bid to have seen, there's no request to send.
      if detail(k.cy, k.id).bids.is_empty() { return 400 }
      client(k, chef).post_call(Server.passing_on.pass(k.id, lowest_seen(k.cy, k.id))).status()
    }
    :vote(voter) => client(k, voter).post_call(Server.voting.vote(k.id, true)).status()
  }
}

fn play_steps(k: Kitchen, edit model: Model, steps: [Step]) {
  for step in steps {
    // By the 3rd, both of the meal's possible days have passed.
    if step is :midnight and model.today == 3 { continue }
    status = send(k, model.terms(), step)
    expect status < 500 and (status == 200) == model.apply(step)
    expect table_at(k.cy, k.id) == (names(model.seated) + ["|"] + names(model.waiting)).join(" ")
  }

  shown = detail(k.cy, k.id)
  expect shown.table?.free_seats == model.seats - model.seated.size
  expect shown.yet_to_vote == names(model.seated.filter(it => not model.voted.has(it))).sorted()
  for person in Person.all {
    for ticket in client(k, person).send(Server.board.get()).in_play {
      seats = ticket.seats else panic("it has a table")
      expect (seats.taken, seats.waiting) == (model.seated.size, model.waiting.size)
      expect (seats.own_place == some(:seated)) == model.seated.has(person)
      expect (seats.own_place == some(:waiting)) == model.waiting.has(person)
      expect (ticket.cue is :vote)
        == (model.is_voting and model.seated.has(person) and not model.voted.has(person))
    }
  }
}

fn names(people: [Person]) -> List<Text> { people.map(it => Text(it.shown)) }

// Some people ask first, so that most tables fill up.
test "the server agrees with a plain model of the table" (
  first: [Person; 4],
  rounds: [Steps; 4],
  is_passed_on: Bool,
  is_called_off: Bool,
) with scenarios {
  set_time_limit(5m)
  play(() => {
    k = open_kitchen(seats: 2)
    var model = Model {}
    play_steps(k, edit model, first.map(it => Step.ask(it)) + rounds[0])

    k.bo.send(bid_call(k.id, model.terms(), 50))
    k.ann.send(bid_call(k.id, model.terms(), 45))
    model.phase = :bidding
    play_steps(k, edit model, rounds[1])

    close_bidding(k.sam, k.id)
    model.phase = :cooking
    model.take_off(:ann)
    if is_passed_on { play_steps(k, edit model, [:pass_on(:sam)]) }
    play_steps(k, edit model, rounds[2])

    wait(24h)
    if is_called_off {
      call_off(k.sam, k.id, "No gas")
      model.phase = :closed
    } else if model.seated.is_empty() {
      expect enter_cost(k.sam, k.id, 40) fails e and e.message.starts_with("Nobody is seated.")
    } else {
      enter_cost(k.sam, k.id, 40)
      model.phase = :closed
      model.is_voting = true
    }

    play_steps(k, edit model, rounds[3])
  })
}
