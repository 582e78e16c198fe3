// Proves that no query or mutation of the contest gives a vote away. Nothing calls this code.
//
// main.stet limits who may open a ballot, but that isn't enough. There are only two ballots that a
// person can cast, so any code could tell them apart with `==`.
import calls { Edit, Seen }
import server/backend { Now, ServerZone, Tx, User }
import server/private_rows { Private }
import ./bidding
import ./bidding { Offer }
import ./board
import ./closing
import ./cooks
import ./costing
import ./guards { KnownCook }
import ./history
import ./meal { Ballot, Cost, Reason, Terms }
import ./meal_detail
import ./meal_detail
import ./passing_on
import ./periods { Period }
import ./posting
import ./seating
import ./shown_bid { ShownBid }
import ./standings
import ./state { State }
import ./striking
import ./voting

type Reply<T, E> = sent(T) | refused(E)

fn reply<T, E>(ask: fn() -> T fails E) -> Reply<T, E> {
  :sent(ask() catch refusal { return :refused(refusal) })
}

// A vote that has been cast, and what it might have been instead.
pub data Secret { meal_id: Text, voter_id: Text, approves: Bool }

// Changes the vote, unless it's the asker's own. Who has voted is no secret, so it adds no ballot.
fn change_vote(edit db: State, secret: Secret, asker_id: Str) {
  claim identical(
    db.ballots.entries().map(row => row.0),
    (old db).ballots.entries().map(row => row.0),
  )

  key = (secret.meal_id, secret.voter_id)
  if asker_id == secret.voter_id or not db.ballots.has(key) { return }
  db.ballots.put(key, Private(secret.voter_id, Ballot { approves: secret.approves }))
}

// ## Queries
// A new one that reads the contest needs a proof of its own here.

pub fn meal_detail_keeps(
  secret: Secret,
  edit db: State,
  user: User,
  now: Now,
  zone: ServerZone,
  id: Text,
) -> ProofOnly<Bool> fails nothing {
  claim result

  before = reply(() => meal_detail.get(user, db, now, zone, id))
  change_vote(edit db, secret, user.id)
  after = reply(() => meal_detail.get(user, db, now, zone, id))
  prove if before is :sent(a) and after is :sent(b) { identical(a.allowed, b.allowed) }
  prove if before is :sent(a) and after is :sent(b) { identical(a.bids, b.bids) }
  prove if before is :sent(a) and after is :sent(b) { identical(a.struck, b.struck) }
  prove if before is :sent(a) and after is :sent(b) { identical(a.table, b.table) }
  prove if before is :sent(a) and after is :sent(b) { identical(a.voters, b.voters) }
  prove if before is :sent(a) and after is :sent(b) { identical(a.yet_to_vote, b.yet_to_vote) }
  prove if before is :sent(a) and after is :sent(b) { identical(a.own_vote, b.own_vote) }
  prove if before is :sent(a) and after is :sent(b) { identical(a.outcome, b.outcome) }
  proof_only(identical(before, after))
}

pub fn board_keeps(
  secret: Secret,
  edit db: State,
  user: User,
  now: Now,
  zone: ServerZone,
) -> ProofOnly<Bool> fails nothing {
  claim result

  before = reply(() => board.get(user, db, now, zone))
  change_vote(edit db, secret, user.id)
  after = reply(() => board.get(user, db, now, zone))
  prove if before is :sent(a) and after is :sent(b) { identical(a.in_play, b.in_play) }
  prove if before is :sent(a) and after is :sent(b) { identical(a.latest, b.latest) }
  prove if before is :sent(a) and after is :sent(b) { identical(a.called_off, b.called_off) }
  proof_only(identical(before, after))
}

pub fn history_keeps(secret: Secret, edit db: State, user: User) -> ProofOnly<Bool> fails nothing {
  claim result

  before = reply(() => history.list(user, db))
  change_vote(edit db, secret, user.id)
  after = reply(() => history.list(user, db))
  proof_only(identical(before, after))
}

pub fn standings_keep(
  secret: Secret,
  edit db: State,
  user: User,
  now: Now,
  zone: ServerZone,
  period: Period,
) -> ProofOnly<Bool> fails nothing {
  claim result

  before = reply(() => standings.get(user, db, now, zone, period))
  change_vote(edit db, secret, user.id)
  after = reply(() => standings.get(user, db, now, zone, period))
  proof_only(identical(before, after))
}

pub fn record_keeps(secret: Secret, edit db: State, user: User, cook_id: Text) -> ProofOnly<Bool>
    fails nothing {
  claim result

  before = reply(() => cooks.record(user, db, cook_id))
  change_vote(edit db, secret, user.id)
  after = reply(() => cooks.record(user, db, cook_id))
  proof_only(identical(before, after))
}

// ## Mutations

// All that can be sent about a meal.
pub type Move =
  | post(Terms)
  | change(Edit<Terms>)
  | call_off(Seen<Terms>, KnownCook, Reason)
  | ask_for_seat
  | leave_table
  | add_guest(Text)
  | remove_guest(Text)
  | bid(Seen<Terms>, Offer)
  | strike_bid(Seen<ShownBid>)
  | close_bidding(Seen<ShownBid>)
  | pass_on(Seen<ShownBid>)
  | enter_cost(Seen<List<Text>>, KnownCook, Cost)
  | correct_cost(Edit<Cost>)
  | vote(Bool)
  | close_vote(Seen<Cost>)

type Result = nothing | id(Text) | terms(Terms) | cost(Cost)

// Makes the move on a copy. Returns the mutation's result, for those that have one.
fn try_move(move: Move, was: State, author: Tx, zone: ServerZone, id: Text) -> Result {
  var db = copy was, tx = copy author

  // allow(lost-edit): What each mutation saves is in its own claims.
  match move {
    :post(terms) => return :id(posting.post(edit db, edit tx, zone, terms))
    :change(terms) => return :terms(posting.change(edit db, edit tx, zone, id, terms))
    :call_off(terms, cook, reason) =>
      posting.call_off(edit db, edit tx, zone, id, terms, cook, reason)
    :ask_for_seat => seating.ask(edit db, edit tx, zone, id)
    :leave_table => seating.leave(edit db, edit tx, zone, id)
    :add_guest(guest_id) => seating.add(edit db, edit tx, zone, id, guest_id)
    :remove_guest(guest_id) => seating.remove(edit db, edit tx, zone, id, guest_id)
    :bid(terms, offer) => bidding.place(edit db, edit tx, zone, id, terms, offer)
    :strike_bid(lowest) => striking.strike(edit db, edit tx, zone, id, lowest)
    :close_bidding(lowest) => closing.close_bidding(edit db, edit tx, zone, id, lowest)
    :pass_on(lowest) => passing_on.pass(edit db, edit tx, zone, id, lowest)
    :enter_cost(seated, cook, cost) => costing.enter(edit db, edit tx, zone, id, seated, cook, cost)
    :correct_cost(cost) => return :cost(costing.correct(edit db, edit tx, zone, id, cost))
    :vote(approves) => voting.vote(edit db, edit tx, zone, id, approves)
    :close_vote(cost) => voting.close(edit db, edit tx, zone, id, cost)
  }

  :nothing
}

// This compares the replies. Closing the vote then saves the totals, which is meant to tell.
pub fn moves_keep(
  secret: Secret,
  edit db: State,
  tx: Tx,
  zone: ServerZone,
  id: Text,
  move: Move,
) -> ProofOnly<Bool> fails nothing {
  claim result

  before = reply(() => try_move(move, db, tx, zone, id))
  change_vote(edit db, secret, tx.user_id)
  after = reply(() => try_move(move, db, tx, zone, id))
  proof_only(identical(before, after))
}
