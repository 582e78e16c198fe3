// The contest's rules, each about one row as it `was` before a change and is `now`. A row is none
// before it's added, and after it's removed. `State.rules` holds every change to these.
//
// They don't call access.stet, so that a slip there can't also loosen the rule that would catch it.
// The helpers that both use, for roles, names, seats and the lowest bid, have claims of their own.
import server/private_rows { Private }
import server/saved_state { Tx }
import ../share/bid_limit { max_bids_per_cook }
import ../share/readable { is_readable }
import ./ballot_box
import ./crew
import ./meal { Ballot, Meal }
import ./roles
import ./state { State, UserName }

// ## Names

// A name that doesn't change isn't judged, since saved data may have two of the crew who share one.
pub fn has_own_name(id: Str, was: UserName?, now: UserName?, db: State, tx: Tx) -> Bool {
  name = now else return true
  was == now or not crew.has(tx.members, id) or not crew.is_taken(db, tx.members, name, id)
}

pub fn has_readable_name(was: UserName?, now: UserName?) -> Bool {
  name = now else return true
  was == now or is_readable(name)
}

// ## Meals

// What the code takes for granted of any saved meal. `State.invariants` has this one.
pub fn is_sound(saved: Meal) -> Bool {
  claim result
    == ((every i, bid in saved.bids {
      every j in 0..i { bid.amount < saved.bids[j].amount }
    })
      and (every bid in saved.bids { bid.amount <= saved.terms.budget })
      and (saved.stage is :bidding | :called_off(_) or not saved.bids.is_empty()))

  for i, bid in saved.bids {
    if bid.amount > saved.terms.budget { return false }
    if i > 0 and bid.amount >= saved.bids[i - 1].amount { return false }
  }

  saved.stage is :bidding | :called_off(_) or not saved.bids.is_empty()
}

pub fn stays_sound(was: Meal?, now: Meal?) -> Bool {
  after = now else return true
  is_sound(after) or (was is some(before) and not is_sound(before))
}

pub fn is_posted_by_chef(was: Meal?, now: Meal?, tx: Tx) -> Bool {
  posted = now else return true
  if was is some(before) { return posted.posted_by == before.posted_by }
  roles.is_chef(tx.role)
    and posted.posted_by == tx.user_id
    and posted.stage is :bidding
    and posted.bids.is_empty()
    and posted.struck.is_empty()
    and posted.table == some([])
}

pub fn keeps_terms_under_bids(was: Meal?, now: Meal?) -> Bool {
  (some(before), some(after)) = (was, now) else return true
  after.terms == before.terms or (before.bids.is_empty() and after.bids.is_empty())
}

pub fn has_fair_bids(was: Meal?, now: Meal?, tx: Tx) -> Bool {
  (some(before), some(after)) = (was, now) else return true
  if after.bids == before.bids { return after.struck == before.struck }
  if before.stage is :cooking { return is_passed_on(before, after, tx) }
  before.stage is :bidding
    and (is_one_new_bid(before, after, tx) or is_one_strike(before, after, tx))
}

fn is_one_new_bid(before: Meal, after: Meal, tx: Tx) -> Bool {
  bid = after.bids.last() else return false
  after.bids[..after.bids.size - 1] == before.bids[..]
    and after.struck == before.struck
    and roles.is_cook(tx.role)
    and bid.cook_id == tx.user_id
    and bid.amount <= after.terms.budget
    and before.bids.all(earlier => bid.amount < earlier.amount)
}

fn is_one_strike(before: Meal, after: Meal, tx: Tx) -> Bool {
  bid = before.bids.last() else return false
  before.bids[..before.bids.size - 1] == after.bids[..]
    and after.struck == before.struck + [bid]
    and is_impartial_chef(before, tx)
}

fn is_passed_on(before: Meal, after: Meal, tx: Tx) -> Bool {
  lowest = before.lowest_bid() else return false
  after.stage is :cooking
    and not after.bids.is_empty()
    and after.bids == before.bids.filter(bid => bid.cook_id != lowest.cook_id)
    and after.struck == before.struck + before.bids.filter(bid => bid.cook_id == lowest.cook_id)
    and is_impartial_chef(before, tx)
}

// `has_fair_bids` says that a new bid is its author's own, so only theirs need counting.
pub fn keeps_to_bid_limit(was: Meal?, now: Meal?, tx: Tx) -> Bool {
  (some(before), some(after)) = (was, now) else return true
  after.bids.size <= before.bids.size
    or after.bids.count(bid => bid.cook_id == tx.user_id) <= max_bids_per_cook
}

// Only what's new is judged, since a saved meal may have a title or a dish that would be refused.
pub fn has_readable_title(was: Meal?, now: Meal?) -> Bool {
  after = now else return true
  was?.terms.title == after.terms.title or is_readable(after.terms.title)
}

// `has_fair_bids` says that a new bid is the last.
pub fn has_readable_dish(was: Meal?, now: Meal?) -> Bool {
  (some(before), some(after)) = (was, now) else return true
  bid = after.bids.last() else return true
  after.bids.size <= before.bids.size or is_readable(bid.dish)
}

pub fn is_run_by_impartial_chef(was: Meal?, now: Meal?, tx: Tx) -> Bool {
  (some(before), some(after)) = (was, now) else return true
  (after.stage == before.stage and after.terms == before.terms) or is_impartial_chef(before, tx)
}

fn is_impartial_chef(saved: Meal, tx: Tx) -> Bool {
  roles.is_chef(tx.role) and saved.bids.all(bid => bid.cook_id != tx.user_id)
}

pub fn moves_forward(was: Meal?, now: Meal?) -> Bool {
  before = was else return true
  after = now else return false
  match (before.stage, after.stage) {
    (:bidding, :cooking) => not after.bids.is_empty()
    (:cooking, :voting(_)) => not after.seated().is_empty()
    (:voting(_), :voting(_)) => true
    (:bidding | :cooking, :called_off(_)) => true
    (:voting(cost), :settled(verdict)) => verdict.cost == cost
    (:settled(_) | :called_off(_), _) => after == before
    (from, to) => from == to
  }
}

// A new day empties the line. Closing the bidding or passing the meal on takes the new cook out of
// it. Otherwise it only changes while the table is open, as one person joins its end or leaves it.
pub fn has_fair_line(was: Meal?, now: Meal?, tx: Tx) -> Bool {
  (some(before), some(after)) = (was, now) else return true
  (some(line), some(next)) = (before.table, after.table) else return after.table == before.table
  if after.terms.day != before.terms.day { return before.stage is :bidding and next.is_empty() }
  if after.stage is :cooking and (before.stage is :bidding or after.bids != before.bids) {
    return next == line.filter(id => not after.is_cooked_by(id))
  }

  if next == line { return after.terms.head_count >= before.seated().size }
  before.stage is :bidding | :cooking
    and after.stage == before.stage
    and after.terms == before.terms
    and (is_one_arrival(before, next, tx) or is_one_departure(before, next, tx))
}

fn is_one_arrival(before: Meal, next: [Text], tx: Tx) -> Bool {
  id = next.last() else return false
  next[..next.size - 1] == before.line()
    and not before.line().has(id)
    and not before.is_cooked_by(id)
    and ((id == tx.user_id and roles.is_let_in(tx.role))
      or (is_impartial_chef(before, tx) and could_ask(id, tx)))
}

fn could_ask(id: Str, tx: Tx) -> Bool {
  member = tx.members.get(id) else return false
  roles.is_let_in(member.role) and not member.disabled and not member.invited
}

fn is_one_departure(before: Meal, next: [Text], tx: Tx) -> Bool {
  id = before.line().first_where(it => not next.has(it)) else return false
  next == before.line().filter(other => other != id)[..]
    and (id == tx.user_id or is_impartial_chef(before, tx))
}

// ## Ballots

pub fn is_fair_vote(voted_on: Meal?, voter_id: Str, now: Private<Ballot>?, tx: Tx) -> Bool {
  (some(served), some(ballot)) = (voted_on, now) else return false
  served.stage is :voting(_)
    and roles.is_let_in(tx.role)
    and voter_id == tx.user_id
    and ballot.owner == tx.user_id
    and served.lowest_bid()?.cook_id != tx.user_id
    and (served.table is none or served.seated().has(tx.user_id))
}

// This opens the ballots, so main.stet only lets `State.rules` call it.
pub fn has_true_count(id: Str, was: Meal?, now: Meal?, ballots: ballot_box.Ballots) -> Bool {
  :settled(verdict) = (now else return true).stage else return true
  was == now or verdict.tally == ballot_box.count(ballots, id)
}
