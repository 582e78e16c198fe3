// Who may see and do what. Queries and mutations ask these functions, and don't test the user
// themselves.
import calls
import time
import server/backend { ServerZone, Staff, Tx, User }
import server/store
import ../share/bid_limit { max_bids_per_cook }
import ./calendar
import ./meal { Meal, Stage }
import ./roles
import ./roles { Role }
import ./state { State }

// Someone whom a chef has let in. Only this module can make one, so nothing that needs one can skip
// the check.
pub check Viewer { pub readonly id: Text, rank: Int } where roles.is_let_in(rank)

pub fn viewer(user: User) -> Viewer {
  claim succeeds == roles.is_let_in(user.role)
  claim if succeeds { result.id == user.id and result.rank == user.role }

  admit(user.id, user.role)
}

// A mutation starts from its Tx, since that's who `State.rules` holds responsible.
pub fn actor(tx: Tx) -> Viewer {
  claim succeeds == roles.is_let_in(tx.role)
  claim if succeeds { result.id == tx.user_id and result.rank == tx.role }

  admit(tx.user_id, tx.role)
}

fn admit(id: Str, rank: Int) -> Viewer {
  if not roles.is_let_in(rank) {
    fail calls.forbidden("A chef has to let you in first.").with_code("not_let_in")
  }

  Viewer { id, rank }
}

// ## Meals

pub fn Viewer.may_post(self) -> Bool { roles.is_chef(@rank) }

pub fn Viewer.check_may_post(self) {
  if not @may_post() { fail calls.forbidden("Only a chef can post a meal.") }
}

// Everyone who has been let in may read every meal.
pub fn meal(db: State, _viewer: Viewer, id: Str) -> Meal {
  db.meals.get(id) else fail calls.not_found("There's no such meal.")
}

pub type MealsByDay = store.Iter<Text, Meal, store.InMemory, store.ByIndex<Int>>

pub fn meals_in_play(db: State, _viewer: Viewer) -> MealsByDay {
  from db
  claim not result.has_started

  db.meals.all_by(it => it.in_play)
}

pub fn past_meals(db: State, _viewer: Viewer) -> MealsByDay {
  from db
  claim not result.has_started

  db.meals.all_by(it => it.over)
}

pub type Act =
  | change_terms
  | sit          // Ask for a seat, or give up one's own place.
  | seat_others  // Add someone to the table, or remove them.
  | bid
  | strike_bid
  | close_bidding
  | pass_on
  | enter_cost
  | correct_cost
  | vote
  | close_vote
  | call_off

// Exactly who may do what to a meal, and when, as NOTES.md says. `State.rules` would hold even if
// everyone were refused, so the claims here and on the mutations hold the code to this.
pub spec fn may(id: Str, rank: Int, act: Act, saved: Meal, today: time.Date) -> Bool {
  runs_it = roles.is_chef(rank) and every bid in saved.bids { bid.cook_id != id }
  (stage, has_bids) = (saved.stage, not saved.bids.is_empty())
  is_table_open = saved.table is not none and stage is :bidding | :cooking
  match act {
    :sit => roles.is_let_in(rank)
      and is_table_open
      and (stage is :bidding or saved.lowest_bid()?.cook_id != id)
    :seat_others => runs_it and is_table_open
    :bid => roles.is_cook(rank)
      and stage is :bidding
      and saved.bids.count(bid => bid.cook_id == id) < max_bids_per_cook
    :vote => roles.is_let_in(rank)
      and stage is :voting(_)
      and saved.lowest_bid()?.cook_id != id
      and (saved.table is none or saved.seated().has(id))
    :change_terms => runs_it and stage is :bidding and not has_bids
    :strike_bid | :close_bidding => runs_it and stage is :bidding and has_bids
    :pass_on => runs_it and stage is :cooking
    :enter_cost => runs_it and stage is :cooking and saved.terms.day <= today
    :correct_cost | :close_vote => runs_it and stage is :voting(_)
    :call_off => runs_it and stage is :bidding | :cooking
  }
}

// The same, for whoever is making this change.
pub spec fn may_now(act: Act, db: State, tx: Tx, zone: ServerZone, id: Str) -> Bool {
  db.meals.row(id) is some(saved)
    and may(tx.user_id, tx.role, act, saved, calendar.today(tx.now, zone))
}

// Returns the meal if whoever is making this change may do this to it now. Otherwise the page shows
// why they may not.
pub fn meal_to(act: Act, db: State, tx: Tx, zone: ServerZone, id: Str) -> Meal {
  person = actor(tx)
  saved = meal(db, person, id)
  if refusal(person, saved, act, calendar.today(tx.now, zone)) is some(reason) {
    fail calls.forbidden(reason)
  }

  saved
}

// The page draws its buttons from this, so it offers only what the server would allow.
pub fn allowed_acts(viewer: Viewer, saved: Meal, today: time.Date) -> List<Act> {
  claim every act: Act {
    result.has(act) == may(viewer.id, viewer.rank, act, saved, today)
  }

  // Whatever their role is by then, the cook can't sit at their meal, vote on it or run it.
  claim if saved.lowest_bid()?.cook_id == viewer.id {
    every act in result { act is :bid | :sit and saved.stage is :bidding }
  }

  // Someone who wasn't among the first to ask can't sway the verdict, whatever their role.
  claim if result.has(:vote) and saved.table is some(line) {
    any i, id in line { id == viewer.id and i < saved.terms.head_count }
  }

  // Only a chef ends the bidding. Until then, a cook who hasn't bid can always contest the meal.
  claim if roles.is_cook(viewer.rank) and not saved.has_bid_by(viewer.id) {
    result.has(:bid) == (saved.stage is :bidding)
  }

  // A meal can't get stuck. Whatever the day, a chef who didn't bid has a way to end it.
  claim if roles.is_chef(viewer.rank) and not saved.has_bid_by(viewer.id) {
    saved.stage is :settled(_) | :called_off(_) or result.has(:call_off) or result.has(:close_vote)
  }

  Act.all.filter(act => refusal(viewer, saved, act, today) is none)
}

fn refusal(viewer: Viewer, saved: Meal, act: Act, today: time.Date) -> Str? {
  claim (result is none) == may(viewer.id, viewer.rank, act, saved, today)

  if wrong_person(viewer, saved, act) is some(reason) { return reason }
  if wrong_stage(act, saved.stage) is some(reason) { return reason }
  match act {
    :change_terms if not saved.bids.is_empty() =>
      "Someone has bid on this meal, so it can't be changed."
    :bid if saved.bids.count(bid => bid.cook_id == viewer.id) >= max_bids_per_cook =>
      "You've used all your bids on this meal."
    :strike_bid | :close_bidding if saved.bids.is_empty() => "Nobody has bid yet."
    :sit | :seat_others if saved.table is none => "This meal has no table."
    :vote if saved.table is not none and not saved.seated().has(viewer.id) =>
      "Only those who were seated when the cost was entered can vote."
    :enter_cost if today < saved.terms.day => "This meal's day hasn't come yet."
    else => none
  }
}

fn wrong_person(viewer: Viewer, saved: Meal, act: Act) -> Str? {
  match act {
    :bid if not roles.is_cook(viewer.rank) => "Only cooks can bid."
    :vote if saved.is_lowest_bidder(viewer.id) => "You can't vote on your own meal."
    :sit if saved.is_cooked_by(viewer.id) => cook_takes_no_seat
    :sit | :bid | :vote => none
    _ if not roles.is_chef(viewer.rank) => "Only a chef can do that."

    // Chefs don't bid, but a cook may have been promoted since.
    _ if saved.has_bid_by(viewer.id) => "You bid on this meal, so another chef has to run it."
    else => none
  }
}

// The first row that matches wins.
table wrong_stage(act: Act, stage: Stage) -> Str? {
  _                       | :called_off(_)                          => "This meal has been called off."
  :sit or :seat_others    | :bidding or :cooking                    => none
  :sit or :seat_others    | _                                       => "The cost has been entered, so the table can't change."
  :call_off               | :bidding or :cooking                    => none
  :call_off               | _                                       => "This meal has been served, so it goes to a verdict."
  :change_terms or :bid or :strike_bid or :close_bidding | :bidding => none
  :change_terms or :bid or :strike_bid or :close_bidding | _        => "The bidding has closed."
  _                       | :bidding                                => "The bidding is still open."
  :pass_on or :enter_cost | :cooking                                => none
  :pass_on or :enter_cost | _                                       => "The cost has already been entered."
  _                       | :cooking                                => "The cost hasn't been entered yet."
  _                       | :voting(_)                              => none
  _                       | :settled(_)                             => "The vote has closed."
}

// ## Seats

const cook_takes_no_seat = "The cook eats from the pot, and takes no seat."

// A chef can only add someone who could have asked for themselves.
pub fn check_may_be_added(tx: Tx, saved: Meal, guest_id: Str) {
  claim succeeds == may_be_added(tx, saved, guest_id)

  guest = tx.members.get(guest_id) else fail calls.not_found("There's no such person.")
  if guest.disabled { fail calls.invalid("Their account is disabled.") }
  if guest.invited {
    fail calls.invalid("They haven't accepted their invitation.")
  }

  if not roles.is_let_in(guest.role) { fail calls.invalid("They haven't been let in yet.") }
  if saved.is_cooked_by(guest_id) { fail calls.invalid(cook_takes_no_seat) }
}

pub spec fn may_be_added(tx: Tx, saved: Meal, guest_id: Str) -> Bool {
  tx.members.get(guest_id) is some(guest)
    and roles.is_let_in(guest.role)
    and not guest.disabled
    and not guest.invited
    and (saved.stage is :bidding | :called_off(_) or saved.lowest_bid()?.cook_id != guest_id)
}

// ## People

pub fn may_see_people(user: User) -> Bool { roles.is_chef(user.role) }

// Whether the page offers a chef this person's menu. Stet's `members` refuses the same changes.
pub fn may_change(chef: Staff, member_id: Str, member_rank: Int) -> Bool {
  member_rank < chef.role
    or (member_rank == chef.role and chef.role >= Role.head_chef.rank() and member_id != chef.id)
}

pub fn roles_to_give(chef: Staff) -> List<Role> {
  if chef.role >= Role.head_chef.rank() {
    [:diner, :cook, :sous_chef, :head_chef]
  } else {
    [:diner, :cook]
  }
}

pub fn check_may_give(chef: Staff, role: Role) {
  claim succeeds == match role {
    :newcomer => false
    :diner | :cook => true
    :sous_chef | :head_chef => chef.role >= Role.head_chef.rank()
  }

  if not roles_to_give(chef).has(role) { fail calls.forbidden("You can't give that role.") }
}
