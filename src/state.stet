// What the server saves, and the rules that it follows. Rows are held in memory, and each change is
// synced to a log on disk before the reply is sent.
import server/members
import server/private_rows { Private }
import server/saved_state
import server/store
import ./contest_rules {
  has_fair_bids, has_fair_line, has_own_name, has_readable_dish, has_readable_name,
  has_readable_title, has_true_count, is_fair_vote, is_posted_by_chef, is_run_by_impartial_chef,
  keeps_terms_under_bids, keeps_to_bid_limit, moves_forward, stays_sound,
}
import ./meal { Ballot, Meal }
import ./roles
import ./roles { Role }

// A form shows the message that follows each `where`.
pub type UserName = Text
  where not it.is_blank() and it.char_count() <= 100, "Enter a name of up to 100 characters."

// The keys are day numbers, since a proof can follow a range of those, and not a range of dates.
pub data MealIndexes { in_play: store.Index<Int>, over: store.Index<Int> }

pub MealIndexes is store.Indexes<Text, Meal> {
  fn add_keys(edit self, _id: Text, saved: Meal) {
    if saved.stage is :settled(_) | :called_off(_) {
      @over.add(saved.terms.day.day_number())
    } else {
      @in_play.add(saved.terms.day.day_number())
    }
  }
}

pub type State {
  // By user id. Show these to others, and not email addresses.
  pub names: store.Table<Text, UserName> = store.Table(),
  pub meals: store.Table<Text, Meal, store.InMemory, MealIndexes> = store.Table(),  // by id

  // The key is the meal and the voter, so nobody has two votes.
  pub ballots: store.Table<(Text, Text), Private<Ballot>> = store.Table(),
}

pub State is store.Tables

// Whether this is `before` with that meal saved under `id`, and with nothing else changed.
pub spec fn State.has_just_saved(self, before: State, id: Str, saved: Meal) -> Bool {
  @meals.row(id) == saved
    and @meals.differs_only_at(before.meals, id)
    and identical(self, State { ..before, meals: @meals })
}

pub const database = saved_state.Database<State>.new()

// Users sign in with an email address that they've shown is theirs. Their session is in a cookie.
pub const store_options: saved_state.Options = saved_state.Options {
  members: members.Options {
    token_transport: :cookie,
    names: :confirmed_emails,
    // So that a head chef who leaves can be removed by another.
    top_role: Role.head_chef.rank(),
  },

  // Each save is remembered for a day, in memory, and anyone who joins can save their name. This is
  // still enough to post two meals a day for a whole year at one sitting.
  max_idempotency_keys_per_caller: 2000,
}

pub State is saved_state.Stored {
  keeps_members = true
  keeps_jobs = true
  staff_role = Role.sous_chef.rank()  // The lowest rank for an export that takes `Staff`.

  // This runs after every change, whichever mutation, job or sign-up made it. If a rule is broken,
  // nothing is saved.
  //
  // `keeps_rule` checks a rule as each change is saved, and the line after it has `stet prove` show
  // that no change can break it. A helper for the pair would make them all one claim, whose failure
  // wouldn't say which rule was broken, so each is written out.
  fn rules(before: State, after: State, edit tx: saved_state.Tx) {
    State { names, meals, ballots } = after  // A new table won't compile until it's listed here.

    // ## Names

    // This is the one rule that's only checked, and not proved.
    tx.guard_rule(
      "only a chef can set someone else's name",
      names.all_changes(before.names, (id, _, _) => id == tx.user_id) or roles.is_chef(tx.role),
    )

    var is_kept = tx.keeps_rule(
      "none of the crew is given another's name",
      names.all_changes(before.names, (id, was, now) => has_own_name(id, was, now, after, tx)),
    )
    proved require is_kept

    is_kept = tx.keeps_rule(
      "a new name can be read",
      names.all_changes(before.names, (_, was, now) => has_readable_name(was, now)),
    )
    proved require is_kept

    // ## Meals

    is_kept = tx.keeps_rule(
      "a new title or dish can be read",
      meals.all_changes(
        before.meals,
        (_, was, now) => has_readable_title(was, now) and has_readable_dish(was, now),
      ),
    )
    proved require is_kept

    is_kept = tx.keeps_rule(
      "only a chef posts a meal",
      meals.all_changes(before.meals, (_, was, now) => is_posted_by_chef(was, now, tx)),
    )
    proved require is_kept

    is_kept = tx.keeps_rule(
      "a meal's terms don't change under a bid",
      meals.all_changes(before.meals, (_, was, now) => keeps_terms_under_bids(was, now)),
    )
    proved require is_kept

    is_kept = tx.keeps_rule(
      "a bid is a cook's own, and beats every other",
      meals.all_changes(before.meals, (_, was, now) => has_fair_bids(was, now, tx)),
    )
    proved require is_kept

    is_kept = tx.keeps_rule(
      "a cook has only so many bids on a meal",
      meals.all_changes(before.meals, (_, was, now) => keeps_to_bid_limit(was, now, tx)),
    )
    proved require is_kept

    is_kept = tx.keeps_rule(
      "a meal is run by a chef who has no bid on it",
      meals.all_changes(before.meals, (_, was, now) => is_run_by_impartial_chef(was, now, tx)),
    )
    proved require is_kept

    is_kept = tx.keeps_rule(
      "a meal goes through its stages in order",
      meals.all_changes(before.meals, (_, was, now) => moves_forward(was, now)),
    )
    proved require is_kept

    is_kept = tx.keeps_rule(
      "people get their seats in the order they asked",
      meals.all_changes(before.meals, (_, was, now) => has_fair_line(was, now, tx)),
    )
    proved require is_kept

    // ## Ballots

    is_kept = tx.keeps_rule(
      "those who are seated cast their own votes, in time",
      ballots.all_changes(
        before.ballots,
        (key, _, now) => is_fair_vote(meals.get(key.0), key.1, now, tx),
      ),
    )
    proved require is_kept

    is_kept = tx.keeps_rule(
      "a verdict counts every vote, once",
      meals.all_changes(before.meals, (id, was, now) => has_true_count(id, was, now, ballots)),
    )
    proved require is_kept
  }

  // A start runs this too, with every row counted as new, if another build may have saved them. So
  // every meal is sound to begin with, and no change spoils one.
  fn invariants(before: State, after: State, edit checks: saved_state.Checks) {
    is_kept = checks.keeps_rule(
      "a meal's bids fall from its budget, and it has a cook",
      after.meals.all_changes(before.meals, (_, was, now) => stays_sound(was, now)),
    )
    proved require is_kept
  }
}
