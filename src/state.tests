// These tests break each rule in `State.rules` on purpose. The mutations never do, so nothing else
// would notice if a rule were weakened or removed.
import system
import ../share/money { Money }
import ./kitchen { bid_of, lunch, lunch_for_two }
import ./meal { Bid, Stage, Tally, Terms, Verdict }

// Sam has posted a lunch for up to $60, and Ann has outbid Bo.
fn contested() -> Meal {
  Meal { terms: lunch(), posted_by: "sam", bids: [bid_of("bo", 55), bid_of("ann", 50)] }
}

fn state_with(saved: Meal) -> State {
  var sample = State {}
  sample.meals.insert("lunch", saved)
  sample
}

// Returns whether the rules let this person make this edit.
fn allows(before: State, user_id: Str, role: Role, make_edit: fn(edit State)) -> Bool {
  var after = copy before, tx = saved_state.fake_tx(user_id, Moment.epoch(), role.rank())
  make_edit(edit after)
  saved_state.run_rules(before, after, edit tx)
  tx.broken_rule is none
}

fn allows_on(saved: Meal, user_id: Str, role: Role, make_edit: fn(edit Meal)) -> Bool {
  allows(state_with(saved), user_id, role, db => { _ = db.meals.update("lunch", make_edit) })
}

test "only a chef can set someone else's name" {
  expect allows(State {}, "ann", :cook, db => db.names.put("ann", "Ann"))
  expect not allows(State {}, "bo", :cook, db => db.names.put("ann", "Ann"))
  expect allows(State {}, "sam", :sous_chef, db => db.names.put("ann", "Ann"))
}

test "none of the crew is given another's name, though two may already share one" {
  var tx = saved_state.fake_tx("sam", Moment.epoch(), Role.sous_chef.rank())
  (ann_role, bo_role) = (each(Role.newcomer, Role.cook), each(Role.newcomer, Role.diner))
  (ann, bo) = (add_member(edit tx, "ann", ann_role), add_member(edit tx, "bo", bo_role))
  var before = State {}
  was = each("Ann", "bo")
  before.names.put(ann, was)
  before.names.put(bo, "Bo")

  var after = copy before
  after.names.put(ann, "bo")
  saved_state.run_rules(before, after, edit tx)
  expect (tx.broken_rule is none) == (was == "bo" or ann_role is :newcomer or bo_role is :newcomer)
}

// With no password, they count as invited.
fn add_member(
  edit tx: saved_state.Tx,
  name: Str,
  role: Role,
  password: members.PasswordHash = members.no_password(),
) -> Text {
  member = members.add_account(edit tx, "{name}@example.com", password, database)
  members.set_role(edit tx, member.id, role.rank(), members.allowed_by_app(), database)
  copy member.id
}

test "a new name, title or dish can be read" {
  (text, is_allowed) = each(("Soup", true), ("\u{3164}", false))
  expect allows(State {}, "ann", :cook, db => db.names.put("ann", text)) == is_allowed

  unbid = Meal { terms: lunch(), posted_by: "sam" }
  titled = Meal { ..unbid, terms: Terms { ..lunch(), title: text } }
  expect allows(State {}, "sam", :sous_chef, db => db.meals.put("1", titled)) == is_allowed
  expect allows_on(unbid, "sam", :sous_chef, it => it.terms.title = text) == is_allowed

  offered = Bid { ..bid_of("cy", 40), dish: text }
  expect allows_on(contested(), "cy", :cook, it => it.bids.push(offered)) == is_allowed
}

test "only a chef posts a meal" {
  sams = Meal { terms: lunch(), posted_by: "sam" }
  expect allows(State {}, "sam", :sous_chef, db => db.meals.put("1", sams))
  expect not allows(State {}, "sam", :cook, db => db.meals.put("1", sams))
  expect not allows(State {}, "bo", :sous_chef, db => db.meals.put("1", sams))
  expect not allows(State {}, "sam", :sous_chef, db => db.meals.put("1", contested()))
}

test "a new meal has no past, and nobody is later named as having posted it" {
  sams = Meal { terms: lunch(), posted_by: "sam" }
  forged = each(
    Meal { ..sams, struck: [bid_of("ann", 5)] },
    Meal { ..sams, stage: :voting(45) },
    Meal { ..sams, table: ["di"] },
    Meal { ..sams, table: none },
  )
  expect not allows(State {}, "sam", :sous_chef, db => db.meals.put("1", forged))
  expect not allows_on(sams, "sam", :sous_chef, it => it.struck.push(bid_of("ann", 5)))
  expect not allows_on(sams, "sam", :sous_chef, it => it.posted_by = "bo")
}

test "a bid is a cook's own, and beats every other" {
  expect allows_on(contested(), "cy", :cook, it => it.bids.push(bid_of("cy", 49.99)))
  expect not allows_on(contested(), "cy", :cook, it => it.bids.push(bid_of("cy", 50)))
  expect not allows_on(contested(), "cy", :cook, it => it.bids.push(bid_of("bo", 40)))
  expect not allows_on(contested(), "cy", :cook, it => it.bids[1] = bid_of("cy", 40))
  role: Role = each(:diner, :sous_chef)
  expect not allows_on(contested(), "cy", role, it => it.bids.push(bid_of("cy", 40)))

  unbid = Meal { ..contested(), bids: [] }
  expect allows_on(unbid, "cy", :cook, it => it.bids.push(bid_of("cy", 60)))
  expect not allows_on(unbid, "cy", :cook, it => it.bids.push(bid_of("cy", 60.01)))
}

test "a cook has only so many bids on a meal, and one that already has more can go on" {
  count = each(199, 200, 300)
  swollen = Meal {
    ..contested(),
    bids: List.filled_by(count, i => bid_of("ann", Money.units(6000 - i))),
  }

  expect allows_on(swollen, "ann", :cook, it => it.bids.push(bid_of("ann", 40))) == (count < 200)
  expect allows_on(swollen, "bo", :cook, it => it.bids.push(bid_of("bo", 40)))
  expect allows_on(swollen, "sam", :sous_chef, strike)
  expect allows_on(swollen, "sam", :sous_chef, it => it.stage = :cooking)
}

fn strike(edit saved: Meal) {
  saved.struck.push(saved.bids.pop() else panic("it has bids"))
}

test "only an impartial chef strikes a bid, and after the closing none comes or is struck by itself" {
  expect allows_on(contested(), "sam", :sous_chef, strike)
  expect not allows_on(contested(), "cy", :cook, strike)
  expect not allows_on(contested(), "bo", :sous_chef, strike)
  expect not allows_on(contested(), "sam", :sous_chef, it => it.bids.truncate(1))

  closed = Meal { ..contested(), stage: :cooking }
  twice = Meal { ..closed, bids: closed.bids + [bid_of("ann", 45)] }
  expect not allows_on(twice, "sam", :sous_chef, strike)
  expect not allows_on(Meal { ..closed, stage: :voting(45) }, "sam", :sous_chef, strike)
  expect not allows_on(closed, "cy", :cook, it => it.bids.push(bid_of("cy", 40)))
}

// Ann is cooking, and has a bid on each side of Bo's.
fn being_cooked() -> Meal {
  bids = [bid_of("cy", 55), bid_of("ann", 52), bid_of("bo", 50), bid_of("ann", 45)]
  Meal { ..contested(), stage: :cooking, bids }
}

fn strike_all(edit saved: Meal, cook_id: Str) {
  saved.struck.append(saved.bids.filter(bid => bid.cook_id == cook_id))
  saved.bids.retain(bid => bid.cook_id != cook_id)
}

test "only an impartial chef passes a meal on, and only while it's being cooked" {
  stage = each(
    Stage.bidding,
    Stage.cooking,
    Stage.voting(45),
    settled(45, 0, 0),
    Stage.called_off("No gas"),
  )
  (user_id, role) = each(
    ("sam", Role.sous_chef),
    ("di", Role.diner),
    ("ann", Role.head_chef),
    ("cy", Role.sous_chef),
  )
  expect allows_on(
    Meal { ..being_cooked(), stage },
    user_id,
    role,
    it => strike_all(edit it, "ann"),
  ) == (stage is :cooking and user_id == "sam")
}

test "passing a meal on strikes just the cook's bids, keeps them on show, and leaves a cook" {
  expect not allows_on(being_cooked(), "sam", :sous_chef, it => strike_all(edit it, "bo"))
  expect not allows_on(being_cooked(), "sam", :sous_chef, it => {
    strike_all(edit it, "ann")
    match each(0..4) {
      0 => strike_all(edit it, "bo")
      1 => it.struck.truncate(1)
      2 => it.stage = :bidding
      else => it.stage = :called_off("No gas")
    }
  })

  alone = Meal { ..being_cooked(), bids: [bid_of("ann", 45)] }
  expect not allows_on(alone, "sam", :sous_chef, it => strike_all(edit it, "ann"))
}

test "passing a meal on takes just the new cook out of the line" {
  seated = Meal { ..being_cooked(), table: ["bo", "cy", "di"] }
  line: List<Text> =
    each(["cy", "di"], ["bo", "cy", "di"], ["di"], ["di", "cy"], ["cy", "di", "ann"])
  expect (line == ["cy", "di"]) == allows_on(seated, "sam", :sous_chef, it => {
    strike_all(edit it, "ann")
    it.table = line
  })
}

test "a meal is run by a chef who has no bid on it" {
  expect allows_on(contested(), "sam", :sous_chef, it => it.stage = :cooking)
  expect not allows_on(contested(), "cy", :cook, it => it.stage = :cooking)
  expect not allows_on(contested(), each("ann", "bo"), :head_chef, it => it.stage = :cooking)
}

test "the cook can't enter or correct the cost" {
  saved = Meal { ..full(), stage: each(Stage.cooking, Stage.voting(55)) }
  expect allows_on(saved, "sam", :sous_chef, it => it.stage = :voting(45))
  expect not allows_on(saved, "ann", :sous_chef, it => it.stage = :voting(45))
}

test "a meal goes through its stages in order" {
  closed = Meal { ..contested(), stage: :cooking }
  expect not allows_on(closed, "sam", :sous_chef, it => it.stage = :bidding)
  expect not allows_on(full(), "sam", :sous_chef, it => it.stage = :voting(45))
  expect not allows_on(
    Meal { ..contested(), bids: [] },
    "sam",
    :sous_chef,
    it => it.stage = :cooking,
  )
  expect not allows(state_with(closed), "sam", :head_chef, db => db.meals.remove("lunch"))
}

test "a meal's terms don't change under a bid" {
  unbid = Meal { ..contested(), bids: [] }
  expect allows_on(unbid, "sam", :sous_chef, it => it.terms.head_count = 30)
  expect not allows_on(unbid, "ann", :cook, it => it.terms.budget = 900)
  expect not allows_on(contested(), "sam", :sous_chef, it => it.terms.head_count = 30)
}

// The lunch is for two, so Di and Ed are seated, and Flo waits.
fn full() -> Meal {
  Meal { ..contested(), terms: lunch_for_two(), table: ["di", "ed", "flo"] }
}

fn allows_line(saved: Meal, user_id: Str, role: Role, line: List<Text>) -> Bool {
  allows_on(saved, user_id, role, it => it.table = line)
}

test "someone joins the end of the line once, or leaves it, and the rest keep their order" {
  expect allows_line(full(), "cy", :cook, ["di", "ed", "flo", "cy"])
  expect not allows_line(full(), "cy", :newcomer, ["di", "ed", "flo", "cy"])
  expect not allows_line(full(), "bo", :cook, ["di", "ed", "flo", "cy"])
  expect not allows_line(full(), "cy", :cook, ["di", "ed", "cy", "flo"])
  expect not allows_line(full(), "di", :diner, ["di", "ed", "flo", "di"])
  expect not allows_line(full(), "flo", :diner, ["di", "flo", "ed"])

  expect allows_line(full(), "di", :diner, ["ed", "flo"])
  expect not allows_line(full(), "flo", :diner, ["ed", "flo"])
  expect not allows_line(full(), "di", :diner, ["flo", "ed"])
  expect not allows_line(full(), "di", :diner, ["ed"])
  expect not allows_on(full(), "sam", :head_chef, it => it.table = none)
}

test "a chef who has no bid removes anyone, and adds anyone who could have asked" {
  expect allows_line(full(), "sam", :sous_chef, ["ed", "flo"])
  expect not allows_line(full(), "bo", :sous_chef, ["ed", "flo"])
  expect not allows_line(full(), "sam", :sous_chef, ["di", "ed", "flo", "nobody"])

  (adder, role) = each(("sam", Role.sous_chef), ("bo", Role.sous_chef), ("cy", Role.cook))
  var tx = saved_state.fake_tx(adder, Moment.epoch(), role.rank())
  (guest_role, is_disabled, is_invited) =
    (each(Role.diner, Role.newcomer), each(false, true), each(false, true))
  gus = add_member(
    edit tx,
    "gus",
    guest_role,
    password: if is_invited { members.no_password() } else { real_password() },
  )
  if is_disabled {
    members.disable(edit tx, gus, members.allowed_by_app(), database)
  }

  after = Meal { ..full(), table: ["di", "ed", "flo", gus] }
  saved_state.run_rules(state_with(full()), state_with(after), edit tx)
  expect (tx.broken_rule is none)
    == (adder == "sam" and guest_role is :diner and not is_disabled and not is_invited)
}

// Hashing a password needs an open store.
fn real_password() -> members.PasswordHash {
  with Fs, Disk, FileInfo, FileControl = system.FakeDisk.new() {
    with saved_state.Store = database.open(store_options) {
      members.hash_password("a-password", database)
    }
  }
}

test "the table doesn't change once the cost is in, and an old meal isn't given one" {
  served = Meal { ..full(), stage: :voting(45) }
  expect not allows_line(served, "di", :diner, ["ed", "flo"])
  expect not allows_line(served, "cy", :cook, ["di", "ed", "flo", "cy"])
  expect not allows_line(Meal { ..served, table: none }, "sam", :head_chef, [])
}

test "the vote doesn't open with nobody seated" {
  table: List<Text>? = each(some(["di"]), some([]), none)
  cooking = Meal { ..contested(), stage: :cooking, table }
  expect allows_on(cooking, "sam", :sous_chef, it => it.stage = :voting(45))
    == (table == some(["di"]))
}

test "closing the bidding takes just the cook out of the line, and they can't get back in" {
  seated = Meal { ..full(), table: ["ann", "bo", "di"] }
  line: List<Text> = each(["bo", "di"], ["ann", "bo", "di"], ["di"], ["di", "bo"])
  expect (line == ["bo", "di"]) == allows_on(seated, "sam", :sous_chef, it => {
    it.stage = :cooking
    it.table = line
  })

  expect allows_line(full(), "ann", :cook, ["di", "ed", "flo", "ann"])
  expect not allows_line(Meal { ..full(), stage: :cooking }, "ann", :cook, [
    "di", "ed", "flo", "ann",
  ])
}

test "a new day empties the line, and no other change of terms unseats anyone" {
  unbid = Meal { ..full(), bids: [] }
  expect allows_on(unbid, "sam", :sous_chef, it => it.terms.head_count = 3)
  expect not allows_on(unbid, "sam", :sous_chef, it => it.terms.head_count = 1)
  expect not allows_on(unbid, "sam", :sous_chef, it => it.terms.day = lunch(2).day)
  day = each(1, 2)
  expect (day == 2) == allows_on(unbid, "sam", :sous_chef, it => {
    it.terms.day = lunch(day).day
    it.table = []
  })
}

fn cast(edit db: State, voter_id: Str, approves: Bool = true) {
  db.ballots.put(("lunch", voter_id), Private(voter_id, Ballot { approves }))
}

test "only those who are seated cast a vote" {
  voting = state_with(Meal { ..full(), stage: :voting(45) })
  voter_id = each("di", "ed", "flo", "bo", "sam")
  role: Role = each(:diner, :head_chef)
  expect allows(voting, voter_id, role, db => cast(edit db, voter_id)) == (voter_id is "di" | "ed")
}

test "nobody casts another's vote or a late one, and the cook and newcomers cast none" {
  table: List<Text>? = each(some(["ann", "bo", "di", "mal"]), none)
  var voting = state_with(Meal { ..contested(), stage: :voting(45), table })
  cast(edit voting, "di")
  expect allows(voting, "bo", :cook, db => cast(edit db, "bo"))
  expect allows(voting, "di", :diner, db => cast(edit db, "di", false))
  expect not allows(voting, "ann", :cook, db => cast(edit db, "ann"))
  expect not allows(voting, "mal", :newcomer, db => cast(edit db, "mal"))
  expect not allows(voting, "sam", :head_chef, db => cast(edit db, "di", false))
  expect not allows(voting, "sam", :head_chef, db => db.ballots.remove(("lunch", "di")))
  expect not allows(state_with(full()), "di", :diner, db => cast(edit db, "di"))
  expect not allows(State {}, "di", :diner, db => cast(edit db, "di"))
}

fn settled(cost: Money, yes: Int, no: Int) -> Stage {
  :settled(Verdict { cost, tally: Tally { yes, no } })
}

test "a verdict counts every vote, once, and is on the cost that was entered" {
  var voting = state_with(Meal { ..contested(), stage: :voting(45) })
  for voter_id in ["bo", "cy", "di"] { cast(edit voting, voter_id, voter_id != "bo") }
  stage = each(settled(45, 2, 1), settled(45, 1, 2), settled(45, 2, 0), settled(44, 2, 1))
  expect (stage == settled(45, 2, 1)) == allows(voting, "sam", :sous_chef, db => {
    _ = db.meals.update("lunch", it => it.stage = stage)
  })
}

test "a meal that's over never changes" {
  over = Meal { ..full(), stage: each(settled(45, 0, 0), Stage.called_off("No gas")) }
  stage = each(Stage.voting(45), settled(40, 0, 0), Stage.called_off("Oops"))
  expect not allows_on(over, "sam", :head_chef, it => it.stage = stage)
  expect not allows(state_with(over), "di", :diner, db => cast(edit db, "di"))
}

test "a meal is sound if its bids fall from its budget, and it isn't cooked without one" {
  expect stays_sound(none, contested())
  unsound = each(
    Meal { ..contested(), bids: [bid_of("bo", 50), bid_of("ann", 50)] },
    Meal { ..contested(), bids: [bid_of("bo", 55), bid_of("ann", 45), bid_of("cy", 50)] },
    Meal { ..contested(), bids: [bid_of("bo", 60.01)] },
    Meal { ..contested(), bids: [], stage: settled(45, 0, 0) },
  )
  expect not stays_sound(none, unsound)
  expect not stays_sound(contested(), unsound)
}
