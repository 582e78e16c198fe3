// The table votes on whether the meal was good.
import calls { Seen }
import server/backend { ServerZone, Tx }
import server/private_rows { Private }
import ./access
import ./ballot_box
import ./meal { Ballot, Cost, Meal, Verdict }
import ./state { State }

// Voting again replaces the voter's earlier ballot.
export mutation vote(edit db: State, edit tx: Tx, zone: ServerZone, id: Text, approves: Bool) {
  claim succeeds == access.may_now(:vote, old db, old tx, zone, id)
  claim if succeeds {
    db.ballots.row((id, tx.user_id)) == Private(tx.user_id, Ballot { approves })
      and db.ballots.differs_only_at((old db).ballots, (id, tx.user_id))
      and identical(db, State { ..old db, ballots: db.ballots })
  }

  _ = access.meal_to(:vote, db, tx, zone, id)
  db.ballots.put((id, tx.user_id), Private(tx.user_id, Ballot { approves }))
}

// A verdict is final, so it's only given on the cost that the chef saw.
export mutation close(
  edit db: State,
  edit tx: Tx,
  zone: ServerZone,
  id: Text,
  seen_cost: Seen<Cost>,
) {
  claim succeeds
    == (access.may_now(:close_vote, old db, old tx, zone, id)
      and (old db).meals.row(id)?.stage == :voting(seen_cost.value))

  claim if succeeds and (old db).meals.row(id) is some(was) {
    db.meals.row(id)?.stage is some(:settled(verdict))
      and verdict.cost == seen_cost.value
      and verdict.tally.yes == ballot_box.votes(db.ballots, id, approves: true)
      and verdict.tally.no == ballot_box.votes(db.ballots, id, approves: false)
      and db.has_just_saved(old db, id, Meal { ..was, stage: :settled(verdict) })
  }

  var saved = access.meal_to(:close_vote, db, tx, zone, id)
  :voting(cost) = saved.stage else panic("access only allows this during the vote")
  seen_cost.check_unchanged(
    cost,
    "Another chef has corrected the cost. Take a look, and try again.",
  )
  saved.stage = :settled(Verdict { cost, tally: ballot_box.count(db.ballots, id) })
  db.meals.put(id, saved)
}
