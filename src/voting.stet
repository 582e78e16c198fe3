// The table votes on whether the meal was good.
import calls { Seen }
import server/backend { ServerZone, Tx }
import server/private_rows { Private }
import ./access
import ./ballot_box
import ./calendar
import ./meal { Ballot, Cost, Verdict }
import ./state { State }

// Voting again replaces the voter's earlier ballot.
export mutation vote(edit db: State, edit tx: Tx, zone: ServerZone, id: Text, approves: Bool) {
  voter = access.actor(tx)
  _ = access.meal_to(:vote, db, voter, id, calendar.today(tx.now, zone))
  db.ballots.put((id, voter.id), Private(voter.id, Ballot { approves }))
}

// A verdict is final, so it's only given on the cost that the chef saw.
export mutation close(
  edit db: State,
  edit tx: Tx,
  zone: ServerZone,
  id: Text,
  seen_cost: Seen<Cost>,
) {
  var saved = access.meal_to(:close_vote, db, access.actor(tx), id, calendar.today(tx.now, zone))
  :voting(cost) = saved.stage else panic("access only allows this during the vote")
  seen_cost.check_unchanged(
    cost,
    "Another chef has corrected the cost. Take a look, and try again.",
  )
  saved.stage = :settled(Verdict { cost, tally: ballot_box.count(db.ballots, id) })
  db.meals.put(id, saved)
}
