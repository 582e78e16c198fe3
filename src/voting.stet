// The table votes on whether the meal was good.
import server/backend { ServerZone, Tx }
import server/private_rows { Private }
import ./access
import ./calendar
import ./meal { Ballot }
import ./state { State }

// Voting again replaces the voter's earlier ballot.
export mutation vote(edit db: State, edit tx: Tx, zone: ServerZone, id: Text, approves: Bool) {
  voter = access.actor(tx)
  _ = access.meal_to(:vote, db, voter, id, calendar.today(tx.now, zone))
  db.ballots.put((id, voter.id), Private(voter.id, Ballot { approves }))
}
