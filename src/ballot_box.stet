// Reads the ballots: someone's own, who has voted, and a meal's totals. main.stet limits who may
// count them, since watching the totals change would show how each person voted.
import server/private_rows
import server/private_rows { Private }
import server/store
import ./access { Viewer }
import ./lemmas
import ./meal { Ballot, Tally }
import ./state { State }

// The key is the meal and the voter.
pub type Ballots = store.Table<(Text, Text), Private<Ballot>>

pub fn own_vote(db: State, viewer: Viewer, meal_id: Str) -> Bool? {
  spec saved = db.ballots.row((meal_id, viewer.id))
  claim (result is not none) == (saved?.owner == viewer.id)
  claim if result is some(approves) { saved == Private(viewer.id, Ballot { approves }) }

  sealed = try db.ballots.get((meal_id, viewer.id))
  sealed.read(private_rows.read_as(viewer.id))?.approves
}

// Who has voted is no secret. The claim shows that this depends on the keys alone.
pub fn voter_ids(db: State, _viewer: Viewer, meal_id: Str) -> List<Text> {
  spec keys = db.ballots.entries().map(row => row.0)
  spec picked = keys.filter(key => key.0 == meal_id)
  claim identical(result, picked.map(key => key.1))
  claim every id: Text {
    result.has(id) == (db.ballots.row((meal_id, id)) is not none)
  }

  walked = db.ballots.all().under(meal_id).keys()
  prove every key in walked { keys.has(key) and key.0 == meal_id }
  proof lemmas.same_keys(walked, keys, meal_id)
  walked.map(key => copy key.1)
}

// How many of the meal's ballots are on this side. It doesn't open them the way that `count` does.
pub spec fn votes(ballots: Ballots, meal_id: Str, approves: Bool) -> Int {
  ballots.entries().count(((key, sealed)) => key.0 == meal_id and says(sealed, approves))
}

spec fn says(sealed: Private<Ballot>, approves: Bool) -> Bool {
  sealed == Private(sealed.owner, Ballot { approves })
}

pub fn count(ballots: Ballots, meal_id: Str) -> Tally {
  // `State.rules` calls this too, so only these claims would notice a miscount.
  claim result.yes == votes(ballots, meal_id, approves: true)
  claim result.no == votes(ballots, meal_id, approves: false)
  claim result.yes + result.no == ballots.count_under(meal_id)

  cast = ballots.all().under(meal_id).to_list()
  prove ballots.entries().all_distinct(row => row.0)
  prove every row in cast { ballots.entries().has(row) and row.0.0 == meal_id }
  prove every row in ballots.entries() {
    if row.0.0 == meal_id { cast.has(row) }
  }

  proof lemmas.same_rows(cast, ballots.entries().filter(row => row.0.0 == meal_id))
  proof counts_each_side(cast, ballots.entries(), meal_id)
  yes = cast.count(((_, sealed)) => is_approval(sealed))
  Tally { yes, no: cast.size - yes }
}

fn is_approval(sealed: Private<Ballot>) -> Bool {
  sealed.read(private_rows.read_as(sealed.owner))?.approves == true
}

type Row = ((Text, Text), Private<Ballot>)

proof fn counts_each_side(cast: [Row], rows: [Row], meal_id: Str) {
  require is_permutation(cast, rows.filter(row => row.0.0 == meal_id))

  spec yes = cast.count(((_, sealed)) => is_approval(sealed))
  claim yes == rows.count(((key, sealed)) => key.0 == meal_id and says(sealed, true))
  claim cast.size - yes == rows.count(((key, sealed)) => key.0 == meal_id and says(sealed, false))
}
