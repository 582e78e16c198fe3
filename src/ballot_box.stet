// Counts a meal's ballots. main.stet limits who may call this, since watching the totals change
// would show how each person voted.
import server/private_rows
import server/private_rows { Private }
import server/store
import ./meal { Ballot, Tally }

pub fn count(ballots: store.Table<(Text, Text), Private<Ballot>>, meal_id: Str) -> Tally {
  claim result.yes + result.no == ballots.count_under(meal_id)

  cast = ballots.all().under(meal_id).values()
  yes = cast.count(sealed => sealed.read(private_rows.read_as(sealed.owner))?.approves == true)
  Tally { yes, no: cast.size - yes }
}
