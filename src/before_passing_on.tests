// A scene that starts on a meal which was saved before one could be passed on. It's for February
// 27, and Di and Ed are seated. Cy bid $55, Ann $52, Bo $50 and Ann $45, so Ann is cooking. Bo has
// been disabled.
import server/scenarios
import ./board
import ./kitchen { bids_on, detail, pass_on, table_at }
import ./old_data { play_on, returning }
import ./people

with scenarios

test "a meal that was already being cooked is passed on after its day, even to someone disabled" {
  play_on(:before_passing_on, () => {
    sam = returning("sam")
    expect sam.send(Server.people.list()).filter(it => it.is_disabled).map(it => copy it.name)
      == ["Bo"]
    id = copy sam.send(Server.board.get()).in_play[0].id
    before = detail(sam, id)
    expect before.terms.day.plus_days(2) == before.today
    pass_on(sam, id)
    expect bids_on(sam, id) == ["Bo 50.00", "Cy 55.00"]
    pass_on(sam, id)
    expect bids_on(sam, id) == ["Cy 55.00"] and table_at(sam, id) == "Di Ed |"
  })
}
