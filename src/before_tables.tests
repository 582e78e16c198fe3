// Scenes that start on meals which were saved before there were tables. The store has the usual
// crew, and three $60 meals for 2:
// - First has its verdict. Bo outbid Cy at $50, spent $47.50, and won the vote by 2 to 1.
// - Second was cooked by Ann for $40, on a bid of $45. Its vote is open, and Di, Ed and Flo
//   approve.
// - Third is being cooked by Cy, on a bid of $50.
import test_tabs { css }
import server/scenarios { TestClient, kill, start }
import ./board
import ./kitchen { close_vote, detail, enter_cost, points, sit, table_at }
import ./meal { Tally, Verdict }
import ./old_data { play_on, returning }
import ./voting

with scenarios

fn id_of_meal(viewer: TestClient, title: Str) -> Text {
  shown = viewer.send(Server.board.get())
  shown.in_play.first_where(it => it.terms.title == title)?.id
    else shown.latest.first_where(it => it.title == title)?.id
    else panic("it isn't on the board")
}

test "an old verdict and its points stay as they were" {
  play_on(:before_tables, () => {
    di = returning("di")
    first = detail(di, id_of_meal(di, "First"))
    expect first.stage == :settled(Verdict { cost: 47.5, tally: Tally { yes: 2, no: 1 } })
    expect first.table is none
    expect points(di) == ["Bo 12.50", "Cy 0.00"]
  })
}

test "a vote that was already open finishes under the old rule" with test_tabs {
  play_on(:before_tables, () => {
    (sam, ann, bo) = (returning("sam"), returning("ann"), returning("bo"))
    id = id_of_meal(sam, "Second")
    expect table_at(bo, id) == "no table"
    expect sit([bo], id) fails e and e.kind is :forbidden
    expect ann.send(Server.voting.vote(id, true)) fails e
      and e.message == "You can't vote on your own meal."
    tab = bo.open_tab("/")
    expect tab.texts(css(".ticket:not(:has(.seats)) .cue")) == ["Cast your vote"]
    tab.click("Second")
    expect tab.count(css(".seating")) == 0 and tab.count(css(".yet-to-vote")) == 0
    tab.click("Not really")
    close_vote(sam, id)
    expect detail(bo, id).stage == :settled(Verdict { cost: 40, tally: Tally { yes: 3, no: 1 } })
    expect points(bo) == ["Ann 20.00", "Bo 12.50", "Cy 0.00"]
  })
}

test "a meal that was being cooked starts with an empty table, and its cost waits for a guest" {
  play_on(:before_tables, () => {
    (sam, di) = (returning("sam"), returning("di"))
    id = id_of_meal(di, "Third")
    expect table_at(di, id) == "|"
    expect enter_cost(sam, id, 40) fails e and e.message.starts_with("Nobody is seated.")
    sit([di], id)
    kill()
    start([])
    enter_cost(sam, id, 40)
    expect table_at(di, id) == "Di |" and detail(di, id).stage == :voting(40)
  })
}
