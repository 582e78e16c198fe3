import test_tabs { css }
import server/scenarios { becomes_true, wait }
import ./account { signed_in }
import ./kitchen {
  Kitchen, bid, call_off, close_bidding, close_vote, enter_cost, judge, lunch, open_kitchen,
  play_a_month, serve, sit,
}
import ./main { play }
import ./history
import ./voting
import ./people { invited }
import ./posting
import ./seating

with scenarios

// The cues for the chef, Ann, Bo and Di.
fn cues(k: Kitchen) -> Text {
  people = [copy k.head_chef, copy k.ann, copy k.bo, copy k.di]
  people.map(person => Text(person.send(Server.board.get()).in_play[0].cue.name)).join(" ")
}

test "each person's cue follows the meal from posting to the verdict" {
  play(() => {
    k = open_kitchen()
    expect cues(k) == "watch bid bid watch"
    bid(k.bo, k.id, 50)
    bid(k.ann, k.id, 45)
    expect cues(k) == "close_bidding leading outbid watch"
    close_bidding(k.head_chef, k.id)
    expect cues(k) == "enter_cost cook watch watch"
    sit([k.head_chef, k.bo, k.di], k.id)
    enter_cost(k.head_chef, k.id, 40)
    expect cues(k) == "vote watch vote vote"
    for voter in [copy k.head_chef, copy k.di] { voter.send(Server.voting.vote(k.id, false)) }
    expect cues(k) == "close_vote watch vote voted"
    close_vote(k.head_chef, k.id)
    expect k.di.send(Server.board.get()).in_play.is_empty()
  })
}

test "the tickets show each meal's day and lowest bid, and keep up with new bids" with test_tabs {
  play(() => {
    k = open_kitchen()
    ids = [5, 2, 3].map(day => k.head_chef.send(Server.posting.post(lunch(day))))
    wait(24h)
    bid(k.ann, ids[1], 55, "Dal")
    tab = k.ann.open_tab("/")
    bid(k.bo, ids[1], 48.5, "Tacos")
    expect becomes_true(5s, () => tab.texts(css(".price")) == ["$48.50"])
    expect tab.texts(css(".ticket .eyebrow")) == ["Yesterday", "Today", "Tomorrow", "Fri, Mar 5"]
    expect tab.texts(css(".ask"))[0] == "For 8 · budget $60.00"
    expect tab.is_visible("Tacos") and tab.is_visible("Bo · 2 bids in all")
    expect tab.texts(css(".cue"))
      == ["Place a bid", "You've been outbid", "Place a bid", "Place a bid"]
    expect tab.texts(css(".ticket:has(.overdue) .eyebrow")) == ["Yesterday"]
  })
}

test "a ticket counts the seats and the waiting, and says where you stand" with test_tabs {
  play(() => {
    k = open_kitchen(seats: 2)
    tab = k.flo.open_tab("/")
    expect tab.texts(css(".seats")) == ["0 of 2 seats taken · 0 waiting"]
    expect tab.count(css(".own-place")) == 0
    sit([k.di, k.ed, k.flo, k.bo], k.id)
    expect becomes_true(5s, () => tab.texts(css(".seats")) == ["2 of 2 seats taken · 2 waiting"])
    expect tab.texts(css(".own-place")) == ["You're waiting"]
    k.di.send(Server.seating.leave(k.id))
    expect becomes_true(5s, () => tab.texts(css(".own-place")) == ["You're seated"])
    expect tab.texts(css(".seats")) == ["2 of 2 seats taken · 1 waiting"]
    expect tab.has_text(css(".rules"), "Only those who are seated have a vote")
  })
}

test "a ticket only asks those who are seated for their vote" {
  play(() => {
    k = open_kitchen()
    sit([k.di], k.id)
    bid(k.ann, k.id, 45)
    close_bidding(k.head_chef, k.id)
    enter_cost(k.head_chef, k.id, 40)
    expect cues(k) == "close_vote watch watch vote"
  })
}

test "everyone is told that a meal's day has passed, until its bidding closes" with test_tabs {
  play(() => {
    k = open_kitchen()
    bid(k.bo, k.id, 50)
    bid(k.ann, k.id, 45)
    wait(24h)
    is_open = each(true, false)
    if not is_open { close_bidding(k.head_chef, k.id) }
    for person in [copy k.head_chef, copy k.ann, copy k.bo, copy k.cy, copy k.di] {
      tab = person.open_tab("/")
      expect tab.is_visible("Its day has passed") == is_open
      tab.click("Lunch")
      expect tab.has_text(css("main"), "This meal's day has passed") == is_open
    }
  })
}

test "the board has the four latest meals that are over" with test_tabs {
  play(() => {
    play_a_month(open_kitchen())
    tab = signed_in("di").open_tab("/")
    expect tab.texts(css(".latest small")) == [
      "Apr 1 · Cy spent $49.25",
      "Mar 31",
      "Mar 31 · Ann spent $64.00",
      "Mar 3 · Bo spent $41.00",
    ]
    expect tab.texts(css(".latest .badge")) == ["Success", "Called off", "Failed", "Failed"]
  })
}

test "meals that are called off weeks ahead don't hide today's verdict" with test_tabs {
  play(() => {
    k = open_kitchen()
    for day in 22..=26 {
      call_off(k.head_chef, k.head_chef.send(Server.posting.post(lunch(day))), "Holiday")
    }

    bid(k.ann, k.id, 50)
    judge(k.head_chef, k.id, 45, [(copy k.di, true)])
    tab = k.di.open_tab("/")
    expect tab.texts(css(".latest small")) == ["Mar 1 · Ann spent $45.00"]
    expect tab.texts(css(".ahead small")) == ["Mar 22", "Mar 23", "Mar 24", "Mar 25"]
  })
}

test "each ticket names its stage" with test_tabs {
  play(() => {
    k = open_kitchen()
    ids = [2, 3].map(day => k.head_chef.send(Server.posting.post(lunch(day))))
    serve(k, k.ann, k.id, 50, 45)
    bid(k.ann, ids[0], 50)
    close_bidding(k.head_chef, ids[0])
    expect k.di.open_tab("/").texts(css(".ticket .badge")) == ["Voting", "Cooking", "Bidding"]
  })
}

// ## Generated calendars

type MarchDay = Int where 1 <= it <= 6
type Fate = in_play | called_off | judged
type Calendar = List<(MarchDay, Fate)> where it.size <= 12

// The calendar is read on March 3, so a meal for a later day can't have been judged yet.
test "the board and the history list the right meals, in order" (meals: Calendar) {
  set_time_limit(2m)
  play(() => {
    (chef, (ann, _)) = (signed_in("admin"), invited("Ann", :cook))
    ids = meals.map(((day, _)) => chef.send(Server.posting.post(lunch(day))))
    for id in ids { bid(ann, id, 50) }
    wait(48h)

    var in_play = List<(Int, Text)>(), over = List<(Int, Text)>()
    for i, (day, fate) in meals {
      match fate {
        :called_off => call_off(chef, ids[i], "No gas")
        :judged if day <= 3 => judge(chef, ids[i], 45, [])
        else => {
          in_play.push((day, ids[i]))
          continue
        }
      }

      over.push((day, ids[i]))
    }

    // Ids sort in the order that the meals were posted.
    newest_first = over.sorted().reversed()
    shown = ann.send(Server.board.get())
    expect shown.in_play.map(it => copy it.id) == first_ids(in_play.sorted(), 12)
    expect shown.latest.map(it => copy it.id) == first_ids(newest_first.filter(it => it.0 <= 3), 4)
    expect shown.called_off.map(it => copy it.id)
      == first_ids(over.sorted().filter(it => it.0 > 3), 4)
    expect ann.send(Server.history.list()).map(it => copy it.id) == first_ids(newest_first, 12)
  })
}

fn first_ids(meals: [(Int, Text)], count: Int) -> List<Text> {
  meals[..min(count, meals.size)].map(it => copy it.1)
}
