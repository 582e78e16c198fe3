// The first screen's data: the meals that are in play.
import time
import server/backend { Now, ServerZone, User }
import ./access
import ./calendar
import ./meal { Terms }
import ./state { State }

pub data Ticket { key id: Text, terms: Terms }

pub data Board { today: time.Date, may_post: Bool, in_play: List<Ticket> }

export query get(user: User, db: State, now: Now, zone: ServerZone) -> Board {
  viewer = access.viewer(user)
  var in_play = db.meals.all().map(row => Ticket { id: row.key(), terms: row.value().terms })
  in_play.sort_by(ticket => ticket.terms.day)
  Board { today: calendar.today(now, zone), may_post: viewer.may_post(), in_play }
}
