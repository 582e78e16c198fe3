// A meal on the board, drawn as a kitchen ticket.
import locale
import time
import ../../share/money { dollars }
import ../../src/board { Cue, Seats, Ticket }
import ../../src/meal { Stage }

// A cue that's "urgent" is waiting for the person who sees it.
table wording(cue: Cue) -> (Str, Literal) {
  :bid           => ("Place a bid", "urgent")
  :outbid        => ("You've been outbid", "urgent")
  :leading       => ("You're the lowest bidder", "calm")
  :close_bidding => ("Close the bidding", "urgent")
  :cook          => ("You're cooking", "urgent")
  :enter_cost    => ("Enter the cost", "urgent")
  :vote          => ("Cast your vote", "urgent")
  :close_vote    => ("Close the vote", "urgent")
  :voted         => ("You've voted", "calm")
  :watch         => ("Take a look", "calm")
}

table stage_badge(stage: Stage) -> (Str, Literal) {
  :bidding => ("Bidding", "primary")
  :cooking => ("Cooking", "warning")
  else     => ("Voting", "hue-1")
}

fn day_label(day: time.Date, today: time.Date) -> Text {
  match time.days_between(today, day) {
    -1 => "Yesterday"
    0 => "Today"
    1 => "Tomorrow"
    else => "{locale.date(day, :short_weekday)}, {locale.date(day, :month_and_day)}"
  }
}

pub view TicketCard(ticket: Ticket, today: time.Date) {
  terms = ticket.terms
  (stage, stage_tone) = stage_badge(ticket.stage)
  (cue, cue_tone) = wording(ticket.cue)

  <li>
    <div class="ticket">
      <div class="row">
        <span class="eyebrow">{day_label(terms.day, today)}</span>
        <span class="badge end {stage_tone}">{stage}</span>
      </div>
      <h3><a href="/meals/{ticket.id}"><bdi>{terms.title}</bdi></a></h3>
      <p class="muted ask">"For {terms.head_count} · budget {dollars(terms.budget)}"</p>
      if ticket.seats is some(seats) { <SeatCount seats={seats} head_count={terms.head_count}/> }
      if ticket.stage is :bidding and terms.day < today {
        <p><span class="badge warning overdue">"Its day has passed"</span></p>
      }
      <div class="best">
        if ticket.best is some(lowest) {
          <p class="price">{dollars(lowest.amount)}</p>
          <p class="dish"><bdi>{lowest.dish}</bdi></p>
          <p class="muted">
            <bdi>{lowest.cook}</bdi>" · {ticket.bid_count.with_noun("bid", "bids")} in all"
          </p>
        } else {
          <p class="dish muted">"No bids yet"</p>
        }
      </div>
      <p class="cue {cue_tone}">{cue}</p>
    </div>
  </li>
}

view SeatCount(seats: Seats, head_count: Int) {
  <p class="muted seats">
    "{seats.taken} of {head_count.with_noun("seat", "seats")} taken · {seats.waiting} waiting"
  </p>
  if seats.own_place is some(place) {
    <p class="own-place">
      match place {
        :seated => <span class="status success">"You're seated"</span>
        :waiting => <span class="status warning">"You're waiting"</span>
      }
    </p>
  }
}
