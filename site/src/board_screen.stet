// The first screen, which has a ticket for each meal that's in play.
import locale
import ../../share/money { dollars }
import ../../src/board { Ticket }
import ./layout { Shell }
import ./terms_forms { PostDialog }

view BoardScreen() at "/" in Shell {
  live board = await Server.board.get()
  var is_posting = false

  <main class="flow">
    <header>
      <hgroup><h1>"The board"</h1><p>{locale.date(@board.today, :full)}</p></hgroup>
      if @board.may_post {
        <button class="primary" on.click={@is_posting = true}>"Post a meal"</button>
      }
    </header>
    <ul class="tickets">
      for ticket in @board.in_play { <TicketCard ticket={ticket}/> }
    </ul>
  </main>
  if @is_posting {
    <PostDialog today={@board.today} on.close={@is_posting = false}/>
  }
}

view TicketCard(ticket: Ticket) {
  <li class="ticket">
    <h3><a href="/meals/{ticket.id}">{ticket.terms.title}</a></h3>
    <p>"{locale.date(ticket.terms.day)}, up to {dollars(ticket.terms.budget)}"</p>
  </li>
}
