# Notes

## Rules that must always hold
### Who may see and do what
| Person | May |
|-|-|
| A visitor | Sign in, or create an account. Anyone may, and then waits to be let in |
| A newcomer, who has just joined | See and change their own account, and nothing else until a chef lets them in |
| A diner | See every meal, its table, every bid and the standings. Take a seat or give it up, and vote if they're seated |
| A cook | Do what a diner does, and bid |
| A sous chef | Do what a diner does. Post a meal and run it: change it, add someone to its table or remove them, strike a bid, close the bidding, pass it on, enter the cost, close the vote or call it off. Let people in, invite them or disable them, as diners and cooks |
| A head chef | Do what a sous chef does, and give any role |

### The contest
1. Only a chef posts a meal or runs it. Any chef may run it, apart from one who has a standing bid on it, so the cook can't enter the cost even after a promotion.
2. A meal starts with no bids, standing or struck. It goes from bidding to cooking to voting to its verdict, and never back, unless a chef calls it off, with a reason, before the cost is entered. A meal that's over never changes.
3. Only a cook bids, in their own name, and only while the bidding is open. It stays open, whatever the date, until a chef closes it or calls the meal off. A bid is lower than every standing bid at the moment that it's saved, and is never over the top budget.
4. A meal's terms are its day, head count, budget and wording. They never change under a standing bid.
5. The lowest bidder becomes the cook when the bidding closes, so it can't close with no bids. While the meal is being cooked, whatever the date, a chef may pass it on if someone else has a standing bid. That strikes all of the cook's bids and nobody else's. Whoever is then lowest is the cook, with that bid and its dish, and the meal can be passed on again.
6. The only other way for a bid to go is that a chef strikes the lowest one while the bidding is open. A struck bid stays on show, and counts for nothing else. So someone who dropped out is no rival, and may sit and vote like anyone who didn't bid.
7. Only those who were seated when the cost was entered can vote, so the cook can't. Each has one vote, which only they can cast or change, and only until a chef closes the vote. The verdict counts every vote, once.
8. A meal succeeds only if it costs no more than the bid and more than half the votes cast approve. So a tie fails, as does a meal with no votes, and someone who doesn't vote counts for neither side.
9. Success earns the cook the top budget less the real cost. A dollar is a point, and cents count. Failure gives one point to each outbid rival, however often they bid. Nobody else gets anything, a meal that's called off gives nothing, and nobody loses points.
10. Nobody is shown how someone else voted, not even a chef. Everyone sees who has voted and who has yet to, and the totals once the vote closes.
11. Nobody acts unaware that what their press depends on has changed. Such a press saves nothing and says why, what they typed stays, and they can press again. README.md has the known limits of this.

    | A press to | Is stopped if someone else has |
    |-|-|
    | Bid | Changed the terms since the cook opened the meal's screen |
    | Change a meal | Changed the terms since the form was opened |
    | Close the bidding, strike a bid or pass the meal on | Changed which bid is lowest since the chef was asked |
    | Call a meal off | Changed the terms or passed it on since the chef opened its screen |
    | Enter the cost | Changed who is seated, or passed it on since the chef opened its screen |
    | Correct the cost or close the vote | Corrected the cost |

    A chef is told once that a meal has been passed on, and who is cooking now. Nothing else stops a press, such as a change to someone's name, the waiting list or the order of the seats.

### The table
12. A meal has as many seats as its head count, and those who are seated never outnumber it. Nobody has two places.
13. Someone who asks for a seat joins the end of the waiting list if none is free. Nobody waits while a seat is free, or is passed by someone who asked later, even when people act at once. Asking again changes nothing, and someone who leaves and asks again starts at the end.
14. People give up their own place. Only a chef who may run the meal removes someone else, or adds them as if they had asked. A chef can't add a newcomer, someone who is disabled, or someone who hasn't accepted their invitation.
15. The cook takes no seat. Bidders sit or wait like anyone else until one of them becomes the cook. That takes them off the table or the list, and they don't get that place back, however briefly they were the cook.
16. A new day empties the table and the list. No other change to a meal's terms unseats anyone, so a head count below the number seated is refused.
17. The table is open from posting, whatever the date, until the cost is entered or the meal is called off. Then it never changes, and stays on show. The cost is refused while nobody is seated.

### Names and saved data
18. The crew is everyone who has been let in or invited, including those who are disabled. No change of name, invitation or letting-in gives two of them the same name, even when people act at once. A newcomer may choose a name that's taken. It reserves nothing, and they learn nothing of the crew's names.
19. A new name, title or dish can be read. README.md says what that means, and which names are the same.
20. What's already saved keeps working, even if it would now be refused. No meal gets stuck, nobody is locked out, and no verdict or point changes.

## Other rules that people will notice
### Posting and bidding
- A meal is posted for, or moved to, today or up to 365 days ahead. The date never stops a change that keeps the meal's day. A day can have several meals.
- Amounts are in dollars and cents, up to $100,000. A head count is from 1 to 500.
- The form for changing a meal warns that a new day empties the table, as soon as another day is chosen.
- The first bid may be the whole budget. A cook may lower their own bid, and isn't their own rival.
- A cook can have up to 200 standing bids on a meal, and is warned when ten are left.
- Each bid names a dish, and can't be taken back. The page asks before it sends one that's under a third of the price to beat.
- The bid form starts with the cook's last dish, unless that would now be refused. It offers undercuts of $0.25, $1.00 and $5.00, as long as they leave a price.
- If a cook leaves or reloads after typing a price, and the terms have changed since they began it, it's quoted in a notice and has to be typed again.
- While the bidding is open after a meal's day, the board and the meal's screen tell everyone that its day has passed.

### Running a meal
- A chef is asked before a meal is passed on. The question names who is dropping out, who will cook, and their bid and dish. If nobody else has a standing bid, "Pass it on" asks nothing, and tells the chef to call the meal off instead.
- A chef is asked before someone is removed from a table. Leaving, or removing someone, does nothing if they've already gone, though a cook who tries to leave is told that they have no seat.
- The cost form names those who are seated. The cost can be $0, and can't be entered before the meal's day. It can be corrected until the vote closes.

### The board and the standings
- The board lists the four latest meals that are over, up to today's. Apart from those, it lists the next four that have been called off ahead of their day.
- A meal counts toward the month of its day, whenever its verdict came. Cooks who are level share a place.
- "Under budget" in the standings is the budgets less the real costs of all the meals that were served, including those that failed.

### People
- Someone who is disabled or given another role keeps their bids, votes and points, and their place at a table or on its list. A meal can still be passed on to them.
- Only chefs see other people's email addresses. Everyone can change their own name.
- A chef who can't let a newcomer in, because their name is taken, is told to have them change it. An invitation holds its name until it's withdrawn, even once its link has expired.
- People shows every name and address in full, at any width from 320 pixels. Those who were turned away aren't among the crew, and have a heading of their own, where "Enable" has them wait to be let in again.
- A head chef who is added by the server's settings is called "Head chef", or else the first of "Head chef 2", "Head chef 3" and so on that's free.
- One person can save up to 2,000 changes in a day.

### What earlier releases saved
- Of the meals that were saved before there were tables, those being bid on or cooked start with an empty one. The rest have none, and there everyone who has been let in has a vote, apart from the cook.
- A saved name or title that would now be refused can be saved again, but only exactly as it is. So a chef can change such a meal's budget, send such an invitation again, or let in a newcomer whose old name is unreadable.
