# Notes

## Open questions
None.

## Rules that must always hold
### Who may see and do what
| Person | May |
|-|-|
| A visitor | Sign in, or create an account. Anyone may, and then waits to be let in |
| A newcomer, who has just joined | See and change their own account, and nothing else until a chef lets them in |
| A diner | See every meal, its table, every bid and the standings. Take a seat or give it up, and vote if they're seated |
| A cook | Do what a diner does, and bid |
| A sous chef | Do what a diner does. Post a meal and run it: change it, add someone to its table or remove them, strike a bid, close the bidding, pass it on, enter the cost, close the vote or call it off. Let people in, invite them or disable them, as diners and cooks |
| A head chef | Do what a sous chef does, and give any role |

### The contest
1. Only a chef posts a meal, and it starts with no bids, standing or struck.
2. Only a cook bids, in their own name, and only while the bidding is open. It stays open, whatever the date, until a chef closes it or calls the meal off.
3. A bid is lower than the best one at the moment that it's saved, and is never over the top budget.
4. Nobody changes a meal's day, head count, budget or wording under a bid, or bids unaware that they've changed.
5. A meal that's being cooked always has a cook, who has its lowest standing bid. A bid only goes away if a chef strikes it while the bidding is open, or passes the meal on from its cook, and then it stays on show.
6. Only a chef runs a meal. Any chef, sous or head, may, apart from one who has a standing bid on it. Chefs don't bid, and the cook can't enter the cost, even after a promotion.
7. A meal goes from bidding to cooking to voting to its verdict, and never back. A meal that's over never changes.
8. Only those who were seated when the cost was entered can vote, so the cook can't. Each has one vote, which only they can cast or change, and only while the vote is open. On a meal that has no table (rule 24), everyone who has been let in has one, apart from the cook.
9. The verdict counts every vote, once.
10. A meal succeeds only if it costs no more than the bid and more than half the votes cast approve. Someone who doesn't vote counts for neither side.
11. Success earns the cook the amount saved, which is the top budget less the real cost. A dollar is a point, and cents count. Failure gives one point to each outbid rival, however often they bid. Nobody else gets anything, and nobody loses points.
12. Nobody is shown how someone else voted, not even a chef. Everyone sees who has voted and who has yet to, and the totals once the vote closes. Those can give a vote away, and the page warns of that before someone votes.

### Names and text
13. The crew is everyone who has been let in or invited, including those who are disabled. No change of name, invitation or letting-in gives two of them the same name, even when people act at once. README.md says which names are the same.
14. A newcomer may choose a name that's taken. It reserves nothing, and they learn nothing of the crew's names.
15. A person's name, a meal's title and a dish show something, and have no control character, line break or direction override.
16. What's already saved stays as it is and keeps working, even if it would now be refused. No meal gets stuck, and nobody is locked out, because of these rules.

### The table
17. A meal has as many seats as its head count, and those who are seated never outnumber it. Nobody has two places.
18. Anyone who has been let in may ask for a seat, and joins the end of the waiting list if none is free. Asking again changes nothing, and someone who leaves and asks again starts at the end.
19. Nobody waits while a seat is free, or is passed by someone who asked later, even when people act at once.
20. People give up their own place. Only a chef who may run the meal removes someone else, or adds them as if they had asked. A chef can't add a newcomer, someone who is disabled, or someone who hasn't accepted their invitation.
21. The cook takes no seat. Bidders sit or wait like anyone else, until closing the bidding or passing the meal on makes one of them the cook. That takes them off the table or the list, and the cook can't get back on. Nobody gets back a place that they lost by becoming the cook, however briefly.
22. A new day empties the table and the list. No other change to a meal's terms unseats anyone, so a head count below the number seated is refused. The date never stops a change that keeps the meal's day.
23. The table is open from posting, whatever the date, until the cost is entered or the meal is called off. Then it never changes, and stays on show. The cost is refused while nobody is seated.
24. Of the meals that were saved before there were tables, those being bid on or cooked start with an empty one. The rest have none, and no saved verdict or point changes.

### Passing a meal on
25. Only a chef who may run a meal passes it on, and only while it's being cooked, whatever the date. It's refused if nobody else has a standing bid.
26. It strikes all of the cook's standing bids, and nobody else's. From then on, the one who dropped out counts as someone who didn't bid, so they may ask for a seat like anyone else, and vote if seated.
27. Whoever then has the lowest standing bid is the cook, with that bid and its dish, even if they've been disabled or given another role. The bidding doesn't reopen, and the meal can be passed on again.
28. Nobody calls a meal off or enters its cost unaware that it has been passed on.

## Other rules that people will notice
- A meal is posted for, or moved to, today or up to 365 days ahead, by the server's time zone. A day can have several.
- Amounts are in dollars and cents, up to $100,000. A head count is from 1 to 500.
- The first bid may be the whole budget. A cook may lower their own bid, and isn't their own rival.
- A cook can have up to 200 standing bids on a meal, and is warned when ten are left.
- Each bid names a dish, and can't be taken back. The page asks before it sends one that's under a third of the price to beat.
- If a meal's terms change while a cook is on its screen, their next press is stopped, and what they typed stays. If they leave or reload after typing a price, and the terms have changed since they began it, it's quoted in a notice and has to be typed again.
- Chefs are trusted with the result. Nothing stops one from striking bids or passing a meal on until a favorite is lowest, calling off a meal that's going badly, choosing who sits at the table, closing the vote early, disabling a voter or inviting a second address of their own.
- While the bidding is open, a chef can only strike the lowest bid. A struck bid doesn't make its cook a rival.
- While the bidding is open after a meal's day, the board and the meal's screen tell everyone that its day has passed.
- The bidding can't close with no bids. If a lower bid comes in while a chef is closing it, they're told, and have to press again.
- A chef is asked before a meal is passed on. The question names who is dropping out, who will cook, and their bid and dish. If another chef has just passed it on, they're told, and have to press again.
- If another chef has passed a meal on since a chef opened its screen, their first press to call it off or enter its cost saves nothing, and tells them who is cooking now. What they typed stays, and a second press goes through. A new bid, a change of name or the closing of the bidding doesn't stop them. But a bid that's struck and a closing do, if their screen hears of both at once, since that looks just like a passing on.
- "Pass it on" is still offered when nobody else has a standing bid. Pressing it asks nothing, and tells the chef to call the meal off instead.
- A chef can call a meal off, with a reason, until the cost is entered. Nobody gets points for it. If another chef has just changed its terms, they're told, and have to press again.
- The board lists the four latest meals that are over, up to today's. Apart from those, it lists the next four that have been called off ahead of their day.
- The cost can be $0, and can't be entered before the meal's day. Entering it opens the vote, and it can be corrected until that closes.
- The cost form names those who are seated. If they've just changed, the chef is told, and has to press again. A change to the waiting list, to the order of the seats or to someone's name doesn't count.
- The form for changing a meal warns that a new day empties the table, as soon as another day is chosen.
- A chef is asked before someone is removed from a table. Leaving, or removing someone, does nothing if they've already gone, though a cook who tries to leave is told that they have no seat.
- The vote stays open until a chef closes it. A tie fails, and so does a meal with no votes.
- A meal counts toward the month of its day, whenever its verdict came. Cooks who are level share a place.
- "Under budget" in the standings is the budgets less the real costs of all the meals that were served, including those that failed.
- Someone who is disabled or given another role keeps their bids, votes and points, and their place at a table or on its list.
- One person can save up to 2,000 changes in a day.
- A name, a title, a dish or a reason in Arabic or Hebrew reads from right to left, and doesn't move the words and figures beside it.
- Only chefs see other people's email addresses. Everyone can change their own name.
- A chef who can't let a newcomer in, because their name is taken, is told to have them change it. Someone who was turned away isn't one of the crew, so their name is free.
- People shows every name and address in full, at any width from 320 pixels. It lists those who were turned away under a heading of their own, where "Enable" has them wait to be let in again.
- An invitation holds its name until it's withdrawn, even once its link has expired.
- A head chef who is added by the server's settings is called "Head chef", or else the first of "Head chef 2", "Head chef 3" and so on that's free.
- A saved name or title that would now be refused can be saved again, but only exactly as it is. So a chef can change such a meal's budget, send such an invitation again, or let in a newcomer whose old name is unreadable.
- The bid form starts with the cook's last dish, unless that would now be refused.
