# Reviews

## 2027-01-09, of commit 921a2be
I found three bugs, and none of them gives a wrong verdict or wrong points. Ann, Bo and Cy are cooks, Di, Ed and Flo are diners, and Sam is a sous chef. Each case starts with a $60 meal for 2 that's posted for today.

### What I tried
- **The built server,** with 538 people. I played 2,000 random meals, 16 at a time, with passing on, ties and costs at the bid or a cent over, and the points matched a separate tally. One more meal had 6,000 bids, 500 seats and 500 votes. The slowest query that I timed took 14 ms.
- **A stranger, a repeat, a race and a restart:** eight chefs passing a meal on at once, the same request before and after `kill -9`, and two head chefs demoting each other. Also a store that's cut short, linked or in use, a misspelled TZ, and an ADMIN_EMAIL that a member has.
- **The page:** double clicks, outages and late requests, Back, a tab left hidden overnight, and another chef acting under the open questions and forms. Also amounts typed in English, French and German, odd names, 400 bids, two pages of standings, and a phone.

### Bugs, worst first
1. **After midnight, a meal with no bids can't be changed without emptying its table.**
   - Input: Di and Ed are seated, and Flo waits. Nobody has bid by 00:00 the next day. Sam presses "Change", raises the budget to $80, leaves the day alone, and saves.
   - Right: it's saved, and everyone keeps their place. NOTES.md lets a chef change a meal that has no bid, and only limits the day that one is posted for. Its bidding and its table stay open "whatever the date" (rules 2 and 23), because the crew often eats after a late service.
   - Seen: "That day has already passed." A head count of 3 is refused too, and so is adding an allergy to the notes. Sam can only save by choosing a new day, and then Di, Ed and Flo all lose their places. If the owner wants this refusal, NOTES.md needs the rule.
2. **An Arabic or Hebrew name scrambles the figures beside it.**
   - Input: Bo bids $50. Ann changes her name to "علي", and bids $45. Open the meal five minutes later, and the board.
   - Right: the name, and then the figure with its own words, as in "by Ann · $22.50 a head". Such names are allowed.
   - Seen in Chromium, from left to right: "by 22.50$ · NAME a head" and "5 · NAME minutes ago" on the meal, and "2 · NAME bids in all" on the board. "שרה" gives "by $22.50 · NAME a head".
3. **Past meals can't find an amount or a vote as it's shown.**
   - Input: Ann wins at $45, the cost is $40, and two of three voters approve (on a meal for 8). Search Past meals for "$45.00", "$40" or "2 of 3".
   - Right: that meal, whose row reads "$60.00 $45.00 $40.00 2 of 3".
   - Seen: "No results" for each, though "45.00" finds it. With more meals, "2 of 3" found only one that was called off and had no votes.

### For the owner to decide
README.md or NOTES.md names each of these gaps, or the rule that leads to it. I tried them, and they could hurt someone. For the first four, Cy bids $55, Bo $50 and Ann $45, and the bidding is closed.
- **A meal that has just been passed on can be called off unseen.** Sam opens "Call off" and types "Ann is sick". The head chef passes the meal to Bo. Sam presses "Call it off", and Bo's meal is gone for good. NOTES.md says that Sam's screen shows the new cook, but on a phone the dialog covers that.
- **One cook's cost can be entered for another.** Sam types $47, which would fail Ann. The head chef passes the meal on, and Sam's press goes through. Di approves, and Bo gets 13 points. Once the cost is in, it can be corrected, but the meal can't be called off.
- **The one who dropped out can vote their replacement down.** Ann is replaced, takes a free seat and votes no, and Di approves. Bo fails on the tie, though he was within his bid.
- **Someone whom a meal only passes through loses their seat.** Di and Bo are seated, and Ed waits. Bo can't cook either, so Sam passes the meal on twice. Ed now has Bo's seat, and Bo can only join the waiting list.
- **A cook who is made a chef can disable their own voters.** Ann is promoted during the vote on her meal. Di has approved, and Ann disables Ed before he votes. She gets 20 points. Chefs are trusted, but rule 6 otherwise keeps a bidder from running their meal.
- **A cook can pass for someone else.** "Bо" with a Cyrillic о is accepted beside "Bo", and so is "Head chef" with U+2800 for its space. The questions before closing the bidding and passing a meal on tell cooks apart only by name, bid and dish.
- **A small table has no secret ballot.** With two voters, each can work out the other's vote from the totals. The page warns of that.

## 2027-01-09, a second review, of commit e2af9d5
The code is the same as above, so those findings are still open. I found four more bugs, all small and all in what the page shows. None loses data, or gives a wrong verdict or wrong points. The people are the same as above, and the widths are in CSS pixels, in Chromium.

### What I tried
- **Accounts and mail:** inviting someone again, disabling an invitation, joining while invited or with a member's address, a dozen odd addresses, three forms of SITE_URL, and a relay that refuses, defers or hangs among good mail. Also two people on one tablet, and a session that ends under a question.
- **The built server:** 12 cooks bidding and taking seats at once through 12 `kill -9`s, four of them after its writes had begun to fail. None of the 2,117 accepted bids was lost, and nobody's place was. The three old stores read the same before and after a kill. Also markup in names, titles and notes, impossible dates, amounts and ids, and 18 pairs of similar names.
- **The page:** a board left showing past midnight, distant time zones, Thai, Arabic and Spanish browsers, "Add someone" with names that contain each other, sorting and filters, typing that's put back, and widths from 320 to 850.
- **Not tried:** the Dockerfile and out/backup, since `stet deploy docker` needs a tool that this copy of Stet lacks.

### Bugs, worst first
1. **On a phone, a chef can't read the address of the person they're letting in.**
   - Input: Maria joins as maria.fernandez.gutierrez@the-green-bistro.example. A stranger joins as "Maria" too, from maria.fernandez.gutierrez@the-green-bistro.mal.example. Sam opens People at a width of 375.
   - Right: both addresses in full. A newcomer may choose any name (rule 14), so the address is all that Sam has to go by.
   - Seen: "maria.fernandez.gutierrez@the-green-bistro.e…" and "maria.fernandez.gutierrez@the-green-bistro.…", with nothing to press for the rest. An invited sous chef's christopher.lee@example.com is just "christopher.l…", so a typo can't be spotted. If such an invitation is disabled too, the name runs down the row, a letter or two to a line.
   - A cook's record is cut off too. At 390, "Outbid by Maria Fernandez · Mar 1, 2027" is "Outbid by Maria Fernande…", with no day.
2. **On a phone, an amount of $1,000 or more can be split between its digits.**
   - Input: Ann wins a $1,500 meal at $450, and the cost is $442.45. Open Standings at a width of 360. Ordinary meals reach such a total too, after about 50 that save $20.
   - Right: "Under budget" is "$1,057.55", in one piece.
   - Seen: "$1,057.5", with "5" on the next line. During a meal's vote, its budget and cost break in the same way, as in "$1,500.0" and "0". At 375 and 390, those two broke on a $12,000 meal.
3. **A stranger who was turned away is listed under "The crew".**
   - Input: a stranger joins as "Ann", and a chef turns them away.
   - Right: they're kept apart from the crew. NOTES.md says that someone who was turned away "isn't one of the crew" (and see rule 13).
   - Seen: People lists two Anns under "The crew", the second marked "Disabled" and "Newcomer".
4. **Sorting Past meals by "Meal" skips those that were called off.**
   - Input: "apple pie", "éclair" and "Ziti" have verdicts, and "Brunch" and "Lunch" were called off. Press the heading "Meal", and then press it again.
   - Right: apple pie, Brunch, éclair, Lunch, Ziti, which is what that column shows, and then the reverse.
   - Seen: apple pie, éclair, Ziti, Brunch, Lunch, and then Ziti, éclair, apple pie, Brunch, Lunch.

### For the owner to decide
No rule forbids these, but each could hurt someone.
- **A price typed for 2 can become a bid to feed 30.** Bo types $40 on a meal for 2, and opens Standings. Sam changes the head count to 30. Bo goes Back, finds his $40 still in the form, and presses "Place bid". It's accepted with no warning, and he can't take it back. A reload does the same. The screen does show 30, but if he had stayed on it, his press would have been stopped.
- **Two chefs can overrule each other about a newcomer, and neither is told.** Sam presses "Let in as diner", and his request takes three seconds. Meanwhile the head chef presses "Let in as cook". The new cook is then demoted, and can't bid. If Sam pressed "Turn away", the cook is disabled instead.
- **Sending an invitation again can demote the person.** The only way is to fill in the form again, which starts at "Diner". Someone who was invited as a cook then becomes a diner, and the chef is only told "The invitation is on its way."
