# Staff Meal Underbid

Staff Meal Underbid is a web app that turns a bistro's staff meal into a contest. A chef posts the meal with a head count and a top budget, the cooks underbid each other, and the lowest bidder cooks it. People take the seats at its table or wait for one, and those who are seated vote on whether it was good.

A cook who stays within their bid and wins more than half the votes earns the amount saved, as points. If they fail, each rival whom they outbid gets a point. NOTES.md has all the rules.

## Running it
You need Stet, and Node 22.15 or later. In this folder, run:

    ADMIN_EMAIL=you@example.com ADMIN_PASSWORD=change-this-soon stet run --watch

Open http://127.0.0.1:8081, and sign in with that address and password. You are the head chef. The server saves everything in the folder data/, and it prints each email in the terminal in place of sending it.

To check a change, run `stet prove --thorough` and then `stet test --thorough --scripts`. The tests need Chromium too.

## Your first meal
You need one cook besides yourself, so you'll play her in a second window.
1. Open the same address in a private window, and press "Create an account". Join as Ann, with any email address and a password of at least 8 characters. The code that the page then asks for is in the terminal.
2. In your own window, open People and press "Let in as cook". You could also have invited her from there.
3. On the board, press "Post a meal". Call it Lunch, give it a head count of 2 and a top budget of $60, and press "Open the bidding". Then press "Take a seat", since only those who are seated can vote.
4. As Ann, open Lunch from the board. Offer to cook dal for $45, and press "Place bid". Any other cook could now underbid her.
5. As the chef, press "Close the bidding" and confirm it. Ann is now the cook. If she dropped out, "Pass it on" would give the meal to the next lowest bidder.
6. Once the meal has been served, type a real cost of $40 and press "Enter the cost". That opens the vote.
7. Vote "Yes, it was", and then press "Close the vote" and "Give the verdict". Ann stayed within her bid and pleased the table, so the $20 that's left of the budget gives her 20 points under Standings.

## What's proved, and what's tested
A rule that's proved holds for every input, while a test only tries some. In short, these are proved of the server:
- Only the right people can bid, run a meal, take a seat or vote, and only at the right stage.
- A new bid is lower than every standing bid, and seats go to people in the order that they asked.
- A verdict counts each vote once, and the points and the standings follow from the verdicts.
- Nothing that the contest's screens are sent shows how someone else voted, apart from the final totals.

All that the page does is only tested. So are signing in, most of managing people, and what happens in a crash or on a bad network. The rest of this section has the details.

### What the proofs rest on
The proofs are about what the server saves and sends. They don't promise that a call gets an answer. They take Stet's word for its store, and for who is signed in and with what role. A person here means an account, so nothing is proved about someone who has two.

Several of the rules below rely on jobs that are only tested: working out which day it is at the bistro, looking up a person's name, and telling who is one of the crew, whether two names are the same and which characters can be read.

### Proved of every change
No request can break these, even one of a kind that's added later, and each is also checked as a change is saved:
- None of the crew is given a name that another of them has.
- A name, a title or a dish that's new or changed passes the rule for readable text.
- Only a chef posts a meal. It starts with an empty table and no bids, standing or struck, and its terms don't change under a standing bid.
- A bid is a cook's own, is made while the bidding is open, is within the budget, and is lower than every standing bid. It only goes if a chef strikes it or passes the meal on, and then it's kept among the struck bids. No bid takes its cook past 200 standing bids on one meal.
- Once the bidding has closed, only a chef with no standing bid on a meal changes its cook, and only while it's being cooked. That strikes all of the cook's bids and nobody else's, and leaves the meal with a cook. The one who dropped out never has a standing bid on it again.
- Only a chef with no standing bid on a meal moves it to another stage or sets its cost, so its cook never does.
- A meal goes through its stages in order, and never changes once it's over.
- Someone only joins a table or its list at the end, by asking or by being added by a chef who has no bid on the meal. A chef can't add a newcomer, or anyone who is disabled or still invited.
- Someone only loses their place by leaving, by being removed by such a chef, by becoming the cook, or to a new day, which empties the table and the list.
- Nobody has two places, is passed by someone who asked later, or is sent from a seat back to the list. The cook has no place. Those who are seated never outnumber the head count, and nobody waits while a seat is free.
- The vote doesn't open with nobody seated. A table never changes once the cost is entered or the meal is called off.
- Each person has at most one vote on a meal, which they cast themselves while the vote is open. The cook and newcomers can't cast one, and where there's a table, only those who are seated can.
- A verdict has the cost that was entered, and counts each of that meal's ballots once, on its own side.
- A meal's bids keep falling, so the last is the lowest, and it isn't cooked without one. A new release also checks this of the meals that it finds saved, and won't start if it's false.

### Proved of each thing that people can do
This covers posting, changing and calling off a meal, asking for a seat, leaving, adding and removing someone, bidding, striking a bid, closing the bidding, passing a meal on, entering and correcting the cost, voting, and closing the vote.
- Each is accepted exactly when NOTES.md allows it. So the date never stops a change that keeps a meal's day.
- What's saved is what was sent, and no other meal, ballot or name changes.
- These are refused if the person was looking at something that's out of date:
  - bidding, changing a meal or calling it off, if its terms have changed;
  - closing the bidding, striking a bid or passing a meal on, if the lowest bid has changed;
  - entering the cost, if who is seated has changed;
  - calling a meal off or entering its cost, if it has been passed on;
  - correcting the cost or closing the vote, if the cost has changed.

  Nothing else is compared. The server tells that a meal has been passed on by its number of struck bids, which is proved to grow whenever the cook is replaced, and never to fall. That the page tells the server what the person really saw is only tested, and so is whom it names as the next cook or the new one.
- Only a chef ends the bidding. Whatever the date, a cook who has bids left may bid until then, and nobody may after.
- A chef who has no bid on a meal can always end it, by calling it off or closing its vote.

A newcomer is only let in if none of the crew has their name. That's proved of the one function that can change a role.

### Proved of what the server sends
- The board, a meal, the history, the standings and a cook's record go to everyone who has been let in, and to nobody else. What's on the board is only tested.
- A meal comes with its saved terms, stage and bids, the lowest bid first and each under its cook's name. It has those who are seated and those who are waiting, in order, the number of free seats, and who has yet to vote. It has this person's own vote, and just the actions that they're allowed.
- A meal is a success exactly when it cost no more than the bid and more than half the votes approve. A success earns the cook the budget less the cost, and a failure earns each outbid rival one point. The receipt lists everyone who scored, once.
- The standings count every meal of the period that has a verdict, once. They list each of its bidders once, in order, with the right sums and places.
- A cook's record gives the right points for each meal in it, and those add up to its total. Each meal in the history is over, and has the right day, budget, ending, cook, dish, bid, cost and votes. That each of those lists has the right meals, once each and in order, is only tested, and so are a record's counts of meals.

### The secret ballot
It's proved, in src/secrecy.stet, that changing how someone voted makes no difference to what the server sends anyone else. That covers the board, a meal, the history, the standings, a cook's record, and the replies to the fifteen actions above. The one exception is the totals, which are shown once the vote closes.

That proof doesn't cover the account routes, a route that's added later, or how long a reply takes. For every route, the compiler checks that a ballot is only made by voting, and only opened to show a voter their own or to be counted as the vote closes. Two tests also play a scene both ways, and compare every route's replies.

### Only checked or tested
That only a chef sets someone else's name is checked as each change is saved, and isn't proved. Which roles a chef may give is proved of the function that decides it, and the rest of managing people is only tested.

Everything else is only tested. That includes accounts, who sees email addresses, that a newcomer learns nothing of the crew's names, which old meals get a table, the limit on one person's saves, people acting at once, lost replies, crashes, that no request causes a panic, and all that the page shows.

src/season.tests plays generated meals on the whole server, and compares the outcome with a plain model. src/table_model.tests does the same for the table and src/crew.tests for names. src/new_cook.tests and src/stale_price.tests draw what happens between someone's typing and their press. The three files src/before_*.tests start on stores that earlier releases saved, and src/first_meal.tests follows the seven steps above.

## Known limits
### Whom the contest trusts
- Chefs are trusted with the result. Nothing stops one from striking bids or passing a meal on until a favorite is lowest, calling off a meal that's going badly, choosing who sits at the table, closing the vote early, disabling a voter or inviting a second address of their own.
- A cook who is made a chef can disable someone who is due to vote on their meal.
- A cook who drops out may take a seat, and so can vote their replacement down.
- The totals can give votes away, as when they're unanimous, or when you and one other person were the only voters. A small table makes that likely, and the page warns of it before someone votes.
- Whoever runs the server can read the ballots in its data.

### When people act at once
- A chef may not be stopped if the seats, the terms or the cost change while one of their own saves is on its way. Nor is a cook whose stopped press arrives just after the change was undone.
- A chef's first press to call a meal off or enter its cost is stopped if their screen hears of a struck bid and the closing at once, since that looks just like a passing on.
- Two chefs who decide on a newcomer at once overrule each other.

### On the page
- Inviting someone again gives them the form's role, which starts at diner.
- On a narrow phone, an amount of $1,000 or more can split between its digits.
- Past meals can't find "$45.00" or "2 of 3", and sorting by "Meal" leaves called-off meals last.

### In names and text
- Names that merely look alike aren't caught. "Bo" with a Cyrillic о is another name, and so is "Bo K" with a blank such as U+2800 in place of its space, which counts as "BoK". Capitals follow Unicode's default rules, so the Turkish "IŞIK" and "Işık" differ.
- The rule for readable text knows nothing of fonts, so a lone accent, a pile of accents or a character that a device can't draw gets through. It doesn't cover a meal's notes, or the reason for calling one off.
- An old name, title or dish that has an unmatched direction isolate can still move the text beside it.

## Finding your way
The server is in src/, the page is in site/, and what both use is in share/.
- src/meal.stet has the saved types, where a table is one line of people whose first so many are seated. It also says who is the lowest bidder and who is the cook, as site/src/bids.stet does for the page.
- src/state.stet holds every change to the rules in src/contest_rules.stet.
- src/access.stet says who may do what and when, src/ballot_box.stet reads the ballots, and src/scoring.stet decides verdicts and points.
- The files that src/routes.stet lists export what the screens in site/src/ call.
- site/src/guards.stet keeps track of what a person knew when they pressed, and src/guards.stet has the server's checks of the cook and the lowest bid.
- src/crew.stet keeps the crew's names apart, and share/readable.stet says what text can be read.
- src/secrecy.stet, src/fair_table.stet, src/fair_passing.stet and src/lemmas.stet are only proofs. Each other claim is on the function that it's about.
- src/kitchen.tests has the cast and the steps that the tests share, and src/old_data.tests starts a test on an old store.
- Of Stet's parts, the page uses the look, data_table, combobox, dialog, menus, tabs, toasts, relative_time, avatar and icons. The crew, the bids, a meal's table and a cook's record are lists and not data tables, since each has one order and no columns to compare.

## Putting it online
For a hosting service, run `stet release --verify --target x86_64-linux-gnu` and then `stet deploy docker`, which adds a Dockerfile and out/backup. Ship everything in out/, and give it these settings. `stet doc DEPLOY BACKUPS` has the rest.
- HOST=0.0.0.0 serves other machines, and PORT is 8080 by default. HOSTS lists the names that people call it by, separated by commas, such as notes.example.com or a router's nas.lan or nas.fritz.box. The server refuses any other, apart from an address or a local name such as localhost.
- STET_BEHIND_PROXY=https says that a proxy in front of it handles TLS. With no proxy, as on a local network, set it to `none`. Passwords and cookies then travel unencrypted.
- DATA is the folder that it saves in, which has to be on a disk that lasts. After the first start, set DATA_THERE=1, so that it won't start empty if that disk is missing. Back it up with `out/backup --from FOLDER --to NEW_FOLDER`, and never with cp. A release from before there were tables refuses the meals that this one saves, so going back to one takes a backup.
- ADMIN_EMAIL and ADMIN_PASSWORD add a head chef. The server starts without them, but nobody can be let in until there is one. Use an address that's yours, since its mail can reset the password. Head chefs can demote or disable each other, and if none can sign in, a new address adds another.
- TZ is the bistro's time zone, such as Europe/Paris, which decides when a day ends. Without it, that's the machine's.
- SMTP is the mail relay's HOST:PORT, and SMTP_LOGIN is user:password@HOST if it needs a login. MAIL_FROM is the sender's address, and SITE_URL is where a mail's links lead. Nobody can join or be invited without mail, so to try a built server with no relay, set SMTP=log, which prints it.

## Names and text
Two of the crew can't be given the same name. Names are the same if they differ only in capitals, in spaces at the ends or doubled spaces, in characters that show nothing, or in whether an accented letter was typed as one character or two.

A new name, title or dish needs one character that shows something, and can't have a control character, a line break, or a direction override, embedding or isolate. What shows nothing is spaces, controls, Unicode's default ignorable characters, U+2800, U+FFF9 to U+FFFC and U+1D159. Those can still stand beside something that shows, as the joiners in Persian and in emoji do, and so can the direction marks such as U+200E.

A name, a title, a dish or a reason in Arabic or Hebrew reads from right to left. The page isolates each one, so that it doesn't move the words and figures beside it.
