# Staff Meal Underbid

A contest for a bistro's crew. A chef posts the staff meal with a head count and a top budget, the cooks underbid each other, and the lowest bidder cooks. Staying within the bid and pleasing more than half the table earns the amount saved, as points. Failing gives a point to each outbid rival. NOTES.md has the rules, and the questions that the brief left open.

    ADMIN_EMAIL=you@example.com ADMIN_PASSWORD=… stet run --watch

Open http://127.0.0.1:8081 and sign in with those, as the head chef. Invite the crew under People, or let them in as they join. `stet run` prints the mail that it would send. It needs Node 22.15 or later, and `stet test` needs Chromium too.

## What's proved, and what's tested
`stet prove` shows that no mutation can break these, and each is also checked as a change is saved:
- Only a chef posts a meal, and its terms don't change under a bid.
- A bid is a cook's own, is made while the bidding is open, is within the budget, and is lower than every standing bid. It only goes if a chef strikes it.
- Only a chef with no standing bid on a meal moves it on or sets its cost, so its cook never does.
- A meal goes through its stages in order, and never changes once it's over.
- Each person has at most one vote on a meal, which they cast themselves while the vote is open. The cook and newcomers have none.
- A verdict has the cost that was entered, and as many votes as there are ballots. That each ballot is counted on the right side is only tested.

These are proved of the functions that decide them:
- The best bid, whose maker cooks, is the lowest.
- A meal is a success exactly when it cost no more than the bid and more than half the votes approve.
- One meal's points follow rule 11 in NOTES.md. Adding them up for the standings is only tested.
- A cook is allowed any bid that the rules permit until the meal's day has passed, and everyone but the cook is allowed to vote. That what they sent is then what's saved is only tested.

The compiler checks that a ballot is only opened in two places: to show a voter their own, and to count them as the vote closes. That no reply gives a vote away is tested, by playing a scene both ways and comparing the replies.

Everything else is only tested: who may read what, accounts and roles, dates, people acting at once, lost replies, crashes, and all that the page shows.

The totals can give votes away, as when they're unanimous or only one person voted. Whoever runs the server can read the ballots in its data.

## Finding your way
- src/meal.stet has the saved types, and src/state.stet holds every change to the rules in src/contest_rules.stet.
- src/access.stet says who may do what and when, and src/scoring.stet decides verdicts and points.
- The files that src/routes.stet lists export what the screens in site/src/ call.
- Of Stet's parts, the page uses the look, data_table, dialog, menus, tabs, toasts, relative_time, avatar and icons. The crew, the bids and a cook's record are lists and not data tables, since each has one order and no columns to compare.

## Putting it online
For a hosting service, run `stet release --verify --target x86_64-linux-gnu` and then `stet deploy docker`, which adds a Dockerfile and out/backup. Ship everything in out/, and give it these settings. `stet doc DEPLOY BACKUPS` has the rest.
- HOST=0.0.0.0 serves other machines, and PORT is 8080 by default. HOSTS lists the names that people call it by, separated by commas, such as notes.example.com or a router's nas.lan or nas.fritz.box. The server refuses any other, apart from an address or a local name such as localhost.
- STET_BEHIND_PROXY=https says that a proxy in front of it handles TLS. With no proxy, as on a local network, set it to `none`. Passwords and cookies then travel unencrypted.
- DATA is the folder that it saves in, which has to be on a disk that lasts. After the first start, set DATA_THERE=1, so that it won't start empty if that disk is missing. Back it up with `out/backup --from FOLDER --to NEW_FOLDER`, and never with cp.
- ADMIN_EMAIL and ADMIN_PASSWORD add a head chef. The server starts without them, but nobody can be let in until there is one. Use an address that's yours, since its mail can reset the password. Head chefs can demote or disable each other, and if none can sign in, a new address adds another.
- TZ is the bistro's time zone, such as Europe/Paris, which decides when a day ends. Without it, that's the machine's.
- SMTP is the mail relay's HOST:PORT, and SMTP_LOGIN is user:password@HOST if it needs a login. MAIL_FROM is the sender's address, and SITE_URL is where a mail's links lead. Nobody can join or be invited without mail, so to try a built server with no relay, set SMTP=log, which prints it.
