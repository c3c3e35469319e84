# Connect the City

A contest for the volunteers who map Accra's trotro routes. Riders log the links that they ride between named stops, one at a time or a whole trip at once, and a rider from another team confirms each one by traveling it too. A trip that was saved by mistake can be undone. The team whose confirmed links join the most stops into one network wins. The app keeps the standings, draws each team's clusters, and points out the ride that would merge two of them. Coordinators keep the stop list, strike mistaken links and set the last day. NOTES.md has the rules.

## Starting it
It needs Node 22.15 or later.

    ADMIN_EMAIL=you@example.com ADMIN_PASSWORD=a-long-password stet run --watch

1. Open http://127.0.0.1:8081, and sign in as that admin. Without those settings the server starts, but has no coordinator.
2. On Stops, press "Load Accra's main stops", or add your own. The loaded positions and the map's shore are approximate.
3. Coordinators don't compete, so create two more accounts, and start a team with each. `stet run` prints the codes that it would mail them.

Admins give out roles on People, and can demote or disable each other. Coordinators can invite riders and disable them. Links and the Desk show a coordinator the email address behind each ride, so they can tell whose account that is.

## What's proved, and what's tested
`stet prove --thorough` checks the proofs, which take the store's own code on trust. They're about calls that return, so they don't rule out running out of time or memory. `stet test --thorough --scripts` runs the tests.

Proved for every mutation, and checked again on every save (src/rules.stet):
- No two links that stand join the same two stops, in either direction. A link never changes its stops, its team or its trip, and its stops stay on the list. A retired stop takes no new links.
- A new link never leaves its rider with more than 30 waiting.
- A rider logs and confirms only as themselves, for their own team, and stays on that team while the link is on record. A coordinator doesn't log, confirm or take back a link.
- Nobody confirms a link of a team that they're on, or are known to have left. Whoever leaves a team is remembered for as long as it lasts.
- A confirmation is never undone or replaced, and a struck link can't be confirmed. Only its rider takes a link back, and only while it's waiting.
- Only a coordinator removes or changes a tip. A link's tips go when it's struck. If it's taken back, a record of it is kept for as long as it has any. What that record says is only tested.
- Every rider's team exists, and so do the teams of every link. Every team has a rider and a join code, and only its own riders change that code.
- Only a coordinator changes the stops, strikes or restores a link, sets the last day, or changes someone else's name. Nobody puts someone else on a team, or takes them off one.
- Nothing is logged, confirmed or taken back from midnight after the last day, by the server's clock. The last day is never set to one that has passed.

Proved, but not checked on saving:
- Nobody joins a team without its code. Only `State.add_rider` can put someone on a team, and each caller has to prove that it holds the code. That a code is hard to guess is only tested.
- A log, a confirmation or a taking back is accepted exactly when the rules in NOTES.md allow it, and changes no other link. That the other mutations accept a fair request is only tested.
- A trip's save is accepted exactly when it has 2 to 20 different stops, something is ticked, each log is one of its legs, each confirmation is between two of its stops, and its rider could do them all one link at a time. It then logs each of those legs once, with the note, confirms just those links, and changes no other. That the page sends the lines that it showed is only tested, and so is which stops are kept for "Ride this trip".
- An undo is accepted exactly when its rider can ride, and it names one or more different links that are theirs, are waiting and are all from one trip. It then takes back just those, changes no other link, and never takes one that was logged singly. The links that one save logs all count as one trip. That two saves never count as one is only tested, and so is that the page sends the links that its question named, and what the form gets back.

Proved of what the queries answer:
- A team's network is just its own links that are confirmed and not struck. Its clusters are connected, have no link between them, leave out no link, and have each stop once. Its score is the size of the largest, and its bonus is the number of links that it has confirmed and that aren't struck.
- The standings list every team once, the best first, with its score and bonus from all the saved links. Its place is one more than the number of teams ahead of it. More stops always place higher, and the bonus settles a tie.
- A team's screen is sent its row of the standings and its clusters, starting with the largest. Each other cluster's hint is a waiting link of theirs that joins it to the largest. Failing that it's the shortest link between the two, in a straight line, that's free to log, or else there really is none. In that case it says whether all of one cluster's stops are retired. It doesn't look for a way through other stops. With any link between the two, the score would be their sizes added up.
- A link's preview always answers. It calls the link free exactly when logging it would succeed, and then gives the score now, the score with that link, and whether it merges two clusters. It only offers to confirm a link that the rider may confirm. That it always offers one is only tested.
- A trip's preview answers whenever its rider can ride and its stops are a trip. It has a line for each leg, in order: Confirm if the rider may confirm the link there, Log if they may log it after the earlier ticked ones, and Skip only if neither. Then it has one Confirm for each other link that they may confirm between its stops, and no more. What it gives the page to save is just the ticked lines, and if there are any, that save is accepted so long as nothing has changed. Which lines are ticked, the Skip lines' reasons, and that the other links come oldest first are only tested.
- The score that a trip's preview promises is the team's score with just the ticked Log lines added to its network, in whatever order they're confirmed.
- An undo's question names just its trip's waiting links, and that undo is accepted so long as nothing has changed. That its rider always gets a question, that it's in riding order, and which links it says will stay are only tested.
- When one link's preview calls it free, it warns of a strike exactly if those stops have a struck link, and gives the latest strike's reason. That trips and merge hints carry the same warning is only tested.
- A link that's shown to a coordinator says which accounts logged and confirmed it, and one that's shown to a rider doesn't. Finding those accounts' email addresses is only tested.
- The standings, the queue of waiting links and the spreadsheet never meet a missing team, rider or stop.
- No query's answer to a rider, or its refusal, depends on any tip, on the record of a reported link that was taken back, or on another team's join code. This covers the queries that are listed in src/privacy.stet, which today is all that a rider can read the store with. It doesn't cover mutations, the spreadsheet or timing.

Checked on every save, and not proved:
- No saved link is confirmed by its own team or rider, whichever mutation saves it.
- No new name has a hidden character in it. Which characters count as hidden is only tested.
- No two stops or teams share a name. That case and spacing make no difference to a name is only tested.

Only tested:
- All that the screens show. Nothing about the page is proved, and it's the page that adds up a hint's two sizes, and counts a trip's bonus points.
- The counts of waiting links that are shown, the Desk's list, the city map's lines, the top confirmers, the rosters, the search and the spreadsheet's cells. src/drawn_contest.tests plays drawn contests against a plain model, and compares the standings, the map, the confirmers, the hints, the previews and the Desk after every step. Those contests have trips and undos too, with other riders' steps between a preview and its save, or a question and its undo.
- That no mutation gives away a join code, a tip or that a link was reported, and that no route gives away an email address (src/access.tests). The compiler checks that only two functions in src/access.stet can read a saved code or a tip's text. Other code can still test a guess at a code, find who sent a tip and about which link, and read the record of a link that was taken back.
- That a refusal for too many waiting links comes after any other reason, and how each refusal is worded.
- Accounts and roles, and what happens in races (src/races.tests), lost replies and crashes.
- That a contest of 600 stops and 4,000 links is scored correctly by the built server, which then takes a trip that logs 19 links, its undo, and a trip that confirms 190 (test/large_contest.mjs).

The app can't tell whether someone really rode a link, or has a second account on another team. Riders can report a link, and a coordinator can strike it and disable the account.

## Where things are
- src/ is the server. Start with records.stet for the data, rules.stet and access.stet for the rules, clusters.stet and scoring.stet for the score, and rides.stet, trips.stet and undoing.stet for what riders do. validity.stet, merging.stet, trip_claims.stet and privacy.stet are only proof.
- site/ is the page, which starts in site/src/app.stet. share/ has what both sides use.
- The page uses Stet's data table, zoomable, combobox, dialog, toasts, tooltips, avatar and icons. The leaderboard and the short feeds are lists and not data tables, since their order is fixed and they have no columns. A trip's stops are a plain list with a combobox: MultiSelect can't insert in the middle, and the sortable list is for moving rows, which a trip doesn't need. The maps are drawn by hand in SVG, since Stet has no part for that.
- After changing a saved type, run `stet accept`, and commit what it writes.

## Putting it online
Stet's pages are experimental, and `stet doc KNOWN.pages` lists their known bugs.

For a hosting service, run `stet release --verify --target x86_64-linux-gnu` and then `stet deploy docker`, which adds a Dockerfile and out/backup. Ship everything in out/, and give it these settings. `stet doc DEPLOY BACKUPS` has the rest.
- HOST=0.0.0.0 serves other machines, and PORT is 8080 by default. HOSTS lists the names that people call it by, separated by commas, such as notes.example.com or a router's nas.lan or nas.fritz.box. The server refuses any other, apart from an address or a local name such as localhost.
- STET_BEHIND_PROXY=https says that a proxy in front of it handles TLS. With no proxy, as on a local network, set it to `none`. Passwords and cookies then travel unencrypted.
- DATA is the folder that it saves in, which has to be on a disk that lasts. After the first start, set DATA_THERE=1, so that it won't start empty if that disk is missing. Back it up with `out/backup --from FOLDER --to NEW_FOLDER`, and never with cp.
- ADMIN_EMAIL and ADMIN_PASSWORD add an admin. Use an address that's yours, since its mail can reset the password. If no admin can sign in, a new address adds another.
- SMTP is the mail relay's HOST:PORT, and SMTP_LOGIN is user:password@HOST if it needs a login. MAIL_FROM is the sender's address, and SITE_URL is where a mail's links lead. Nobody can create an account until those are set. To try a built server on your own machine, SMTP=log prints the mail instead.
