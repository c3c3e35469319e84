# Connect the City

A contest for the volunteers who map Accra's trotro routes. Riders log the links that they ride between named stops, one at a time or a whole trip at once, and a rider from another team confirms each one by traveling it too. A trip that was saved by mistake can be undone. The team whose confirmed links join the most stops into one network wins. The app keeps the standings, draws each team's clusters, and points out the ride that would merge two of them. Coordinators keep the stop list, strike mistaken links and set the last day. NOTES.md has the rules.

## Starting it
It needs Node 22.15 or later.

    ADMIN_EMAIL=you@example.com ADMIN_PASSWORD=a-long-password stet run --watch

1. Open http://127.0.0.1:8081, and sign in as that admin. Without those settings the server starts, but has no coordinator.
2. On Stops, press "Load Accra's main stops", or add your own. The loaded positions and the map's shore are approximate.
3. Coordinators don't compete, so create two more accounts, and start a team with each. `stet run` prints the codes that it would mail them.

Admins give out roles on People, and can demote or disable each other. Coordinators can invite riders and disable them. Links and the Desk show a coordinator the email address behind each ride, so they can tell whose account that is.

## A limit on names
The name of a stop, a team or a person is saved without its hidden characters, by one rule for every script. So a name loses any that its script uses for spelling, and may then be drawn differently. Persian's half-space (U+200C) goes, as do the joiners of Hindi or Sinhala, and the marks that choose a form of a Chinese, Japanese or Mongolian character.

An emoji keeps its own: a joiner between two pictures, the mark after a picture or in a keycap that asks for color or for none, and the hidden letters in the flags of England, Scotland and Wales.

## What's proved, and what's tested
`stet prove --thorough` checks the proofs, and `stet test --thorough --scripts` runs the tests. REVIEWS.md lists the bugs that a review found.

The proofs are about what the server does with a request once it has one. They take the store's own code on trust, and don't rule out running out of time or memory. These parts of every rule below are only tested:
- **The page:** what it shows, that it sends just the lines or links that it showed, and that an unticked line stays unticked (src/unticking.tests).
- **Who is asking:** accounts, signing in, and who has which role.
- **Bad timing:** races (src/races.tests), lost replies, requests that are sent again, later presses (src/every_press.tests), and crashes.
- **The words:** the proofs go by ids, so they don't cover the names that are shown on a link, or how a refusal is worded.

Proved of every change, and checked again on every save (src/rules.stet):
- Two stops have at most one link that isn't struck, in either direction. A link never changes its stops, its team or its trip, and its stops stay on the list. A retired stop takes no new links.
- A new link never leaves its rider with more than 30 waiting.
- A rider logs and confirms only as themselves, for their own team, and stays on that team while the link is on record. A coordinator doesn't log, confirm or take back a link.
- Nobody confirms a link of a team that they're on, or are known to have left. Whoever leaves a team is remembered until that team is removed.
- A confirmation is never undone or replaced, and a struck link can't be confirmed. Only its rider takes a link back, and only while it's waiting.
- Only a coordinator removes or changes a tip.
- Striking a link clears the reports that are found for it. If a link with such reports is taken back, a record of it is kept until they're gone. Finding a link's reports is only tested, and so is what that record says.
- Every rider's team exists, and so do the teams of every link. Every team has a rider and a join code, and only its own riders change that code.
- Only a coordinator changes the stops, strikes or restores a link, sets the last day, or changes someone else's name. Nobody puts someone else on a team, or takes them off one.
- Nothing is logged, confirmed or taken back from midnight after the last day, by the server's clock. The last day is never set to one that has passed.

Proved of what riders do:
- Nobody joins a team without its code. That a code is hard to guess is only tested.
- Logging, confirming or taking back a link is accepted exactly when the rules in NOTES.md allow it, and changes no other link.
- A trip is saved exactly when it has 2 to 20 different stops, something is ticked, and its rider could do all of that one link at a time. Each link to log has to be one of its legs, and each to confirm has to join two of its stops.
- That save logs each ticked leg once, with the note, confirms just the ticked links, and changes no other. Which stops it keeps for "Ride this trip" is only tested.
- An undo is accepted exactly when its rider can ride, and it names one or more different links that are all theirs, all waiting and all from one trip. It takes back just those, changes no other link, and never takes one that was logged singly. The stops and note that it gives back to the form are only tested.
- The links that one save logs all count as one trip. That two saves never count as one is only tested.

Proved of the scores and hints:
- A team's network is just its own links that are confirmed and not struck. Its clusters are connected, have no link between them, leave out no link, and have each stop once.
- A team's score is the size of its largest cluster. Its bonus is the number of links that it has confirmed and that aren't struck.
- The standings list every team once, the best first, with its score and bonus. Its place is one more than the number of teams ahead of it. More stops always place higher, and the bonus settles a tie.
- A team's screen is sent its row of the standings and its clusters, starting with the largest. Any link from the largest to another would give a score of their two sizes added up.
- The hint for such a merge is a waiting link of the team's that would do it, or else the shortest free link between the two clusters, in a straight line. If there's neither, it says whether all of one cluster's stops are retired. It doesn't look for a way through other stops.
- The standings, the list of waiting links and the spreadsheet never meet a missing team, rider or stop.

Proved of the previews and questions:
- One link's preview always answers, and calls the link free exactly when logging it would succeed. It then gives the score now, the score with that link, and whether it merges two clusters.
- It offers to confirm a link only if the rider may. That it offers every such link is only tested.
- For a free link, it warns of a strike exactly when those stops have a struck link, and gives the latest strike's reason. That trips and merge hints carry the same warning is only tested.
- A trip's preview answers whenever its rider can ride and it has 2 to 20 different stops. Each leg gets a line, in order: Confirm if the rider may confirm the link there, Log if they may log it after the earlier ticked ones, and otherwise Skip. Then comes one Confirm for each other link that they may confirm between its stops.
- It gives the page just the ticked lines to save. If there are any, that save is accepted so long as nothing has changed. The score that it promises is the team's score once just the ticked Log lines are confirmed, in any order.
- Which lines are ticked, the reasons for a Skip, and that the other links come oldest first are only tested.
- An undo's question names just its trip's waiting links, and that undo is accepted so long as nothing has changed. That its rider always gets a question, that it's in riding order, and which links it says will stay are only tested.

Proved of who sees what:
- A link that's shown to a coordinator says which accounts logged and confirmed it, and one that's shown to a rider doesn't. Finding those accounts' email addresses is only tested.
- What a rider's screens read from the server never depends on a tip, on the record of a reported link, or on another team's join code. This covers the queries in src/privacy.stet, which today are all that a rider can read the store with. It doesn't cover the replies to changes, the spreadsheet or timing.

Checked on every save, and not proved:
- No two stops or teams share a name. That case and spacing make no difference to a name is only tested.
- A new name has no hidden character, unless that's part of an emoji. Which characters count as hidden, or as part of an emoji, is only tested.

Also only tested:
- That any other fair request is accepted, such as a strike, a tip or a new stop.
- The sums that the page does itself: a hint's two sizes, and a trip's bonus points.
- The counts of waiting links that are shown, the Desk's list, the city map's lines, the top confirmers, the rosters, the search and the spreadsheet's cells. src/drawn_contest.tests plays drawn contests against a plain model, and compares the standings, the map, the confirmers, the hints, the previews and the Desk after every step. Those contests have trips and undos too, with other riders' steps between a preview and its save, or a question and its undo.
- That no change's reply gives away a join code, a tip or that a link was reported, and that no route gives away an email address (src/access.tests). The compiler checks that only three functions in src/access.stet can read a saved code or a tip's text. Other code can still test a guess at a code or at the caller's own tip, find who sent a tip and about which link, and read the record of a link that was taken back.
- Which stop is chosen or offered for what's typed, and that names which were saved with a hidden character still open and are found (src/old_names.tests).
- That a refusal for too many waiting links comes after any other reason.
- That a contest of 600 stops and 4,000 links is scored correctly by the built server, which then takes a trip that logs 19 links, its undo, and a trip that confirms 190 (test/large_contest.mjs).

The app can't tell whether someone really rode a link, or has a second account on another team. Riders can report a link, and a coordinator can strike it and disable the account.

## Where things are
- src/ is the server. Start with records.stet for the data, rules.stet and access.stet for the rules, clusters.stet and scoring.stet for the score, and rides.stet, trips.stet and undoing.stet for what riders do. validity.stet, merging.stet, trip_claims.stet and privacy.stet are only proof.
- site/ is the page, which starts in site/src/app.stet. share/ has what both sides use.
- The page uses Stet's data table, zoomable, combobox, dialog, toasts, tooltips, avatar and icons. The leaderboard and the short feeds are lists and not data tables, since their order is fixed and they have no columns. A trip's stops are a plain list with a combobox: MultiSelect can't insert in the middle, and the sortable list is for moving rows, which a trip doesn't need. The maps are drawn by hand in SVG, since Stet has no part for that.
- After changing a saved type, run `stet accept`, and commit what it writes.

## Putting it online
Stet's pages are experimental, and `stet doc KNOWN.pages` lists their known bugs.

For a hosting service, run `stet release --verify --target x86_64-linux-gnu` and then `stet deploy docker`, which adds a Dockerfile and out/backup. Ship everything in out/, and give it these settings. `stet doc DEPLOY BACKUPS` has the rest.
- HOST=0.0.0.0 serves other machines, and PORT is 8080 by default. HOSTS lists the names that people call it by, separated by commas, such as notes.example.com or a router's nas.lan or nas.fritz.box. The server refuses any other, apart from an address or a local name such as localhost.
- STET_BEHIND_PROXY=https says that a proxy in front of it handles TLS. With no proxy, as on a local network, set it to `none`. Passwords and cookies then travel unencrypted.
- DATA is the folder that it saves in, which has to be on a disk that lasts. After the first start, set DATA_THERE=1, so that it won't start empty if that disk is missing. Back it up with `out/backup --from FOLDER --to NEW_FOLDER`, and never with cp.
- ADMIN_EMAIL and ADMIN_PASSWORD add an admin. Use an address that's yours, since its mail can reset the password. If no admin can sign in, a new address adds another.
- SMTP is the mail relay's HOST:PORT, and SMTP_LOGIN is user:password@HOST if it needs a login. MAIL_FROM is the sender's address, and SITE_URL is where a mail's links lead. Nobody can create an account until those are set. To try a built server on your own machine, SMTP=log prints the mail instead.
