# Notes

## Rules that must always hold
Who may see and do what:
- A visitor sees only how the contest works, and can sign in or create an account.
- Everyone who is signed in sees the standings, the maps, the stops, the links and the riders' names.
- A rider can start or join one team, log links for it, confirm other teams' links, and send the coordinators a tip.
- Only a coordinator changes the stop list, strikes or restores a link, or sets the last day. An admin is a coordinator who also gives out roles.
- Coordinators don't compete. It's for the admin to judge whether a team's rider should become one.
- Nobody takes someone else off a team. An intruder is dealt with by disabling their account.
- Only a team's own riders see or change its join code, and nobody joins without it.
- Only coordinators see tips and email addresses. Nothing that a rider sees or is refused shows whether a link was reported.
- Only a coordinator removes a tip, by dismissing it or by striking the link that it was sent about.

Presses:
- The page never says that a press was carried out when it wasn't, and no press is carried out twice.
- Trying again while the first try's result still stands never does the thing twice.

Links:
- A link joins two different stops from the list.
- A link belongs to the first team to log it, in either direction. No two links that stand join the same two stops.
- A struck link is free again, for any team to log.
- Logging never leaves a rider with more than 30 links waiting, even when two requests race. Those are the links that they logged, and that are neither confirmed nor struck.
- A link never changes its stops, its team or its trip.
- No team confirms its own link, and no rider confirms a link that they logged.
- Nobody confirms a link of a team that they're on, or are known to have been on, whenever it was logged.
- A link is confirmed once, and that's never undone or given to someone else. A struck link can't be confirmed.
- Nobody logs or confirms in another rider's name, or for another team.
- A rider who has logged or confirmed a link, even a struck one, stays on their team. So a team that has a link is never removed.
- Only its rider can take a link back, and only while it's waiting.
- Nothing is logged, confirmed or taken back after the last day, or by a coordinator.

Trips:
- A trip saves exactly the ticked lines that its rider was shown, once, or else nothing, even in a race or after a lost reply. A Log never turns into a confirmation, and a Confirm never passes to a link that was logged in its place.
- A line that a rider unticked is never saved unless they tick it again, or start another trip.
- A trip does nothing that its rider couldn't do one link at a time. It logs only its legs, and confirms only links between two of its stops.
- The score that a preview promises is the team's score once those links are confirmed, if nothing else changes.
- A trip never keeps a stop from being deleted.
- Only its rider undoes a trip. An undo takes back exactly the links that its question named, once, or else nothing, even in a race or after a lost reply.
- An undo never takes back a link that was logged singly, or by another trip, or one that its rider couldn't take back singly.

Scores:
- Only confirmed links connect stops, and only for the team that they belong to. A struck link connects nothing, and earns no bonus.
- A team's score is the number of stops in its largest cluster. Each stop counts once, however many links reach it.
- A team with more stops always ranks above one with fewer. Each confirmation is one bonus point, and the bonus only settles ties.

Stops:
- No two stops have the same name, and nor do two teams. Case, spacing and invisible characters don't make a name different.
- Typing a stop's whole name always reaches that stop.
- A stop that any link uses, even a struck one, is never deleted.

## Other rules
- The name of a person, a team or a stop is saved with single spaces, and with no hidden character, in any script, unless that's part of an emoji. It's refused if that leaves nothing.
- A name that was saved with a hidden character keeps it until it's edited. The forms and the searches find it by its plain name.
- After "This may or may not have been saved", a later press is carried out as a new one. Or else it's stopped, with "this one wasn't sent" and the form as it was, and the next press is carried out.
- Three such presses count as the earlier try, and do nothing more: "New code" while the same code is showing, a tip that's word for word the one that's waiting, and the same invitation while its person is listed in that role and hasn't been seen disabled. Otherwise, the same tip can be sent twice, and inviting someone again sends a new link, as it does after a reload.
- Riders may share a name. Letters that only look alike, such as a Cyrillic "а" in "Stars", make a different name.
- A rider who is made a coordinator stays on their team's list, and their earlier rides still count.
- Teams that are level on stops and on bonus share a place, and can share the win. Nobody wins with no stops.
- A coordinator sets the end, and until they do, the contest runs on.
- The last day runs to midnight in Accra, which keeps UTC all year. It can't be set to a day that has passed. A coordinator can move it or clear it, even after the end, which reopens the contest.
- A coordinator can still strike and restore links after the end, so the result can change.
- A strike needs a reason, which everyone can read. A struck link can be restored unless its two stops have been logged again.
- Each rider has their own 30 waiting links, and the Ride screen shows their count. At the limit they can still confirm. A log or a preview gives any other reason for refusing before this one.
- A person with several accounts gets no further limit. Each account has its own 30, and disabling one frees none of its links.
- A restored link, or a contest that was saved before the limit, can leave a rider with more than 30. They then log nothing until they're below 30.
- A retired stop takes no new links. The links that it has still count, and can still be confirmed.
- A stop has to be in or near Greater Accra: latitude 5.2 to 6.3, and longitude -0.8 to 0.8.
- In both forms, the stop whose whole name is typed is offered first, whatever the case and spacing, and Enter chooses it unless the rider has moved to another suggestion. "Log a link" offers a retired stop only then, marked "Retired".
- There are eight colors, given out in turn, so two teams can have the same one on the map.
- Teams can still be started, joined and renamed after the end.
- A team is removed when its last rider leaves. Its riders, or a coordinator, can rename it.
- A team that's started again is a new team, even under the same name. Those who left the old one can confirm its links.
- A rider is warned before they leave a team that they can never confirm its links, and no screen offers them one. Those who left before leavers were saved aren't known, and aren't barred. Saved confirmations stand.
- A link that's taken back no longer keeps its rider on their team.
- A trip is 2 to 20 different stops in riding order, which may be retired. Its note goes on every link that it logs, and those are ordinary links.
- A trip's preview has a line for each leg: Confirm if the rider may confirm the link there, Log if they may log it, and otherwise Skip, with the reason that one link's preview gives. Earlier Log lines that are ticked count toward their 30. Then come Confirm lines, oldest first, for the other links that they may confirm between two of its stops.
- It gives a bonus point for each ticked Confirm, the score now, and the score if just the ticked Log lines were confirmed.
- Log and Confirm lines start ticked, except for a Log whose two stops have a struck link. That says "Struck before: " and the reason of the strike that was made last. So do one link's preview and a merge hint, when they offer those stops to log.
- What a rider unticks stays unticked for those two stops, even if the trip is reversed, a stop is removed and added again, or the line changes between Log and Confirm. So does a tick on a line that was struck before. That ends when the trip is saved, or the form starts over by "Ride this trip", an undo or a link to an empty Ride screen.
- Saving a trip asks once about all its ticked Confirm lines, by name. It's refused if nothing is ticked, or if a ticked line can no longer be done, and the form then stays as it was. No other change stops it, not even a new strike between a Log line's stops.
- The preview follows other riders' changes, but a save is of the lines that showed when it was pressed. Nothing is saved while a new preview is loading, or while a stop's name is typed and not chosen.
- If a stop is deleted while it's in the form, it stays there, and its legs are skipped. Back and a reload keep the form's stops and ticks, but not a note that an undo filled in.
- In "For you to confirm", a link that a trip logged offers "Ride this trip". That starts the form over with all of the trip's stops, apart from those that have been deleted. Links that were logged singly, or before there were trips, have none.
- In "Your team is waiting on", a rider's own link that a trip logged offers "Undo this trip". That takes back the trip's waiting links. Its question names them in riding order, and then any that stay because they're confirmed or struck. What the trip confirmed stays confirmed.
- If a named link has been taken back, confirmed or struck since the question was asked, the undo is refused with "This trip has changed. Check it again." A link that's restored meanwhile wasn't named, so it stays.
- Each save is a trip of its own. Those from before there was an undo are told apart by their rider, their stops, their note and the millisecond of their save.
- After an undo, the form starts over with all of the trip's stops, apart from those that have been deleted, and with its note.
- While the form has just one stop, it says "Add the next stop.", with no warning, and can't be saved.
- A team's map draws every cluster, but only the first six have cards and dotted lines until "Show all" is pressed. No map opens with its zoom buttons over a stop.
- A search for a link takes its words in any order, and ignores punctuation, both in the names and in what's typed. So do the fields that offer stops, but there the words have to follow each other in the name.
- On Links and on the Desk, a coordinator sees the email address of whoever logged or confirmed each link. A link that was taken back is only shown on the Desk, with its reports. People shows each person's team. Searches and the spreadsheet leave addresses out.
- A tip reports a link or asks for a missing stop. A rider can have ten waiting. Striking a link clears the reports that were sent about that link.
- When a link is taken back, its reports stay on the Desk, marked "Taken back", with its stops, team and rider as they were named at that moment. Each goes only when it's dismissed, and counts toward its sender's ten until then. It never keeps a stop from being deleted, a rider from leaving or a team from being removed.
- Such a report also shows any link that stands between the same two stops, whichever team's it is, with its Strike button. A stop that's deleted and added again is a different stop.
- Data from before commit 4507dee needs no migration. If it has two names that now count as the same, the server won't start on it.
