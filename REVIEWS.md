# Reviews
The first review's bugs 1, 2, 4 and 5, and the second's 1 and 2, have since been fixed. A reload now keeps a trip's ticks too. The other findings are still open.

## 2027-01-08, of commit 1319b55
I read the server and the page, and tried these:
- **The page,** in scenes: undoing, following and saving trips with double presses, reloads, Back, slow calls, lost replies, outages and an ended session. Also odd addresses, a last day in 9999, and a question about 19 links on a small phone.
- **The built server:** a stranger, odd notes and names, the spreadsheet, 150 races among undos and a taking back, an undo sent again after a kill, and the large contest, whose calls each took under 25 ms.

I saw no wrong score, no leak and no panic, and no undo took back a link that it shouldn't have. Each bug below was seen in Chromium, with Accra's main stops loaded and Ama on Stars.

### Bugs, worst first
**1. A trip that's undone and saved again can say "Logged 3" and save nothing.**
- Input: Ama saves Circle, Nima, Osu, La, and every reply to that save is lost for 45 seconds (`tab.set_network(:lost_reply(1000), only: "/_calls/trips/save")`). She's told "This may or may not have been saved.", and the three links are waiting. With the network back, she undoes the trip, and presses "Save the trip" on its three ticked Log lines.
- Right: three links are waiting. NOTES.md says that a trip saves exactly its ticked lines, even after a lost reply, and that each save is a trip of its own.
- Seen: "Logged 3, confirmed 0." and "That was the same as your earlier try, so it's been saved only once." The form empties, but she has no links, and any team can log them.
- In scenes it also happened three hours after the undo, and when just one reply was lost and her session ended before she was back online. One link does the same, if it's logged, taken back and logged again. It didn't happen after a plain outage, after a reload, or once she had changed the stops.

**2. A line that was unticked ticks itself again, and is saved.**
- Input: Ama enters Circle, Nima, Osu, La, and unticks Circle – Nima. She adds Circle again by mistake, is warned, and removes that second Circle. Then she saves.
- Right: two links are logged. NOTES.md says "What a rider unticks stays unticked for those two stops", and its only exception is a reload.
- Seen: Circle – Nima is ticked again, with no notice, and all three are logged. An unticked Confirm comes back in the same way. So does a line whose stop is removed and added again, and every line after she opens Links and presses Back.

**3. Looking at another screen loses the note that an undo filled in.**
- Input: Ama saves Circle, Nima, Osu, La with the note "12 cedis", and undoes it. She opens Links, and presses Back.
- Right: the form has the stops and the note, as it does when she has only typed a note. NOTES.md says only that a reload loses it.
- Seen: the stops are there, and the note is blank, with no notice. The links that had it are gone.

**4. A name can keep a hidden character, and then can't be found by typing it.**
- Input: a coordinator adds the stop "Kasoa", pasted with U+200C after its "Ka". Ama types Kasoa as a trip's first stop.
- Right: she's offered it. NOTES.md says that a name is saved without the characters that can't be seen.
- Seen: "No stop has that name." A search for Kasoa finds none of its links, and adding "Kasoa" is refused with "There's already a stop with that name." U+200D, U+034F, U+FE0F and U+E0041 are kept after a plain letter too.

**5. A search for a link doesn't always ignore punctuation.**
- Input: a coordinator adds the stop "St. John's", and a rival logs St. John's – Osu. Ama searches for "St Johns", or for "Osu…", on Ride or on Links.
- Right: the link is found. NOTES.md says that a search ignores punctuation.
- Seen: Ride says "Nothing is waiting at that stop.", and Links finds none. "AC Mall" misses "A&C Mall" too.

### For the owner to decide
These follow the rules as they're written, but could hurt someone. I tried each.
- **An undo has the only copy of a trip's stops and note.** If the rider leaves Ride or reloads before its reply comes, or it never does, the links are gone and the form is empty. A reload afterward loses the note. Should an undone trip be kept until it's saved again?
- **A reload keeps a trip's stops, but silently ticks the lines that were unticked.** A phone can reload a page by itself, and a save asks nothing about Log lines. Should the ticks be kept too?
- **A rider who is made a coordinator can strike their rivals' links, even after the end.** Kofi of Stars struck two of Lions' links after the last day, and the winner changed from Lions to Stars. Should a coordinator who is on a team be able to strike?
- **A team can take a name that looks just like a rival's,** such as "Stars" with a Cyrillic "а". The standings then list what looks like the same name twice.
- **A second account on a team of its own can confirm all of the first one's links.** Only a report or a coordinator's eye would catch it.

## 2027-01-08, a second review, of commit 32a8945
The code is the same as in the review above, so its bugs still stand. I looked where it didn't:
- **The page,** in scenes: the Desk, Stops, People, Links, a team's screen and the form for one link. I tried two people editing one stop or name, other people's changes under an open dialog, the maps' gestures, the last midnight, long names on a phone, and random presses.
- **Accounts:** joining, expired codes, invitations, a second person on one browser, and a coordinator who is demoted or disabled with a screen open.
- **The built server:** data from commits 0a434d5 and 798f0c2 after a kill, with trips that have no id, and two admins demoting each other 120 times. With 1,000 stops, 30 teams and 7,770 links, each query that I timed took under 50 ms, and Chromium never paused for more than 0.6 s.

I saw no wrong score, no leak and no panic, and the old data came through. Each bug below starts with Accra's main stops loaded.

### Bugs, worst first
**1. A strike or a new join code can be called saved when nothing was done.** This is like bug 1 above, on other screens.
- Input: a coordinator strikes Osu – La on Links, and every reply is lost for a minute (`tab.set_network(:lost_reply(1000), only: "/_calls/strikes/strike")`). They're told "This may or may not have been saved." With the network back, they cancel the dialog, restore the link, and strike it again with the same reason.
- Right: the link is struck, or they're told that it isn't.
- Seen: "That was the same as your earlier try, so it's been saved only once." The link is still waiting.
- Likewise, Ama presses "New code", and its replies are lost for a minute. An hour later she presses it again, and accepts "The old one will stop working." She gets the same message, and the code stays as it was.

**2. Typing a stop's whole name and pressing Enter can choose another stop.**
- Input: Lions log Osu – La, and a coordinator retires La. In "Log a link", Ama of Stars enters Osu, types "La", and is offered "Confirm their link". She presses Enter, and then Enter again.
- Right: the stop is still La, which the form had recognized, and nothing is logged. NOTES.md says that a retired stop's links can still be confirmed.
- Seen: Lapaz is highlighted, the first Enter puts it in the field, and the second logs Osu – Lapaz. Nothing says that La is retired.
- It also happens with no retired stop. Once "Ɔsu" is on the list, typing it and pressing Enter gives Osu, in both forms. "Lá" gives La in the same way.

**3. A long team name with no spaces is cut off on a phone.**
- Input: the leading team is called "#AccraTrotroMappers2027", which is 23 of the 40 characters allowed. Anyone opens Standings on a screen that's 360 pixels wide.
- Right: the name wraps, as a longer one does in the list below it.
- Seen: the banner's headline runs off its edge, where it can't be read, and the whole page scrolls sideways. With 39 characters about half of the name is lost, and the heading of the team's own screen overflows too.

### For the owner to decide
These break no written rule, but could hurt someone. I tried each.
- **Reopening a finished contest takes one press, and can't be undone.** The day after the end, I cleared the last day and saved, and wasn't asked. Putting the date back was refused with "That day has already passed.", and a rider then confirmed a link. Should it ask first?
- **Nobody can remove an offensive note.** A struck link still shows its note to everyone, on Links and under "Just logged". No screen changes a rider's name either, even to mend a slip.
- **The Desk names a tip's sender, but not their account.** Tips from two riders called Yaw both say "From Yaw", so a coordinator can't tell whom to ask, or to disable.
- **Someone else's trip can close an open dialog.** A coordinator was typing a reason to strike the seventh link on Links, when a rider saved 19 more. The dialog went, and a notice quoted the reason. "Did you ride between Osu and La?" goes from Standings in the same way.
- **A double click on the map in "Edit stop" moves the stop,** though that's also how the maps zoom. I double-clicked Madina while editing Circle, and saved, and Circle moved 13 km. Its old position is kept nowhere.
- **Inviting someone again resets their role.** That's the only way to resend an invitation, and the form starts on "rider", so an invited coordinator became a rider with no question.
