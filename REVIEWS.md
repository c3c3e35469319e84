# Reviews

## 2027-01-08, of commit 1319b55
I read the server and the page, and tried these:
- **The page,** in scenes: undoing, following and saving trips with double presses, reloads, Back, slow calls, lost replies, outages and an ended session. Also odd addresses, a last day in 9999, and a question about 19 links on a small phone.
- **The built server:** a stranger, odd notes and names, the spreadsheet, 150 races among undos and a taking back, an undo sent again after a kill, and the large contest, whose calls each took under 25 ms.

I saw no wrong score, no leak and no panic, and no undo took back a link that it shouldn't have. Each bug below was seen in Chromium, with Accra's main stops loaded and Ama on Stars.

### Bugs, worst first
**1. A trip that's undone and saved again can say "Logged 3" and save nothing.**
- Input: Ama saves Circle, Nima, Osu, La, and every reply to that save is lost for 45 seconds (`tab.set_network(:lost_reply(1000), only: "/_calls/trips/save")`). She's told "This may or may not have been saved.", and the three links are waiting. With the network back, she undoes the trip, and presses "Save the trip" on its three ticked Log lines.
- Right: three links are waiting. NOTES.md says that a trip saves exactly its ticked lines, even after a lost reply, and that each save is a trip of its own.
- Seen: "Logged 3, confirmed 0." and "That was the same as your earlier try, so it's been saved only once." The form empties, but she has no links, and any team can log them.
- In scenes it also happened three hours after the undo, and when just one reply was lost and her session ended before she was back online. One link does the same, if it's logged, taken back and logged again. It didn't happen after a plain outage, after a reload, or once she had changed the stops.

**2. A line that was unticked ticks itself again, and is saved.**
- Input: Ama enters Circle, Nima, Osu, La, and unticks Circle – Nima. She adds Circle again by mistake, is warned, and removes that second Circle. Then she saves.
- Right: two links are logged. NOTES.md says "What a rider unticks stays unticked for those two stops", and its only exception is a reload.
- Seen: Circle – Nima is ticked again, with no notice, and all three are logged. An unticked Confirm comes back in the same way. So does a line whose stop is removed and added again, and every line after she opens Links and presses Back.

**3. Looking at another screen loses the note that an undo filled in.**
- Input: Ama saves Circle, Nima, Osu, La with the note "12 cedis", and undoes it. She opens Links, and presses Back.
- Right: the form has the stops and the note, as it does when she has only typed a note. NOTES.md says only that a reload loses it.
- Seen: the stops are there, and the note is blank, with no notice. The links that had it are gone.

**4. A name can keep a hidden character, and then can't be found by typing it.**
- Input: a coordinator adds the stop "Kasoa", pasted with U+200C after its "Ka". Ama types Kasoa as a trip's first stop.
- Right: she's offered it. NOTES.md says that a name is saved without the characters that can't be seen.
- Seen: "No stop has that name." A search for Kasoa finds none of its links, and adding "Kasoa" is refused with "There's already a stop with that name." U+200D, U+034F, U+FE0F and U+E0041 are kept after a plain letter too.

**5. A search for a link doesn't always ignore punctuation.**
- Input: a coordinator adds the stop "St. John's", and a rival logs St. John's – Osu. Ama searches for "St Johns", or for "Osu…", on Ride or on Links.
- Right: the link is found. NOTES.md says that a search ignores punctuation.
- Seen: Ride says "Nothing is waiting at that stop.", and Links finds none. "AC Mall" misses "A&C Mall" too.

### For the owner to decide
These follow the rules as they're written, but could hurt someone. I tried each.
- **An undo has the only copy of a trip's stops and note.** If the rider leaves Ride or reloads before its reply comes, or it never does, the links are gone and the form is empty. A reload afterward loses the note. Should an undone trip be kept until it's saved again?
- **A reload keeps a trip's stops, but silently ticks the lines that were unticked.** A phone can reload a page by itself, and a save asks nothing about Log lines. Should the ticks be kept too?
- **A rider who is made a coordinator can strike their rivals' links, even after the end.** Kofi of Stars struck two of Lions' links after the last day, and the winner changed from Lions to Stars. Should a coordinator who is on a team be able to strike?
- **A team can take a name that looks just like a rival's,** such as "Stars" with a Cyrillic "а". The standings then list what looks like the same name twice.
- **A second account on a team of its own can confirm all of the first one's links.** Only a report or a coordinator's eye would catch it.
