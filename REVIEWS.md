# Reviews

The bugs of both reviews below have since been fixed, and the owner has answered their questions.
README.md has the rules as they stand.

## 2027-01-08, of e462b81

Two bugs, and both need the browser's storage to refuse a pearl. None in sliding a row, the solver or
the review.

### Bugs

Both begin the same way. Play a saved cave as the octopus: mine was Loop, which is The Nursery with
A linked to I and a rest every night. Fill the site's storage, here by writing to `localStorage` until
it throws. Win by Suggest, Hold here and the lantern's rests.

**1. A tab whose pearl wasn't stored can save nothing more once another tab has saved, even with room.**

- *Input:* after that win, free the storage. In a second tab, delete another saved cave, or open a
  shared one. In the first tab, choose *Make a cave* and *Save*.
- *Right answer:* the cave is saved, since 4 MB are free and the second tab has just saved. The list
  shows the second tab's change, as it does at other times.
- *What it did:* each *Save* says "That couldn't be saved. This browser's storage may be full, or
  turned off.", and so does *Delete*. The list still has the deleted cave, or lacks the shared one.
  A reload mends it, but loses the drawing and the pearl. With no second tab, the same *Save* works,
  and stores the pearl too.

**2. A pearl that wasn't stored is listed as won.**

- *Input:* after that win, open the list of caves, and then reload.
- *Right answer:* no pearl in the list. README.md says "If the browser won't store a change, the page
  says so, and the list stays as it was."
- *What it did:* a notice says that it couldn't be saved, but the panel says "You've won a pearl."
  and the list shows it until the reload. The Nursery's own pearl is listed in the same way.

### For the owner to decide

1. **Should an editor's *Save* undo another tab's?** Edit Loop in one tab, and leave it open. In a
   second, change its rests, save, and win its pearl. *Save* in the first, with nothing changed, puts
   the old rests back and clears the pearl. It warns of the pearl, but not of the newer version.
   README.md warns only of saves that are a few milliseconds apart.
2. **Should the order of two drags matter?** In The Nursery, raid D, and drag E to D. A drag from A to
   G is then refused, with "No row of arms leads from A to G." The same two drags in the other order
   are taken, and leave B C D F G H I J. That keeps the ticket's rule for a row, but not its wish to
   "show only which ledge to give up and which to cover".
3. **Should a drop that misses every ledge say so?** Nothing moves, and the prompt stays as it was,
   even if it's about another arm. The ticket has "If a drag can't be made, nothing moves, and the
   page says why."
4. **Should a shared name be held to one visible line?** An address can name its cave with one
   zero-width space, which looks like no name, or with 29 line breaks and a letter, which makes the
   cave's button 686 pixels tall on a phone.

### What I tried

All of it was on the built site in Chromium, by mouse, keys and simulated touch.

- **Rows:** the ticket's cases 2, 3 and 6, and the two rows of case 4. Then 2,597 random taps, key
  presses and drags in 90 random made caves of 9 to 16 ledges, of which 755 slid a row. The marks, the
  arms and the review's list of slides all agreed with a model of my own.
- **Safety:** in those of up to 12 ledges, the warm season and 676 of the lantern's verdicts agreed
  with a solver of my own.
- **Controls:** the same drag twice, a row taken back, keys during a drag, a drop outside the window,
  two fingers, double clicks, and a phone held either way. A tap just after a fast flick can be lost,
  but Chromium does that on a plain page too.
- **Made caves:** removing every ledge, a 17th, Escape, Back and reload with unsaved changes, an address
  pasted in over the editor, damaged addresses, odd names, two tabs, and full storage.
- **Size:** twelve caves of 16 ledges and 24 links each opened within 2 s, and their reviews within
  1 s. A list of 40 such caves had all its seasons within 7 s.

## 2027-01-08, second review, of 1aeac1f

One new bug that loses a cave, two more ways into the first review's bug 1, and one small bug. All
need a second tab. None in play, the review, the safe formations or the editor's drawing. The code is
as it was at the first review, so that one's bugs and questions are still open.

### Bugs

**1. Of two shared addresses that are opened together, one plays the other's cave, and its own is lost.**

- *Input:* take the addresses of two caves that aren't in the list. Mine were Loop, as in the first
  review, and Rings, from test/largest_cave.mjs. Open each in a new tab at the same moment, as opening
  a folder of bookmarks would. I opened mine through Chromium's debugging protocol.
- *Right answer:* one tab plays Loop, the other plays Rings, and the list has both. README.md says of
  an address that "Opening it plays the cave, and adds it to the list". It allows that two tabs "may
  lose a change", but not that an address opens some other cave.
- *What it did:* both tabs play Rings, and Loop isn't in the list. Neither tab shows a notice, and
  Loop's address is gone from the address bar, so a reload doesn't bring it back. A cave that was saved
  earlier was unharmed. It happened in 9 of 10 tries with no delay, 8 with the tabs opened 10 ms apart,
  4 at 25 ms, and none at 50 ms or more.

**2. A tab that the storage once refused can still be left unable to save, in two more ways.**

The first review's bug 1 needed a saved cave's pearl to be refused, and these don't. Each begins by
filling the site's storage, by writing to `localStorage` until it throws.

- *Input, with no pearl:* with no cave ever saved, choose *Make a cave* and *Save*, which is rightly
  refused. Free the storage, and open a shared address in a second tab. Press *Save* again in the first.
- *Input, in the six caves:* win The Nursery as the octopus, and free the storage. Win Limpet Hollow in
  a second tab, and then Urchin Stair in the first. Reload the first.
- *Right answer:* the drawing is saved, and Urchin Stair's pearl is kept, since there's room and the
  second tab has just saved. With no second tab, both are.
- *What it did:* every *Save* says "That couldn't be saved.", so the drawing can't be kept. In the
  six, the first tab says "You've won a pearl." beside "Your changes couldn't be saved on this device.",
  and doesn't list Limpet Hollow's pearl. After the reload, Limpet Hollow's is the only one.

**3. Saving with no change ends the game, if another tab has renamed its cave.**

- *Input:* play a night in a saved cave, with two players. Rename that cave in a second tab. In the
  first, choose *Edit* and then *Save*, changing nothing.
- *Right answer:* back to the list, with the game as it was. README.md has "Saving with no change ends
  no game", and "If another tab changes or deletes the cave that you're playing, your game goes on".
- *What it did:* it asks "Leave this season unfinished?". *Leave* goes back to night 1, and *Keep
  playing* stays in the editor. It does ask first, so little is at stake.

### For the owner to decide

1. **Should a shared cave be playable when it can't be stored?** With the storage full or turned off,
   its address opens The Nursery, says "That couldn't be saved.", and is cleared from the address bar.
   A test asks for the refusal, but How to play says "Whoever opens it can play at once".
2. **Should the crab and the arms keep clear of a close ledge?** Link ledges at 660, 760 and 860 across,
   all 375 down, put arms on the outer two, and raid the middle one. The crab stands on part of the far
   ledge's letter, and it and the arms hide most of both links. The editor finds no fault in that cave.

### What I tried

All of it was on the built site in Chromium, against a solver and a model of my own.

- **Whole games:** 80 sittings in the six caves and in random made ones of 9 to 13 ledges, as the
  octopus, the crab and two players, in both waters. They had 2,548 moves of mine, 1,622 of the page's,
  212 Retries and 155 Undos. Every verdict, star, suggestion and move of the page's agreed, and so did
  when Retry asks, and which of 120 wins earned a pearl and where it was listed.
- **Reviews and safe formations:** the title and whole summary of 438 reviews, with one line of each,
  and the counts for 160 nights, with the shorter lists. All agreed.
- **The editor:** 475 random steps by mouse and keys. The faults and the ledges that they name, 316
  seasons, 66 best openings and 27 shared addresses all agreed.
- **Keys:** Caps Lock, a held Enter or Escape, keys behind a dialog, and a name typed by an input
  method. A Cyrillic layout's keys tap no ledge. A double click doesn't press the button that replaces
  *Hold here*, *Review* or *Back to the game*.
- **Slow and failing calls:** a worker's script that's slow, cut off or not a script, a reload while a
  shared cave opens, an address pasted in over a question, and Back after another tab has saved.
- **Size:** 61 quick changes to Rings gave a season 1.4 s after the last. Five caves of 16
  ledges and 24 links were watched to the end, and none held up the page for 0.4 s. I looked at a made
  cave's screens at 320 pixels wide.
