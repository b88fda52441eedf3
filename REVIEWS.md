# Reviews

## 2027-01-08, of e462b81

Two bugs, and both need the browser's storage to refuse a pearl. None in sliding a row, the solver or
the review.

### Bugs

Both begin the same way. Play a saved cave as the octopus: mine was Loop, which is The Nursery with
A linked to I and a rest every night. Fill the site's storage, here by writing to `localStorage` until
it throws. Win by Suggest, Hold here and the lantern's rests.

**1. A tab whose pearl wasn't stored can save nothing more once another tab has saved, even with room.**

- *Input:* after that win, free the storage. In a second tab, delete another saved cave, or open a
  shared one. In the first tab, choose *Make a cave* and *Save*.
- *Right answer:* the cave is saved, since 4 MB are free and the second tab has just saved. The list
  shows the second tab's change, as it does at other times.
- *What it did:* each *Save* says "That couldn't be saved. This browser's storage may be full, or
  turned off.", and so does *Delete*. The list still has the deleted cave, or lacks the shared one.
  A reload mends it, but loses the drawing and the pearl. With no second tab, the same *Save* works,
  and stores the pearl too.

**2. A pearl that wasn't stored is listed as won.**

- *Input:* after that win, open the list of caves, and then reload.
- *Right answer:* no pearl in the list. README.md says "If the browser won't store a change, the page
  says so, and the list stays as it was."
- *What it did:* a notice says that it couldn't be saved, but the panel says "You've won a pearl."
  and the list shows it until the reload. The Nursery's own pearl is listed in the same way.

### For the owner to decide

1. **Should an editor's *Save* undo another tab's?** Edit Loop in one tab, and leave it open. In a
   second, change its rests, save, and win its pearl. *Save* in the first, with nothing changed, puts
   the old rests back and clears the pearl. It warns of the pearl, but not of the newer version.
   README.md warns only of saves that are a few milliseconds apart.
2. **Should the order of two drags matter?** In The Nursery, raid D, and drag E to D. A drag from A to
   G is then refused, with "No row of arms leads from A to G." The same two drags in the other order
   are taken, and leave B C D F G H I J. That keeps the ticket's rule for a row, but not its wish to
   "show only which ledge to give up and which to cover".
3. **Should a drop that misses every ledge say so?** Nothing moves, and the prompt stays as it was,
   even if it's about another arm. The ticket has "If a drag can't be made, nothing moves, and the
   page says why."
4. **Should a shared name be held to one visible line?** An address can name its cave with one
   zero-width space, which looks like no name, or with 29 line breaks and a letter, which makes the
   cave's button 686 pixels tall on a phone.

### What I tried

All of it was on the built site in Chromium, by mouse, keys and simulated touch.

- **Rows:** the ticket's cases 2, 3 and 6, and the two rows of case 4. Then 2,597 random taps, key
  presses and drags in 90 random made caves of 9 to 16 ledges, of which 755 slid a row. The marks, the
  arms and the review's list of slides all agreed with a model of my own.
- **Safety:** in those of up to 12 ledges, the warm season and 676 of the lantern's verdicts agreed
  with a solver of my own.
- **Controls:** the same drag twice, a row taken back, keys during a drag, a drop outside the window,
  two fingers, double clicks, and a phone held either way. A tap just after a fast flick can be lost,
  but Chromium does that on a plain page too.
- **Made caves:** removing every ledge, a 17th, Escape, Back and reload with unsaved changes, an address
  pasted in over the editor, damaged addresses, odd names, two tabs, and full storage.
- **Size:** twelve caves of 16 ledges and 24 links each opened within 2 s, and their reviews within
  1 s. A list of 40 such caves had all its seasons within 7 s.
