# Reviews

## 2027-01-08, of f65f33e

**No bug was found.** All of this was tried on the built page, in Chromium:

- 1,500 random steps on Your own day (add, change, remove, move, Apply, Undo, Redo and reload) and 390
  in the season, with holds. After each, the lanes and the totals or ledger agreed with a model
  written for this review. Sizes were on each side of every limit, and times included 00:00 and 23:59.
- The editor by mouse, keys and touch: double clicks and taps, a held Enter, half-typed figures and
  times, odd names, and 20 ships on a phone.
- A second tab, coming Back to a page that another tab had changed, full storage, and saves edited by hand.
- A passage lifted on one day and put down on another, two suggestions worded alike, and the search
  on 20 ships, which took 4 s at most.

### For the owner to decide

README.md names these gaps. Each was seen, and could hurt a user. The four ships are the ticket's.

1. **Work in another tab ends Undo, without a word.** Remove Birch, and in a second tab move Marigold
   on Last rains. Undo is then off in the first tab, and Birch can't be got back. Remove doesn't ask
   first, and stands next to Change.
2. **A killed browser loses a saved change.** Birch was renamed Beech, and the browser was killed 3 s
   later. The day came back with Birch, and no warning.
3. **A slip in a length costs a ship its place,** though the ticket says that it "carries on from
   where it was". Save Birch at 310 m, and it goes to the arrivals, with a notice. Save it at 130 m
   again, and it stays there. It takes two Undos, or placing it again, to get it back.
4. **Some of a half-typed ship is lost.** Type a new ship with a beam of 32.3, or a time of "09:45 --"
   with AM or PM still to choose. Press Change on Birch, and Cancel. That field comes back blank.
   README.md owns up to the beam, but not to the time. Removing a ship blanks the 32.3 too, and the
   notice then says "This page has changed, and your text may not have been saved", not what's wanted.
5. **The search overstates what saving water costs on Drought.** It offers 760 ML for 425 min, but
   this plan takes 760 ML and 310 min. Narrow: Finch, Sirocco + Swift, Ember, Zephyr, Sonora + Gecko,
   Ochre. Wide: Acacia, Mirage + Agave, Kalahari, Atacama. The page does say that it may be beaten.
6. **A day can pass while it takes more from the lake than its allowance.** With an allowance of 0 and
   the wide lane opening at sea level, send one ship up it. The day passes at "0 of 0 ML", with 200 ML
   shown as left in the chambers. That follows the brief, which counts only drains.

## 2027-01-08, of 3b7d6a3

**One bug was found.** This review looked where the last didn't, on the built page in Chromium:

- About 550 random drags of ships and passages by mouse. The previews, the first suggestion, the hint
  of a free ride, and the replay's captions and anchored ships agreed with a model written for this review.
- Drags by finger, and the board on phones and in small windows.
- Undo in the middle of a drag, under a dialog and on a Russian keyboard, and double clicks on the board.
- Storage that's blocked, a search whose script won't load, and a change of day during a search.
- Limits typed in five locales, the log's sorting, days past midnight, dark mode, and names in Arabic,
  Hebrew and HTML.

### The bug

**A slow tap on a planned ship takes it out of the plan,** in a window where Arrivals is a strip along
the bottom.

- **Input.** Make a first visit on a 390 × 844 phone. Marigold and Osprey are in the narrow lane, at
  120 ML and 20 min. Scroll until Osprey is just above the strip. Touch Osprey 25 px above the strip
  for 300 ms or more, and lift the finger without moving it.
- **Right answer.** The plan is as it was. The finger was only ever on the ship, and a drag that ends
  where it began is no move. A tap of 200 ms there just chooses Osprey, and so does a slow one 46 px
  above the strip.
- **What it did.** Osprey went back to the arrivals, with no notice, and the totals fell to 0 ML and
  0 min. That was saved. Undo, which is off the screen, brings it back, but not after a reload.
- It happens 38 px above the strip too, on an 820 × 700 tablet, and at 1024 × 700 with a mouse click
  that slips 6 px sideways.

### For the owner to decide

Each was seen. The six gaps above weren't tried again.

1. **A drag can't scroll down in a small window.** On that phone screen, the wide lane is just below
   the window. Drag Marigold to the bottom edge and wait: nothing scrolls, and letting go sends it to
   the arrivals. A passage doesn't scroll it either. Dragging scrolls up there, and down at 1280 px but
   not at 1024. Choosing the ship and then its place is the way round it.
2. **A passage that's dragged to Arrivals is reordered, and not sent back.** On a first visit at
   1400 px, drop Osprey's handle on Calypso in the arrivals. Osprey goes ahead of Marigold, and the
   waiting rises from 20 to 80 min. A passage from the wide lane lands in the narrow one, where its gap
   is drawn. Dropped on a passage that it could share, it doesn't join. How it works lists those moves
   for a ship, and then says that the handle "moves all of it".
3. **Undo stops at 1,000 steps,** though README.md says that it goes back as far as the last reload.
   After Clear and 1,005 more steps, the cleared plan couldn't be got back.
