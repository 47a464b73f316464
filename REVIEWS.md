# Reviews

## 2027-01-08, of f65f33e

**No bug was found.** All of this was tried on the built page, in Chromium:

- 1,500 random steps on Your own day (add, change, remove, move, Apply, Undo, Redo and reload) and 390
  in the season, with holds. After each, the lanes and the totals or ledger agreed with a model
  written for this review. Sizes were on each side of every limit, and times included 00:00 and 23:59.
- The editor by mouse, keys and touch: double clicks and taps, a held Enter, half-typed figures and
  times, odd names, and 20 ships on a phone.
- A second tab, coming Back to a page that another tab had changed, full storage, and saves edited by hand.
- A passage lifted on one day and put down on another, two suggestions worded alike, and the search
  on 20 ships, which took 4 s at most.

### For the owner to decide

README.md names these gaps. Each was seen, and could hurt a user. The four ships are the ticket's.

1. **Work in another tab ends Undo, without a word.** Remove Birch, and in a second tab move Marigold
   on Last rains. Undo is then off in the first tab, and Birch can't be got back. Remove doesn't ask
   first, and stands next to Change.
2. **A killed browser loses a saved change.** Birch was renamed Beech, and the browser was killed 3 s
   later. The day came back with Birch, and no warning.
3. **A slip in a length costs a ship its place,** though the ticket says that it "carries on from
   where it was". Save Birch at 310 m, and it goes to the arrivals, with a notice. Save it at 130 m
   again, and it stays there. It takes two Undos, or placing it again, to get it back.
4. **Some of a half-typed ship is lost.** Type a new ship with a beam of 32.3, or a time of "09:45 --"
   with AM or PM still to choose. Press Change on Birch, and Cancel. That field comes back blank.
   README.md owns up to the beam, but not to the time. Removing a ship blanks the 32.3 too, and the
   notice then says "This page has changed, and your text may not have been saved", not what's wanted.
5. **The search overstates what saving water costs on Drought.** It offers 760 ML for 425 min, but
   this plan takes 760 ML and 310 min. Narrow: Finch, Sirocco + Swift, Ember, Zephyr, Sonora + Gecko,
   Ochre. Wide: Acacia, Mirage + Agave, Kalahari, Atacama. The page does say that it may be beaten.
6. **A day can pass while it takes more from the lake than its allowance.** With an allowance of 0 and
   the wide lane opening at sea level, send one ship up it. The day passes at "0 of 0 ML", with 200 ML
   shown as left in the chambers. That follows the brief, which counts only drains.
