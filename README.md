# Lockages and Lake Water

This page teaches a trainee to schedule a simplified canal lock, which has two lanes between the sea
and a lake. Each time a chamber drains, lake water runs to the sea, and that matters in a dry season.
You put the day's ships in order, and pair the short ones in one chamber. The page adds any empty
fills and drains that are needed, totals the water and the waiting, and suggests ways to save water.

## Running it

The page is written in Stet, and has no server. Stet's pages are experimental, and this one has only
been tried in Chromium. To start it, run this command, which needs Node 22.15 or later, and open
http://127.0.0.1:8080.

    stet run --watch

`stet release` writes the site to site/dist. `stet prove --thorough` proves the claims, and
`stet test --thorough --scripts` runs all the tests, which need Chromium and Python.

## Passing a first day

A *passage* is one trip through a lane's chamber, by one ship or several. You pass a day by giving
every ship a passage, within the day's allowance of water and its limit on waiting. Water is counted
in ML, which are millions of liters.

A first visit opens **Last rains**, with Marigold and then Osprey going up the narrow lane. The totals
say "120 of 500 ML" and "20 of 90 min". Marigold leaves the chamber full, so the page has put in an
**Empty drain** before Osprey can enter, and that water carries no ship. Four more ships are waiting
in **Arrivals**.

Wherever a step says to drag a ship, you can click the ship and then the place instead. If the place
is below the window, keep the ship near the bottom and the page will scroll.

1. Drag Calypso to the gap just under Marigold's passage. Before you let go, the place says
   "New passage: +0 ML, +25 min". Calypso is going down, so it uses the drain that was empty. The day
   is at 120 ML and 45 min.
2. Atlas is too wide for the narrow lane, so drag it to the dashed box in the wide lane. The day is at
   320 ML and 45 min.
3. Drag Wren to the dashed box at the end of the narrow lane. The day is at 440 ML and 65 min.
4. Drag Juniper to that box too. Every ship now has a passage, but the day is at 560 ML and 120 min,
   and the page says "60 ML over the allowance."
5. Wren and Juniper are short and going the same way, so drag Juniper onto Wren. The place says
   "Share: −120 ML, −50 min". The day is at 440 ML and 70 min, and the page says "Every ship is
   through, within both limits."

You have passed the day, and **Next day: Small craft** opens the next one.

## The rules

### The lock

| Lane | Chamber | A fill or a drain takes | A drain spends |
|-|-|-|-|
| Narrow | 300 × 40 m | 15 min | 120 ML |
| Wide | 400 × 50 m | 20 min | 200 ML |

- **A ship enters only a chamber that stands at its own level.** If it's at the other, the page puts
  in an empty fill or drain. That is timed to end as its passage begins, but can't start before midnight.
- **Ships share a passage only if they're going the same way and fit.** More than two may share. They
  lie in line, 10 m from the gates and each other, and 2 m from each wall.
- A passage begins once its chamber is ready and its last ship has come, and a ship waits from its
  arrival until then. Ships take 10 minutes to sail in, and 10 to sail out.
- **Water is counted once, when it drains, with or without a ship.** So a chamber that's left full at
  the end of the day isn't charged, and one that opens full is, once it drains.
- A plan that saves a drain may therefore take more from the lake, and a day can pass while it takes
  more than its allowance. So the totals show the **water left in the chambers**, if there's any.
  That's one drain's worth for each chamber that ends the plan at lake level, and a lane with no
  passage ends as it opened. It has no part in that day's verdict, a preview, the search, or which
  suggestions are made. In the season, a later day pays if it drains.

### Days

- There are six **practice days**: five set days, and Your own day. **The season** has the five set
  days again, with plans of their own. Neither changes the other, and a label above the pictures and
  in the totals says which is showing.
- Any day has up to 20 ships. Each is 50 m or more, fits a lane, and has a name of 1 to 16 characters
  that no other has.
- A plan may go over its limits, and the page says by how much. One that runs past the next midnight
  still counts against the day on which it began.
- **Play** runs the day in the two pictures, and the chart of levels under them sets the time.

### Moving ships

- Drag a ship between passages for one of its own, onto a passage to share it, or back to Arrivals.
  Or choose the ship and then its place, by clicks or by keys. Each place says what it would cost, or
  why it's refused.
- A passage's dotted handle moves all of it. Dropped on another passage, it takes that one's place in
  the order, and doesn't join it. Dragged to Arrivals, it sends all its ships back.
- **A drop does only what the page showed before letting go.** Whatever is dropped outside the lanes
  and Arrivals stays where it was. A press that's within 10 px of where it began aims at nothing and
  scrolls nothing, however long it lasts.
- In a window under 1,160 px wide, Arrivals is a strip along the bottom. Keep a ship or a passage just
  above it for a moment, and the page scrolls down, as far as the end of the lanes.

### Advice

- **Ways to save water** offers single moves. A single move takes one planned ship, or one whole
  passage, to another place in either lane. Sending a ship back to the arrivals isn't one, and nor is
  swapping two.
- A suggestion that leaves more water in the chambers says how much more. In the season, it also says
  by how much it changes the water that the later days' present plans count.
- **What water buys** searches for whole plans, and charts them beside yours. Their numbers stand
  above the chart, each joined to its point by a line. On a day of up to 13 ships, as each set day is,
  they're the best that there are. On a larger day the search can miss, and can take a few seconds.
- Found plans are offered only while the day's ships, opening levels and limits are those that were
  searched. After a change, the search has to be asked again, unless the day becomes just what it
  was, as after Undo.

### Your own day

Enter ships and limits in **Ships and limits**, or have a day made up. The page asks before a made-up
day replaces one that isn't blank, but **Remove** takes a ship away without asking. A limit, a length
or a beam that's refused says what's wanted.

Each ship there, entered or made up, has a **Change** button. It fills the form with the ship's
details, and **Save ship** and **Cancel** take the place of **Add ship**. The ships of the set days and
the season can't be changed.

- **A changed ship is still the same ship,** and keeps its place in the plan or stays in the arrivals.
  The lockages, totals, verdict and advice follow at once. A change never loses or doubles a ship, and
  alters no other ship's details, no limit, no opening level and no other day.
- **A ship that no longer fits its passage goes back to the arrivals,** and the page says why. It may
  be too long or too wide for it, or going the other way from its partners. The change is still saved,
  and the other ships keep their lanes, passages and order. Changing the ship back doesn't return it
  to its passage, so use Undo or place it again.
- What's refused for a new ship is refused for a change, in the same words. But a ship's own name
  isn't taken, and a day of 20 ships can be corrected. A refusal changes nothing, and leaves the form
  as typed.
- Cancel, closing the editor, changing another ship or removing this one drops what wasn't saved. So
  does another tab's changing or removing the ship. Pressing Change again on the same ship keeps
  what's been typed.
- A new ship that's typed but not added stays in the form until the page is reloaded, and is back
  there once a change is saved or dropped. But an unfinished time, or a length or a beam that couldn't
  be read, comes back blank after a change or once the editor has been closed. Remove blanks such a
  length or beam too, and the notice then says only that the text may not have been saved.

### The season

The season's five days come in order, and their plans are empty at first. Any of them can be opened,
and the season opens on the day where this tab left it.

- **Levels carry over.** Last rains opens as usual. Each later day opens with each chamber where the
  day before's present plan leaves it.
- **Water carries over.** A day's allowance is the set allowances up to and including its own, less
  the water counted on the earlier days, but never below 0. Waiting limits don't carry over.
- **A ship may be held over.** Choose it, planned or not, and press **Hold over**. It leaves its home
  day and its passage, and counts no waiting there. It arrives the next day at 06:00, and waits from
  then. A hold is refused on Drought, for a ship that came held over, and with three held in the
  season, and the first of those reasons is given.
- **Bring back**, on a held ship's home day, returns it to the arrivals there at its own time, takes it
  out of the next day's plan, and frees the hold. Clear and Use plan leave the holds alone.
- **Changes flow forward at once.** Later days keep their passages, and the rest is worked out again.
  Previews, suggestions, the search, the log and the replay use a day's levels, ships and allowance as
  they now stand.
- While an earlier day has ships to plan, a day shows its figures but isn't passed, and its verdict
  names the earliest such day. An earlier day that's fully planned but over a limit doesn't stop a
  later day from passing. It does stop the season, which is passed once all five days are.
- **The ledger** has a row for each day, the season's water and the holds left. It lists a held ship in
  the row of its home day. Its chart draws the water running down, and goes below 0 if that's overspent.

### Undo and Redo

- Each practice day has its own Undo and Redo, which act on that day alone. On Your own day they cover
  its ships and limits too. The season has one Undo and Redo for all its days, and each opens the day
  where its step was made.
- Undo restores all that a step changed. Sending a passage back, a hold and a Bring back are each one
  step. So is a saved change to a ship, with what it did to the plan, but saving the same details is
  no step.
- They go back as far as the last reload, or 1,000 steps. After that, a plan that **Clear** or
  **Use plan** replaced is gone.
- **They never erase what another tab did.** Its save ends them for the practice day that it changed,
  or for the season if it changed that, and for nothing else. If that takes steps away, a notice names
  the day or the season, and stays until it's dismissed.

### Saving

- The practice days are saved in the browser under the key "desk", and the season under "season". A
  browser that's killed can lose its last minute of saves, with no warning.
- Saved text that has a bad value, as after an edit by hand, is read a part at a time. It loses just
  the plan, hold, ship, limit or opening level that can't be read or breaks a rule. Text that isn't
  JSON gives a first visit. The page warns of either.
- A saved ship whose size or name breaks the rules is left out of its day. The page names it until the
  day is next changed, and it's then gone for good.
- At the next save, damaged text is copied to the key "desk.replaced", or "desk.unread" if it wasn't
  JSON. The season's key is treated in the same way.

## What's proved

A *claim* is a rule that Stet proves for every input. The claims are in site/src/rules/, apart from
one in site/src/app.stet.

**The lock,** for any plan and any opening levels:

- **A ship enters only a chamber that stands at its own level,** and never before it has arrived.
- **Ships share a passage only if they're going the same way and fit with clearance,** at the sizes
  given above.
- **Water use counts each draining exactly once, with or without a ship,** and counts nothing else.
- Each lane starts at its opening level. Each fill or drain begins where the last left the water,
  once that's over, and takes the time given above.
- Each lane takes its passages in the plan's order, so each planned ship goes through once. An empty
  fill or drain is only made just before a passage that needs it.
- No water goes missing. What's counted and what's left in the chambers add up to what they opened
  with and took from the lake.
- Each passage begins as soon as it can. The waiting is the sum of the ships' waits, and none of those
  is negative.
- Both totals, the water that carries no ship and the water left agree with a second, separate way of
  working them out (reckoning.stet).

**Moves and advice:**

- A move is accepted just when its ships may share there, and lands where it was aimed. The other
  ships keep their lanes and order, and no ship is planned twice. Which place a drag, a click or a
  key aims at is only tested.
- A refused move changes nothing. Its reason is true, and so is the amount by which it's too long.
- A chamber's free room is the length of the longest ship that could still join.
- A suggestion with an Apply button makes the move that it names, saves water and leaves no ship out.
  It changes the totals and the water left by just what it says.
- **If there's no suggestion, no single move would save water.** Otherwise none saves more than the
  first.
- When the page hints that a ship could ride in an empty drain, that takes no more water, and wastes less.
- Each plan that the search offers has all the day's ships and no other, and costs what it says. On a
  day of up to 13 ships, that none is missing is checked on every call. That the search keeps to the
  ships' true times, sizes and directions is only tested, and the cost rests on that.
- The numbers above the chart of best plans are spaced apart, in the order of their points. That
  their text covers nothing is only tested.

**Days and their ships:**

- A practice day is passed just when it has ships, all are planned, and both totals are within their
  limits. If it isn't, the reason and its amount are true.
- On every day, the ships are 50 m or more, fit a lane and have different names.
- A new ship that keeps to the rules is accepted if the day has room. The one exception is a save
  that was edited by hand to use up the ships' ids.
- Adding or removing a ship alters no other ship's details, no limit and no opening level. That the
  other ships keep their places in the plan is only tested.
- **Changing a ship never loses or doubles one,** and alters no other ship, limit or opening level of
  its day. The ship gets just the details given.
- A change is refused just when the size or the name breaks the rules, however full the day is. The
  day is then as it was.
- **A changed ship keeps its place in the plan just when it still fits its passage.** Otherwise it
  alone leaves, for a true reason, and the others keep their lanes, partners and order.
- Undo and Redo on a practice day restore a version of its plan, ships and limits, and **change no
  other day.** That it's the right version, of the open day, is only tested.
- A made-up day replaces your own only if that's blank, or you said yes. Telling whether it's blank
  is only tested.

**The season,** whether it was planned on the page or read from a save:

- **Each of the 48 ships is in exactly one day's arrivals or plan, once.** That's its home day, or
  the next day at 06:00 if it's held. That those 48 are the set days' ships is only tested.
- **No chamber changes level overnight.** The water counted over the season and the water that Drought
  leaves add up to what the first day opened with and all the fills.
- Each day's opening levels, allowance and totals are those that the plans lead to, and its waiting
  limit is the set one.
- A day's verdict names the earliest unfinished day before it. If there's none, it's judged as a
  practice day is. Telling whether an earlier day is unfinished is only tested.
- The season is passed just when all five days are, and **a season that's passed has drained no more
  than its 2,900 ML.** The amount to spare is true.
- At most three ships are held, none twice and none from Drought. A hold is refused just when it
  would break that, or the ship isn't on that day. A refusal gives the first reason, and changes nothing.
- A hold or a Bring back takes its ship out of the plan. Every other ship keeps its day, lane,
  partners and order.
- Planning one day changes no other day's passages, and no hold.
- The amount by which a suggestion changes the later days' water is true.

**Saving:**

- **A plan, a day of your own and a season each come back as they were saved.** Writing them to the
  browser as text, and reading that text, is only tested.
- A plan that's read back holds only its own day's ships.
- If a saved day has bad ships, each good one with a name of its own is kept. Any ship that's left
  out for its size or name is listed.

### Where the proofs stop

- They cover the rules' answers, and not the page around them. It's only tested that the page asks
  about the right day and plan, draws the answers, and saves each change as one step on that day alone.
- Most don't rule out a panic, which is an error that stops the action, such as a number too large to hold.
- Which names count as the same is left to Stet's `unicode.name_key`. A name that's entered also
  has to differ by more than its spacing or invisible characters, and finding those is only tested.
  Letters that look alike, such as a Latin and a Greek A, count as different.

## What's checked as it runs

- A day has at most 20 ships, with rising ids, and limits from 0 to 99,999.
- A set day, a made-up day or a day of the season panics if one of its ships is refused. Tests make
  every set day, and hold over each ship that can be. A made-up ship's size is proved to be allowed,
  and its name comes from a fixed list, which is tested.
- The search panics if a plan for a day of up to 13 ships leaves one out.
- A move's spot has to be in its lane, and a ship that's changed has to be in its day.

## What's only tested

- All that the page draws and does is only tested, including its figures, words, pictures, charts,
  dragging, touch and keys. On eight full days, the lanes, the log and the totals are read back and
  compared with a plain model of a lock keeper. A script reads the pixels of the empty gauges, and a
  test follows the first day's example above.
- Presses and drops are drawn at random, by mouse and by finger, in windows of several sizes. They
  test that a press that goes nowhere changes no plan, and that a drop does what the page showed.
- Undo and Redo are compared with models, in drawn orders of work, in one tab and in two. That covers
  which steps another tab's save ends, and the notice of it.
- Generated seasons are compared with the same lock keeper. Tests also read the season's ledger, its
  chart and its list of held ships, and see that it and the practice days leave each other alone.
- Tests cover where the water, gates and ships are while the day plays.
- In the editor, they cover the reason that's given for a refused ship, what fills the form for a
  change, what drops the change, and that a half-typed ship comes back.
- They cover which suggestions follow the first, and that a ride in an empty drain is found when there
  is one, and leaves no more water in the chambers.
- It's only tested that the search finds any plan, and that it finds the best on a day of up to 13
  ships. Its offers are compared with the known best on the five set days, with every plan on drawn
  days of up to six ships, and with nearby plans on days of up to 13. On days of 14 and 20 ships, the
  lock keeper costs them again. The set days can be passed, and so can twenty made-up ones.
- Tests cover saving as JSON in the browser, and reading what's left of a damaged save.

## Finding your way in the code

The program is in site/src, and begins in app.stet. Tests are in the .tests files beside the code. The
page tests share the steps in steps.tests, and those for a mouse or a finger in board/pointer.tests.

| Place | What's there |
|-|-|
| rules/ | The rules and their claims, with no page in them. Begin with passage.stet, plan.stet and lockages.stet. |
| desk.stet, desk/ | The open day, what's saved in the browser, and Undo. |
| board/ | The arrivals and the lanes, and moving ships between them. |
| costs/ | The totals and the ways to save water. |
| replay/ | The two pictures and the chart of levels. |
| review/ | The log of ships and the best plans. |
| season/ | The holds and the ledger. |

Some things are worked out twice on purpose, so that one slip can't change both a rule and its check.
Keep reckoning.stet, `may_share`, the figures that are written out in claims, and the tests' lock
keeper and models of Undo apart from the code that they check.

The page uses the starter's look, extra/sortable, extra/data_table, extra/undo, icons, and the
widgets for tabs, dialogs, toasts, tooltips and shortcuts. Whole passages are the rows of a sortable
board, which moves them by clicks and keys. Drags use that package's `dragging` under this page's own
markup, since a board can't drop a ship into a passage, or a passage anywhere but in a lane. The
editor's choices are short and plain, so they're the browser's selects and not widgets/menus. The
charts are drawn by hand in SVG.

Two places rest on details of Stet that could change, and their tests fail if they do.
board/passage_list.stet finds a passage's handle by extra/sortable's class names. day_editor.stet
rewords Stet's notice "This isn't valid." by matching those words.
