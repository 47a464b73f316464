# Lockages and Lake Water

A planner for a simplified canal lock with two lanes. Each time a chamber drains, lake water runs to
the sea, so the order and pairing of the ships decide both their waiting and the water spent.

    stet run --watch    # serves it at http://127.0.0.1:8080, and needs Node 22.15 or later
    stet test           # some of the tests need Chromium, and --scripts needs Python too
    stet prove
    stet release        # writes the site to site/dist

It's written in Stet, and has no server. Stet's pages are experimental, and this one has only been
tried in Chromium.

## Using it

- Drag a ship from **Arrivals** to a lane: between passages for one of its own, or onto a passage to
  share it. Or choose the ship and then its place, by clicks or by keys. Each place says what it
  would cost, or why it's refused. A passage's dotted handle moves all of it.
- **A passage that's dragged to Arrivals sends all its ships back,** in one step of Undo. Dropped on
  another passage, it takes that one's place in the order, and doesn't join it. A ship or a passage
  that's dropped outside the lanes and Arrivals stays where it was.
- **A drop does only what the page showed before letting go.** A press that's within 10 px of where it
  began aims at nothing and scrolls nothing, however long it lasts.
- In a window under 1,160 px wide, Arrivals is a strip along the bottom. Keep a ship or a passage just
  above it for a moment, and the page scrolls down, as far as the end of the lanes.
- The page puts in the empty fills and drains. Get every ship through within the day's **water
  allowance** and its **limit on waiting**.
- **Ways to save water** offers single moves. **What water buys** searches for whole plans, and
  charts them beside yours. Their numbers stand above the chart, each joined to its point by a line.
  On a day of up to 13 ships, as each set day is, they're the best that there are. On a larger day
  the search can miss.
- **Play** runs the day in the two pictures, and the chart of levels under them sets the time.
- There are five set days. On **Your own day**, enter ships and limits, or have a day made up.
  The page asks before a made-up day replaces one that isn't blank. A ship that's typed but not
  added stays in the form until the page is reloaded. A limit, a length or a beam that's refused
  says what's wanted.
- **The season** runs the five set days one after another, as below. A label above the pictures and
  in the totals says whether a day of the season or a practice day is showing.

Plans are saved in the browser. Each practice day has its own Undo and Redo, which act on that day
alone. On Your own day they cover its ships and limits too. They go back as far as the last reload,
or 1,000 steps. After that, a plan that **Clear** or **Use plan** replaced is gone. A browser that's
killed can lose its last minute of saves.

**Undo and Redo never erase what another tab did.** Its save ends them for the practice day that it
changed, or for the season if it changed that, and for nothing else. If that takes steps away, a
notice names the day or the season, and stays until it's dismissed.

## Changing a ship

On **Your own day**, entered or made up, each ship in **Ships and limits** has a **Change** button. It
fills the form with the ship's details, and **Save ship** and **Cancel** take the place of **Add ship**.
The ships of the set days and the season can't be changed.

- **It's still the same ship,** and keeps its place in the plan or stays in the arrivals. The
  lockages, totals, verdict and advice follow at once, and the search has to be asked again.
- **What's refused for a new ship is refused here,** in the same words. But a ship's own name isn't
  taken, and a day of 20 ships can be corrected. A refusal changes nothing, and leaves the form as typed.
- **A saved change is one step of Undo,** which puts back both the ship and the plan. Saving the same
  details is no step.
- **A change never loses or doubles a ship.** It alters no other ship's details, no limit, no opening
  level and no other day.
- Cancel, closing the editor, changing another ship or removing this one drops what wasn't saved. A
  new ship that was half typed is back in the form once the change is saved or dropped. A length or
  a beam that couldn't be read comes back blank, as it does when the editor is closed.

These were left open, so they're choices:

- **A ship that no longer fits its passage goes back to the arrivals,** and the page says why. It may
  be too long or too wide for it, or going the other way from its partners. The change is still saved,
  and the other ships keep their lanes, passages and order. Keeping its place would break the brief's
  rule on sharing, and a refusal would keep the trainee from entering what's true of the ship.
- Pressing Change again on the ship that's being changed keeps what's been typed.
- If another tab changes or removes the ship that's being changed, what wasn't saved here is dropped.
- Found plans are offered again if the day becomes just what it was, as after Undo.

## The season

**The season** is the five set days in order, with plans of their own, empty at first. Any of its
days can be opened. The other six are practice days, and neither they nor the season change the other.

- **Levels carry over.** Last rains opens as usual. Each later day opens with each chamber where the
  day before's present plan leaves it.
- **Water carries over.** A day's allowance is the set allowances up to and including its own, less
  the water counted on the earlier days, but never below 0. Waiting limits don't carry over.
- **A ship may be held over.** Choose it, planned or not, and press **Hold over**. It leaves its day
  and its passage, and counts no waiting there. It arrives the next day at 06:00, and waits from then.
  A hold is refused on Drought, for a ship that came held over, and with three held in the season,
  and the first of those reasons is given. **Bring back**, on the ship's own day, returns it to the
  arrivals there at its own time, takes it out of the next day's plan, and frees the hold. Clear and
  Use plan leave the holds alone.
- **Changes flow forward at once.** Later days keep their passages, and the rest is worked out again.
  While an earlier day has ships to plan, a day shows its figures but isn't passed, and its verdict
  names the earliest such day.
- **Advice looks ahead.** Previews, suggestions, the search, the log and the replay use the day's
  levels, ships and allowance as they now stand, and found plans are only offered while those do. A
  suggestion says by how much it changes the water that the later days' present plans count.
- **The ledger** has a row for each day, the season's water and the holds left, and draws the water
  running down. The season is passed once all five days are.
- **The season has one Undo and Redo.** Each opens the day where its step was made, and restores all
  that the step changed. A hold or a Bring back is one step.

The ticket leaves these open, so they're choices:

- An earlier day that's fully planned but over a limit doesn't stop a later day from passing. It does
  stop the season.
- The ledger lists a held ship in the row of its own day. Its chart goes below 0 if the season's water
  is overspent.
- The season opens on the day where this tab left it.

## The lock

| Lane | Chamber | A fill or a drain takes | A drain spends |
|-|-|-|-|
| Narrow | 300 × 40 m | 15 min | 120 ML |
| Wide | 400 × 50 m | 20 min | 200 ML |

The brief leaves these open, so they're choices:

- Water is counted when it drains. So a chamber that's left full at the end of the day isn't
  charged, and one that opens full is, once it drains. A plan that saves a drain may therefore take
  more from the lake, so the totals show the **water left in the chambers**, if there's any. That's
  one drain's worth for each chamber that ends the plan at lake level, and a lane with no passage
  ends as it opened. A suggestion that raises it says by how much. It has no part in that day's
  verdict, a preview, the search, or which suggestions are made. In the season, a later day pays if
  it drains.
- More than two ships may share. They lie in line, 10 m from the gates and each other, and 2 m from
  each wall.
- Ships take 10 minutes to sail in, and 10 to sail out. A passage begins once its chamber is ready
  and its last ship has come. A ship waits from its arrival until then.
- An empty fill or drain is timed to end as its passage begins, but can't start before midnight.
  A plan that runs past the next midnight still counts against its own day.
- A plan may go over its limits. The page says by how much.
- Any day has up to 20 ships, each of 50 m or more and fitting a lane, with different names of 1 to
  16 characters. A saved ship that breaks this, as after an edit by hand, is left out of its day. The
  page names it until the day is next changed, and it's then gone for good.
- A "single move" takes one planned ship, or one whole passage, to another place in either lane.
  Sending a ship back to the arrivals isn't one, and nor is swapping two.

## What's proved

The claims are in site/src/rules/, apart from one in site/src/app.stet.

**The lock,** for any plan and any opening levels:

- **A ship enters only a chamber that stands at its own level,** and never before it has arrived.
- **Ships share a passage only if they're going the same way and fit with clearance,** at the sizes
  given above.
- **Water use counts each draining exactly once, with or without a ship,** and counts nothing else.
- Each lane starts at its opening level. Each fill or drain begins where the last left the water,
  once that's over, and takes the time given above.
- Each lane takes its passages in the plan's order, so each planned ship goes through once. An empty
  fill or drain is only made just before a passage that needs it.
- No water goes missing. What's counted and what's left in the chambers add up to what they opened
  with and took from the lake.
- Each passage begins as soon as it can. The waiting is the sum of the ships' waits, and none of those
  is negative.
- Both totals, the water that carries no ship and the water left agree with a second, separate way of
  working them out (reckoning.stet).

**Moves and advice:**

- A move is accepted just when its ships may share there, and lands where it was aimed. The other
  ships keep their lanes and order, and no ship is planned twice.
- A refused move changes nothing. Its reason is true, and so is the amount by which it's too long.
- A chamber's free room is the length of the longest ship that could still join.
- A suggestion with an Apply button makes the move that it names, saves water and leaves no ship out.
  It changes the totals and the water left by just what it says.
- **If there's no suggestion, no single move would save water.** Otherwise none saves more than the
  first.
- When the page hints that a ship could ride in an empty drain, that takes no more water, and wastes less.
- Each plan that the search offers has all the day's ships and no other, and costs what it says. On a
  day of up to 13 ships, that none is missing is checked on every call. That the search keeps to the
  ships' true times, sizes and directions is only tested, and the cost rests on that.
- The numbers above the chart of best plans are spaced apart, in the order of their points. That
  their text covers nothing is only tested.

**Days and their ships:**

- A practice day is passed just when it has ships, all are planned, and both totals are within their
  limits. If it isn't, the reason and its amount are true.
- On every day, the ships are 50 m or more, fit a lane and have different names.
- A new ship that keeps to the rules is accepted if the day has room. The one exception is a save
  that was edited by hand to use up the ships' ids.
- Adding or removing a ship alters no other ship's details, no limit and no opening level. That the
  other ships keep their places in the plan is only tested.
- **Changing a ship never loses or doubles one,** and alters no other ship, limit or opening level of
  its day. The ship gets just the details given.
- A change is refused just when the size or the name breaks the rules, however full the day is. The
  day is then as it was.
- **A changed ship keeps its place in the plan just when it still fits its passage.** Otherwise it
  alone leaves, for a true reason, and the others keep their lanes, partners and order.
- Undo and Redo on a practice day restore a version of its plan, ships and limits, and **change no
  other day.** That it's the right version, of the open day, is only tested.
- A made-up day replaces your own only if that's blank, or you said yes. Telling whether it's blank
  is only tested.

**The season,** whether it was planned on the page or read from a save:

- **Each of the 48 ships is in exactly one day's arrivals or plan, once:** its own day's, or the next
  day's at 06:00 if it's held. That those 48 are the set days' ships is only tested.
- **No chamber changes level overnight.** The water counted over the season and the water that Drought
  leaves add up to what the first day opened with and all the fills.
- Each day's opening levels, allowance and totals are those that the plans lead to, and its waiting
  limit is the set one.
- A day's verdict names the earliest unfinished day before it. If there's none, it's judged as a
  practice day is. Telling whether an earlier day is unfinished is only tested.
- The season is passed just when all five days are, and **a season that's passed has drained no more
  than its 2,900 ML.** The amount to spare is true.
- At most three ships are held, none twice and none from Drought. A hold is refused just when it
  would break that, or the ship isn't on that day. A refusal gives the first reason, and changes nothing.
- A hold or a Bring back takes its ship out of the plan. Every other ship keeps its day, lane,
  partners and order.
- Planning one day changes no other day's passages, and no hold.
- The amount by which a suggestion changes the later days' water is true.

**Saving:**

- **A plan, a day of your own and a season each come back as they were saved.** Writing them to the
  browser as text, and reading that text, is only tested.
- A plan that's read back holds only its own day's ships.
- If a saved day has bad ships, each good one with a name of its own is kept. Any ship that's left
  out for its size or name is listed.

### Where the proofs stop

- They cover the rules' answers, and not the page around them. It's only tested that the page asks
  about the right day and plan, draws the answers, and saves each change as one step on that day alone.
- Most don't rule out a panic, which is an error that stops the action, such as a number too large to hold.
- Which names count as the same is left to Stet's `unicode.name_key`. A name that's entered also
  has to differ by more than its spacing or invisible characters, and finding those is only tested.
  Letters that look alike, such as a Latin and a Greek A, count as different.

## What's checked as it runs

- A day has at most 20 ships, with rising ids, and limits from 0 to 99,999. Saved text that breaks
  this, or has any other bad value, is read a part at a time, and loses just that plan, ship, limit
  or opening level. Text that isn't JSON gives a first visit. The page warns of either. At the next
  save, the old text is copied to the browser's key "desk.replaced", or "desk.unread" if it wasn't
  JSON.
- A set or a made-up day panics if one of its ships is refused. Tests make every set day. A made-up
  ship's size is proved to be allowed, and its name comes from a fixed list, which is tested.
- The season is saved apart, under the key "season", and a damaged save is read in the same way. It
  loses just the plans, holds or ships that can't be read or break a rule, and the season warns of it.
- A day of the season panics if one of its ships is refused. Tests hold over each ship that can be.
- The search panics if a plan for a day of up to 13 ships leaves one out.
- A move's spot has to be in its lane, and a ship that's changed has to be in its day.

## What's only tested

- All that the page draws and does: its figures, words, pictures and charts, dragging, touch, the
  keys, Undo and the editor. On eight full days, the lanes, the log and the totals are read back and
  compared with a plain model of a lock keeper. A script reads the pixels of the empty gauges.
- That a press that goes nowhere changes no plan, and that a drop does what the page showed. Presses
  and drops are drawn at random, by mouse and by finger, in windows of several sizes.
- Which steps another tab's save ends, and the notice of it. Two tabs work in drawn orders, and are
  compared with a model.
- The season's ledger and chart, its list of held ships, its Undo and Redo, and that it and the
  practice days leave each other alone. Generated seasons are compared with the same lock keeper.
- Where the water, gates and ships are while the day plays, and which reason the editor gives for a
  ship that it refuses.
- The form while a ship is changed: what fills it, what drops the change, and that a half-typed ship
  comes back.
- Which suggestions follow the first, and that a ride in an empty drain is found when there is one,
  and leaves no more water in the chambers.
- That the search finds any plan, and that it finds the best on a day of up to 13 ships. Its offers
  are compared with the known best on the five set days, with every plan on drawn days of up to six
  ships, and with nearby plans on larger ones. The set days can be passed, and twenty made-up ones.
- Saving, as JSON in the browser, and reading what's left of a damaged save.

## Stet's parts

The page uses the starter's look, extra/sortable, extra/data_table, extra/undo, icons, and the
widgets for tabs, dialogs, toasts, tooltips and shortcuts. Whole passages are the rows of a sortable
board, which moves them by clicks and keys. Drags use that package's `dragging` under this page's own
markup, since a board can't drop a ship into a passage, or a passage anywhere but in a lane. The editor's choices are short and plain, so
they're the browser's selects and not widgets/menus. The charts are drawn by hand in SVG.

Stet reads the editor's figures, and the page rewords its "This isn't valid." through `notices`, by
matching those words. If Stet changes them, the editor's tests fail.
