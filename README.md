# Lockages and Lake Water

A planner for a simplified canal lock with two lanes. Each time a chamber drains, lake water runs to
the sea, so the order and pairing of the ships decide both their waiting and the water spent.

    stet run --watch    # serves it at http://127.0.0.1:8080, and needs Node 22.15 or later
    stet test           # some of the tests need Chromium
    stet prove
    stet release        # writes the site to site/dist

It's written in Stet, and has no server. Stet's pages are experimental, and this one has only been
tried in Chromium.

## Using it

- Drag a ship from **Arrivals** to a lane: between passages for one of its own, or onto a passage to
  share it. Or choose the ship and then its place, by clicks or by keys. Each place says what it
  would cost, or why it's refused. A passage's dotted handle moves all of it.
- The page puts in the empty fills and drains. Get every ship through within the day's **water
  allowance** and its **limit on waiting**.
- **Ways to save water** offers single moves. **What water buys** searches for whole plans, and
  charts them beside yours.
- **Play** runs the day in the two pictures, and the chart of levels under them sets the time.
- There are five set days. On **Your own day**, enter ships and limits, or have a day made up.

Plans are saved in the browser. Undo goes back as far as the last reload, change of day, or change
from another tab.

## The lock

| Lane | Chamber | A fill or a drain takes | A drain spends |
|-|-|-|-|
| Narrow | 300 × 40 m | 15 min | 120 ML |
| Wide | 400 × 50 m | 20 min | 200 ML |

The brief leaves these open, so they're choices:

- Water is counted when it drains. So a chamber that's left full at the end of the day isn't
  charged, and one that opens full is, once it drains. A plan or a suggestion can use that.
- More than two ships may share. They lie in line, 10 m from the gates and each other, and 2 m from
  each wall.
- Ships take 10 minutes to sail in, and 10 to sail out. A passage begins once its chamber is ready
  and its last ship has come. A ship waits from its arrival until then.
- An empty fill or drain is timed to end as its passage begins, but can't start before midnight.
  A plan that runs past the next midnight still counts against its own day.
- A plan may go over its limits. The page says by how much.
- A day of your own has up to 20 ships, of 50 m or more, with different names of up to 16 letters.

## What's proved

The claims are in site/src/rules/, which has no vars or views.

- **A ship enters only a chamber that stands at its own level.** Each fill or drain begins where the
  one before left the water, and only once that's over. No ship enters before it has arrived. Every
  passage is carried, in order, and an empty lockage is only made just before one that needs it.
- **Ships share a passage only if they're going the same way and fit with clearance.** No passage
  can exist that breaks this, and different ships that keep to it can always be made into one.
- **Water use counts each draining exactly once, with or without a ship,** and counts nothing else.
- No ship is in a plan twice. Moving ships neither adds nor drops another, and a move that's refused
  changes nothing.
- A suggestion with an Apply button saves water, changes the totals by just the amounts that it
  carries, and leaves no ship out.
- A day is passed just when it has ships, all are planned, and both totals are within their limits.

## What's only tested

- The sizes of the clearances, the exact times, the total of waiting, and that each lane is worked
  from its own opening level. The totals are compared with a plain model, on generated plans.
- That a move which fits is accepted, and lands where it was aimed.
- That suggestions are found and worded rightly, and the hint about riding an empty drain.
- The search for whole plans, which can miss the best one. Tests show that the five set days can be
  passed, and twenty made-up ones.
- Saving. A saved plan is only ids, and is built again through the rules when it's read.
- All that the page draws and does: its figures, pictures and charts, dragging, touch, the keys,
  Undo and the editor.

## Stet's parts

The page uses the starter's look, extra/sortable, extra/data_table, extra/undo, icons, and the
widgets for tabs, dialogs, toasts, tooltips and shortcuts. Whole passages are the rows of a sortable
board. Single ships aren't, since a ship can land in a passage as well as between two, so they use
that package's `dragging` under this page's own markup. The editor's choices are short and plain, so
they're the browser's selects and not widgets/menus. The charts are drawn by hand in SVG.
