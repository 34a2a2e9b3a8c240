# Measurement Error Budget

A page for a wind tunnel group that has to measure drag well enough to tell two wings apart. It
divides the error that they can afford among six measurements, picks the cheapest instrument for
each share, and shows what loosening one demands of the others and what that costs. It has no
server, and saves in the browser. It's written in Stet, whose pages are experimental, and has been
tried only in Chromium.

    stet run --watch    # serves it at http://127.0.0.1:8080
    stet test           # needs Node 22.15 or later, and Chromium
    stet prove
    stet release        # writes the site to site/dist

## Using it

It opens on a made-up example, whose instruments and prices aren't real products'.

1. Enter the **readings**, with the drag that you expect from each wing.
2. Under **Instruments**, list what you could buy or borrow. Switch one off to see how you'd manage without it.
3. Under **Budget**, drag a slider. The steps behind it are the kit's cost at each position. Lock a
   share to hold it, mark errors that have a common source, press an instrument to see why the
   others lost, or have the page find the cheapest split.
4. Save the kits that you like, and compare them under **Wind speeds**.

Every change can be undone, and a study can be downloaded and opened on another machine.

## What the brief left open

The page's "How it works" has the formulas.

- **The allowed error** is the largest at which the two wings' error bars don't overlap. Both wings
  have one chord and span, and no credit is taken for errors that would cancel between their runs.
- **The answer** is the drag coefficient, corrected to a common Reynolds number as for skin friction
  on a flat plate. That also sets how drag grows with speed. The air is dry and incompressible.
- **Shares** are of the square of the allowed error, in tenths of a percent. When one moves, the
  other unlocked ones keep their proportions. A reading's limit is its allowance divided by how
  strongly it affects the answer.
- **Errors with a common source** are added by size, and are never trusted to cancel. They divide
  one limit, so one of them gets a little looser if its share stays put while its partner's shrinks.
- **Unused allowance** shows twice: as the reserve that you hold back, and as what the chosen
  instruments leave over. A share that no instrument meets is counted as used in full.
- **An instrument that reads both chord and span** is paid for once. Each share still gets its own
  cheapest instrument, even where a dearer one that's in the kit already would do.
- **A saved kit** follows later changes to the readings, the sources and its instruments. It's good
  enough at a speed if it's in range and within the whole allowed error, reserve included. Speeds
  are tried every 0.1 m/s, up to the tunnel's top speed.

## The rules, and how they're checked

These are proved for every input, in site/src/rules. The proofs are about calls that return, and
don't rule out a panic.

| Rule | Where |
|-|-|
| An instrument is never chosen for a reading outside its range, and the drag instrument covers both wings. | plan.stet |
| The choice is the cheapest available instrument that's in range and within its allowance. A share goes without only if there's no such instrument. | setup.stet, plan.stet |
| Errors that have a common source are added before they're squared and mixed with the independent ones. | combining.stet |
| The chosen instruments' errors together stay within what's allowed, and leave the reserve untouched. | allowances.stet, plan.stet |
| The shares and the reserve total exactly 100.0, whatever is done to them. | split.stet |
| The shares that are really used and the unused rest total exactly 100.0, and no measurement shows as using more than it was given. | plan.stet |
| In one adjustment of a slider, a higher position never gives another part a larger share, and a locked share doesn't move. | split.stet |
| A kit counts as good at a speed just when the readings there are all in range and its combined error is within what's allowed. | speeds.stet |

Those proofs take some things as given, which are only tested, against separate calculations: the
physics, the allowed error, the readings at other speeds, an instrument's error from its data
sheet, and that an allowance is no tighter than it need be.

Also only tested are a kit's total cost, the limits in the readings' own units, the cost steps,
saving, files, undo, and all that's drawn. The search for the cheapest split is compared with trying
every kit in some cases, and with random splits in others. It isn't proved to find the cheapest,
but whatever it finds keeps the rules above.

## The code

site/src/rules has the rules, with no vars or views. site/src/workspace.stet has the state, and
site/src/views draws it.

The page uses Stet's look, data table, tabs, dialogs, menus, toasts, tooltips, shortcuts, file
button, icons and undo. The budget's rows and the kits look a little like tables, but aren't
extra/data_table: one is a fixed set of controls, and the other's strips have to line up with the
chart above them. Stet has no part for charts, so those are drawn by hand.
