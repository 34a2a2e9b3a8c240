# Measurement Error Budget

This page helps a wind tunnel group choose instruments that can measure drag well enough to tell two
wings apart. The closer the two drags are, the less error the group can afford. The page divides
that *allowed error* among six measurements: drag force, dynamic pressure, air pressure, air
temperature, chord and span. It then picks the cheapest instrument for each, and shows what
loosening one measurement demands of the others and what that costs. It has no server, and saves in
the browser.

- A **share** is how much of the allowed error one measurement may use. Errors add as squares, so a
  share of 25% allows half of that error. It sets the measurement's **limit**, which is the ± that
  its instrument has to meet.
- The **reserve** is a share that no measurement may use. It's kept for errors that nobody foresaw.
- A **split** is the six shares and the reserve, which total 100. A share that's **locked** stays
  put while the others move.
- A **kit** has an instrument for each measurement. The **budget's kit** is the one that the split
  chooses, at the wind speed of the readings that you entered.
- Measurements have a **common source** if they go wrong together, as when chord and span are
  checked against one reference bar. Their errors then come to more than independent ones would.
- The **test speeds** are the wind speeds that you mean to test at.
- A **study** is all that the page saves: readings, instruments, split, test speeds and kits.

## Try it

You need Stet, the language that the page is written in, and Node 22.15 or later.

    stet run --watch

1. Open http://127.0.0.1:8080. A first visit shows a made-up example, whose instruments and prices
   aren't real products'. Its headline is "A $900 kit tells the wings apart", and ±1.67% is allowed.
2. **Loosen one share.** Type 62.5 in place of drag force's 30%, and press Enter. Its limit goes
   from ±0.0135 N to ±0.0194 N, which a $45 load cell meets. But the other limits tighten, so the
   kit now costs $1,325.
3. **Press "Find the cheapest split".** The kit comes down to $565, and the hint under the budget
   says "This is the cheapest split. The kit costs $760 less."
4. **Open "Wind speeds".** The $565 kit is listed there as Shoestring, and is good only from 29.2 to
   40.8 m/s. Above it, the page says "The cheapest kit for 20.0 to 45.0 m/s is $1,660, with ±1.62%
   at 20.0 m/s." Its shopping list has the Bending beam cell, the Betz micromanometer, the Digital
   barometer, the Type K thermocouple and the Steel rule, with $560 to buy and $1,100 to borrow.

For a study of your own, enter your readings and the drag that you expect from each wing, and list
what you could buy or borrow under Instruments. Switch one off to see how you'd manage without it.
The page's "How it works" has the formulas.

## What's proved, and what's only tested

It's **proved**, for every input, that no instrument is chosen outside its range, that errors with a
common source are combined first, and that the shares total exactly 100. It's also proved that each
share gets the cheapest instrument that meets it, that the budget's kit keeps within the allowed
error, and that neither the search for a split nor the one for a kit misses a cheaper answer.

The physics is **only tested**, against separate calculations. That's the wind speed, the drag
coefficient, how strongly each reading affects the answer, an instrument's ± from its data sheet,
that a drag error is judged against the lower wing's drag, and the readings and errors at other
speeds. So is the page itself: that each control calls the right rule, how figures are rounded and
drawn, saving and undo. The proofs don't rule out a panic, or a search that takes too long.

## The rules

Each subject lists the rules that are proved, with their files in site/src/rules, and then those
that are only tested.

### The allowed error

The answer is the drag coefficient, corrected to a common Reynolds number as for skin friction on a
flat plate, which also sets how drag grows with speed. The air is dry and incompressible. Both wings
have one chord and span, and no credit is taken for errors that would cancel between their runs.
Errors are counted in whole parts per million of the answer, with an instrument's rounded up and a
limit down.

Proved (readings, combining, plan, most_accurate_kit):
- The allowed error is the one at which the wings' error bars touch. They never overlap at the
  headline's ±, but for a float's rounding.
- Errors with a common source are added by size, and never trusted to cancel. That total is then
  squared and added to the squares of the independent errors, and the headline's ± is the root of
  the sum.
- No kit can tell the wings apart just when the most accurate available instruments in range come to
  more than the whole allowed error, reserve included. Every other such kit is then over it too.

Tested:
- The headline then gives both figures, with up to six significant figures near a tie. It names the
  readings' speed and points to Wind speeds, and neither it nor the search advises moving a share.
  The headlines for equal drags, no instruments and a reading with no instrument come first.

### Shares and sliders

Shares are of the square of the allowed error, in tenths of a percent. Unused allowance shows twice:
as the reserve, and as what the chosen instruments leave over. The steps behind a slider show the
kit's cost at each position, and are solid where they'd save money or complete the kit.

Proved (split, allowances, plan, trade_off, cost_curve, savings, spacing):
- The shares and the reserve total exactly 100.0, whatever is done to them.
- A measurement may cause exactly as much error in the answer as its share has room for. Those with
  a common source divide one such allowance in proportion to their shares.
- The chosen instruments' errors together stay within what's allowed, and leave the reserve
  untouched.
- The shares that are really used and the unused rest also total 100.0. Each is within 0.1 of its
  exact value, and none is more than it was given. A share that no instrument meets counts as used
  in full.
- A slider gets the share that's asked for, unless the other unlocked ones have run out. Those keep
  their proportions, each to within 0.25 of a point, or end up within 0.5 of each other if they were
  all empty. A locked share doesn't move.
- In one adjustment of a slider, a higher position never gives another part more, tightens its own
  limit or loosens another. The exception is a common source that the slider isn't part of: its
  total share doesn't grow, but one of its limits may loosen as a partner loses share, with or
  without locks.
- Even out leaves the reserve, the locks and the locked shares alone.
- A slider's steps take in every position that it can reach, and give the kit's real cost there. If
  any are solid, one that costs least is picked as the cheapest. The width that two prices are said
  to need is enough to keep them apart.

Tested:
- Even out makes the other shares equal.
- The hint covers nothing until a share has moved. It then stays in sight, says what the move did,
  and names any limit that went the other way. With the example's chord locked, raising drag force
  to 78% takes the chord's limit from ±2.12 to ±2.58 mm.
- The right steps are solid. The cheapest solid step always shows its price, and of equally cheap
  ones that's the widest. If it's one position wide, its price is on a flag, and the cheapest wider
  step is priced too. Any other price needs a wide enough step, and gives way to those and to wider
  steps' prices, so that none overlap.
- A touch that scrolls changes nothing, even on a slider or the chart. Under a finger, a slider
  waits until that lifts or has gone sideways by more than 15 pixels.

### Instruments, and choosing one

A limit is a measurement's allowance divided by how strongly it affects the answer. The *first
listed* of two instruments is the one that was added first, however the table is sorted. Pressing a
measurement's instrument lists the others, and why they lost.

Proved (setup, plan, options, instrument, data_sheet, study):
- An instrument is never chosen for a reading outside its range, and the one for drag covers both
  wings.
- Each share gets the cheapest available instrument that's in range and meets it, even where another
  in the kit could stand in. A tie goes to the more accurate, and then to the first listed. A share
  goes without only if there's no such instrument.
- An instrument meets a share just when its ± is within the limit, before either is rounded, except
  within a thousandth of a part per million of a tie.
- The budget's kit has a cost just when every share is met. An instrument that reads both chord and
  span is paid for once.
- A row says "None is in range" just when no instrument is, not even one that's switched off.
- "Give it …%" is offered only if that share chooses the instrument beside it, which is checked on
  every call.
- No instrument from the form or from a file is perfect: some part of its accuracy is above zero.
- Saving an instrument replaces no data sheet but the one that the form opened with, so it's refused
  if another tab has changed that.

Tested:
- "Give it …%" offers the least share that would do, whenever there's one. If another instrument
  would be chosen at that share, the row has no button and names the winner.
- A ± has three significant figures. If an available instrument in range is too coarse for a limit
  but would show the same ±, that row and its list have the fewest figures that tell them apart, up
  to six.
- The form and Open accept any sound instrument. An accuracy that's left out counts as zero.
- Full scale is the end of the range that's further from zero. The form says so, and shows its
  amount once the range is valid. A percentage of the whole width has to be worked out and entered
  under Fixed.

### The cheapest split

Since each share chooses its own instrument, the cheapest split isn't always the cheapest kit that
would do.

Proved (cheapest_split):
- The search leaves the locks, the locked shares and the reserve alone, even if the reserve isn't
  locked.
- No such split has a cheaper kit than the one that's found, and none is found just when none has a
  whole kit. If there's a whole kit already, the shares change only to save money.
- An answer is used only for the readings, sources, instruments, shares and locks that it was asked
  about.

Tested:
- If any of those changes first, here or in another tab, the search ends and says so. Changes to the
  test speeds, the pins and the saved kits leave it running, and are kept. An answer is one step to
  undo.
- Every section stays usable meanwhile. A notice offers Cancel, which changes nothing, and its ×
  cancels too.
- If the search's script can't be loaded, the page says so and doesn't search, since that could
  freeze it.

### Saved kits

The cheapest kit for the test speeds can be saved, as well as the budget's.

Proved (study, kit, setup):
- Saving adds one kit or nothing, and the same instruments can't be saved twice.
- The budget's kit is saved only when every share is met, with its shares and just the instruments
  that they choose. The cheapest kit has no shares, and isn't saved if the readings, sources,
  instruments, reserve, test speeds or pins have changed since it was found.
- A saved kit follows later changes to its instruments, and has no speeds if one has gone or
  measures something else. A new instrument never gets the id of one that a kit has lost.
- A kit is due a warning, naming the instrument, just when one instrument reads both chord and span
  and the two aren't in one common source.

Tested:
- The budget's kit and every kit under Wind speeds show that warning, even one that has lost another
  instrument. They all follow changes to the readings and the sources.
- "Save the budget's kit" reads "Budget's kit saved" once it is. If the cheapest split arrives while
  that kit is being named, the dialog closes and says why.
- "Load shares" brings back the shares, the reserve and the locks that a kit was saved with.

### Good speeds, and where a kit's error goes

Under Wind speeds, the chart's *dot* picks a speed to look at, and each kit has a *strip* that shows
how it does at every speed.

Proved (tenths, speeds, usage):
- Every 0.1 m/s is tried, up to the tunnel's top speed, and a kit's strip leaves none out.
- A kit is good enough at a speed just when it's in range there and within the whole allowed error,
  reserve included. An instrument that's named as out of range really is.
- The dot goes to the nearest speed that's tried, but for a float's rounding, and a kit is good
  enough there just when that's among its good speeds.
- A kit with all its instruments has a line of shares at a speed just when they're in range there.
  The shares are of the allowed error, in the budget's order, and then comes Unused, which takes in
  the reserve. If the kit is too coarse, they're of its own error, with no Unused.
- A line totals exactly 100, and each share is less than a point from its exact value. They're the
  nearest percents, with halves going up, whenever those total 100, and may be 0%. The measurement
  that stands out uses the most before rounding, and a tie goes to the first. Once an instrument's
  error reaches 1000%, as in a very light wind, the total is still proved but the rest is only
  tested.

Tested:
- Until it's moved, the dot follows the readings' speed. All that's said of a kit at the dot is
  worked out at exactly the speed that's shown.
- Every kit has its line, the cheapest included, from its own instruments and whatever the sliders
  say. The line says what its shares are of, and the largest stands out by more than color.
- If the nearest percents wouldn't total 100, as few as possible are rounded the other way, so 0.4
  can show as 1%.

### The test speeds, and the cheapest kit for them

The test speeds are the slowest, the fastest and every 0.1 m/s between, and the two may be equal. A
*pin* makes the search for the cheapest kit, and nothing else, use one instrument for a measurement.

Proved (test_speeds, covering, cheapest_kit, kit_finding, study):
- Kits are searched for and judged just when both speeds are there, in order and within the top
  speed.
- A kit covers the test speeds just when, at every one, it's in range and leaves the reserve
  untouched. It doesn't just when it would fail at one even with the reserve, and otherwise it
  covers them only by using the reserve. So a saved kit can cover them with an instrument that's
  switched off.
- The kit that's found is of available instruments, keeps the pins and covers the test speeds,
  whatever the locks and the other shares are. No such kit is cheaper, with pinned instruments paid
  for like any other. A tie goes to the smaller error at the slowest speed, and then to the first
  listed instrument, taking the measurements in the budget's order.
- The search says that there's no kit only when there's none. It then names just the measurements
  that have nothing available and in range at every test speed, counting only the pinned instrument
  if there's one. Otherwise it offers the lowest slowest speed that has a kit, and that kit's price,
  or says that even the fastest alone has none. That only the slowest speed changes between these
  tries is only tested.
- Removing an instrument, or changing what it measures, drops its pins and no others.

Tested:
- A speed is in whole tenths, from 0.1 up. Anything else is refused and the last one stays in use,
  as with a reading, but a blank field takes the speed away. While the speeds can't be used, the
  page says why.
- Each listed kit says whether it covers them, and one that has lost an instrument doesn't.
- After any change, the cheapest kit and its shopping list are worked out again or withdrawn. With
  100 instruments that takes two seconds at most, and doesn't slow the sliders.
- A pin is dropped in the same step of Undo as its instrument. An instrument that's switched off
  keeps its pins and can be pinned. There's then no kit, and the page names it, as it does one
  that's out of range.

### Studies, files and undo

Proved (replacement):
- Open, Clear and Restore replace a study only if you've agreed to lose that very one, or it's the
  unchanged example. They don't ask about the example, or if nothing would change.

Tested:
- The question says what would be lost, and offers a download, which leaves it open. Cancel or
  Escape changes nothing, not even what can be undone, and going ahead is one step to undo. If
  another tab changes the study meanwhile, the question says so before it takes an answer.
- A download opens on another machine, with its test speeds and pins. Clear keeps the speeds and
  drops the pins, and older studies and files open with neither.
- The last 200 changes can be undone, until the page is reloaded or another tab makes a change.
- A perfect instrument gets its file refused even if it's switched off, and the first is named. A
  study that the browser has already saved with one opens, and shows it as "Exact". Give it an
  accuracy before you download that study.
- A file that's refused brings up no question, and changes nothing.

Checked as the page runs:
- A saved or opened study is refused if two instruments or two kits have one id, which the proof
  about saved kits relies on. So is one with a pin that isn't of a listed instrument of the right
  kind, with shares that don't total 100.0, or with a number out of bounds, and a file with an
  unknown field.

## Limits

- A kit that's just too coarse can show the same ± as what's allowed. At 29.1 m/s the example's
  Shoestring reads "±1.67%, too coarse", under a chart that says "±1.67% allowed".
- The hint says "tightens the rest" even if only the reserve gave way.
- An instrument's error of over 1000% counts as 1000%, so a ± that large is understated.
- If another tab has left a share unmet, and this tab hasn't heard of it, saving the budget's kit
  says "Saved" though nothing is.
- The cheapest split takes a second or two at most on most lists of 100 instruments. It can be slow
  if they have many grades of most kinds, each dearer and more accurate than the last.
  - The time grows with the number of kits that would do, most of all if every instrument for chord
    or span is dear. With 24 grades of four kinds, the Long caliper and the Measuring arm, it takes
    1.3 s, and with 50 grades 4 s.
  - A locked share in a common source can make that several seconds. It takes far longer if one
    instrument could read both chord and span, but is chosen only when the locked one's partner has
    a very large share. The list of 24 grades, with the chord locked at 1% in source A with the
    span, takes about 30 s.
- Stet's pages are experimental. This one has been tried only in Chromium, and with emulated touch.

## The code

    stet test           # needs Chromium
    stet test --scripts # also times the built page, and needs Python 3.10 or later
    stet prove
    stet release        # writes the site to site/dist

In site/src, rules/ has the rules, with no vars or views, and rules/proofs/ has their longer lemmas.
workspace.stet has the state, and views/ draws it. Each of the two searches runs in a worker:

| It finds | The search | What runs it |
|-|-|-|
| The cheapest split | rules/cheapest_split.stet | split_finder.stet |
| The cheapest kit for the test speeds | rules/cheapest_kit.stet, and rules/kit_finding.stet for why there's none | kit_finder.stet, while Wind speeds is open |

Tests sit beside the code, and share the helpers.tests in site/src and in rules/. The two searches,
the headline and "Give it …%" are also compared with trying every split, kit or position, and the
example kits' shares with a plain model. Those models and the claims' spec functions are kept apart
from the code that they check, even where they look like copies. test/large_catalog.py times both
searches in the built page, on about 100 instruments, and cancels a slow one.

The page uses Stet's look, data table, tabs, dialogs, menus, toasts, tooltips, shortcuts, file
button, icons and undo. It leaves these parts:
- The budget's rows and the kits aren't extra/data_table. One is a fixed set of controls, and the
  other's strips have to line up with the chart.
- The question before replacing is an AlertDialog, since `dialog.confirm` has no room for a
  download.
- The test speeds aren't a widgets/range_slider, which can't be empty or backward.
- A pin is a plain select and not a widgets/combobox, since it's one choice from a short list.

Stet has no part for charts, so those are drawn by hand. Every slider is the browser's own, wrapped
in views/slider.stet so that a finger can scroll over it.
