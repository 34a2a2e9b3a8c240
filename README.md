# Measurement Error Budget

A page for a wind tunnel group that has to measure drag well enough to tell two wings apart. It
divides the error that they can afford among six measurements, picks the cheapest instrument for
each share, and shows what loosening one demands of the others and what that costs. It has no
server, and saves in the browser. It's written in Stet, whose pages are experimental, and has been
tried only in Chromium.

    stet run --watch    # serves it at http://127.0.0.1:8080
    stet test           # needs Node 22.15 or later, and Chromium
    stet test --scripts # also times the built page, and needs Python 3.10 or later
    stet prove
    stet release        # writes the site to site/dist

## Using it

It opens on a made-up example, whose instruments and prices aren't real products'.

1. Enter the **readings**, with the drag that you expect from each wing.
2. Under **Instruments**, list what you could buy or borrow. Switch one off to see how you'd manage without it.
3. Under **Budget**, drag a slider. The steps behind it are the kit's cost at each position. Lock a
   share to hold it, mark errors that have a common source, press an instrument to see why the
   others lost, or have the page find the cheapest split.
4. Save the kits that you like, and compare them under **Wind speeds**. Enter the speeds that you
   test at there, and the page finds the cheapest kit that covers them. Drag the chart's dot to see
   where each kit's error goes at that speed.

The last 200 changes can be undone, until the page is reloaded or another tab makes a change. A study
can be downloaded and opened on another machine. A form won't save over an instrument that another
tab has changed since it opened.

## What the owner has decided

- **Open, Clear and Restore ask first.** The question says what would be lost, and offers a download,
  which leaves it open. Cancel or Escape changes nothing, not even what can be undone, and going ahead
  is one step to undo. Nothing is asked if the study is the unchanged example, if nothing would
  change, or if the file is refused. If another tab changes the study meanwhile, the question says
  so before it takes an answer.
- **No instrument is perfect.** The form refuses one whose accuracy is all zero or left out, and so
  does Open, even if it's switched off. The message names the file's first such instrument. A study
  that the browser has already saved with one still opens, and shows it as "Exact". Give it an
  accuracy before you download that study, or the file will be refused.
- **Full scale** is the end of the range that's further from zero. The form says so, and shows its
  amount as soon as the range is valid. A percentage of the whole width has to be worked out and
  entered under Fixed.
- **A ± has three significant figures.** If an available instrument that's in range is too coarse
  for a limit but would show the same ±, then every ± in that row and in its list has the fewest
  figures that tell them apart, up to six.
- **No kit can tell the wings apart** if the most accurate available instruments that are in range
  come to more than the whole allowed error, reserve included. The headline then gives both figures,
  with up to six significant figures near a tie, and neither it nor the search advises moving a share.
  That's true only at the readings' speed, so it names that speed and points to Wind speeds.
  The headlines for equal drags, no instruments and a reading with no instrument come first.
- **A limit in a common source may loosen** when its partner loses share, and the page names that
  exception. With the example's chord locked, raising drag force to 78% takes the chord's limit from
  ±2.12 to ±2.58 mm. It can happen without locks too. The total is still kept.
- **Each share gets its own cheapest instrument,** even where another in the kit could stand in for
  it. So the cheapest split isn't always the cheapest kit that would do.
- **"Give it …%" always chooses the instrument that it's beside.** If an instrument could be given
  enough share but another would then be chosen, its row has no button, and names the one that wins at
  the least such share.
- **The hint** under the budget covers nothing until a share has moved. It then stays in sight, to
  say what the move did.
- **A touch that scrolls changes nothing,** even if it starts on a slider or the chart. So under a
  finger, a slider waits until that has gone sideways by more than 15 pixels, or is lifted.
- **The cheapest solid step** behind each slider always shows its price. Other prices give way, so
  that none overlap. A cheapest step of one position has its price on a flag over it, and the
  cheapest wider step is priced too.
- **A kit warns if one instrument reads both chord and span,** and they aren't in the same common
  source. That goes for the budget's kit and every kit that's listed under Wind speeds, the cheapest
  included, even one that has lost another instrument. It changes no figure or choice.
- **"Save the budget's kit"** is called that everywhere, and reads "Budget's kit saved" once it is.

### The search for the cheapest split

- **The page stays usable** in every section while it searches, and a notice says so and offers
  Cancel. Cancelling changes nothing, and the notice's × cancels too.
- **The answer is only for the budget that was asked about,** and is one step to undo. If the readings,
  sources, instruments, shares or locks change first, here or in another tab, the search ends and says
  so. Changes to the test speeds, the pins and the saved kits leave it running, and are kept.
- **If the answer comes while the budget's kit is being named,** that dialog closes and says why, so
  that the name doesn't go to another kit.
- **Most lists of 100 instruments take a second or two at most. Some can still be slow,** if they have
  many grades of most kinds, each dearer and more accurate than the last:
  - With a locked share in a common source, it may take several seconds. It takes far longer if one
    instrument could read both chord and span, but is chosen only when the locked one's partner has a
    very large share. With 24 grades of four kinds, the Long caliper and the Measuring arm, and the
    chord locked at 1% in source A with the span, it takes about 30 s.
  - Otherwise the time grows with the number of kits that would do, most of all if even the cheapest
    instrument for chord or span is dear. That list, unlocked, takes 1.3 s, and 4 s with 50 grades.
- **If the search's script can't be loaded,** as when the connection has gone, the page says so and
  doesn't search, since searching without it could freeze the page.

### The cheapest kit for the test speeds

- **The test speeds** are the slowest, the fastest and every 0.1 m/s between. Each is in whole tenths,
  from 0.1 up, and they may be equal. While one is missing, or they're backward or past the top
  speed, the page says what's needed and judges nothing by them.
- **A kit covers them** if at every one its instruments are in range, and their combined error leaves
  the reserve untouched. Each listed kit says whether it does, does only by using the reserve, or doesn't.
- **The cheapest kit** is of available instruments, whatever the locks and the other shares are. A tie
  goes to the smaller error at the slowest speed, and then to the first listed instrument, taking the
  measurements in the budget's order. With 100 instruments it takes two seconds at most, and doesn't
  slow the sliders. After any change it's worked out again or withdrawn.
- **A pin** makes that search, and nothing else, use one instrument for a measurement. It's still paid
  for. Removing the instrument, or changing what it measures, drops its pins in the same step of Undo.
- **If there's no kit,** the page names each measurement that has nothing available and in range at
  every test speed, with its pinned instrument. Otherwise it offers the lowest slowest speed that has
  a kit, with that kit's price, or says that even the fastest speed alone has none.
- **The kit that's found can be saved,** unless its instruments are saved already. It has no shares to load.
- **Test speeds and pins are part of the study.** Clear keeps the speeds and drops the pins, and older
  studies and files open with neither. A file that pins a missing instrument, or one of the wrong
  kind, is refused.

### Where each kit's error goes

- **Every kit under Wind speeds has a line of shares,** the cheapest kit included. It's of that kit's
  own instruments at the dot's speed, whatever the sliders say. A kit that's out of range there, or
  has lost an instrument, has none.
- **All that's said of a kit at the dot is worked out at exactly the speed that's shown.** The dot is
  always at one of the speeds that are tried. Until it's moved, that's the nearest to the readings' speed.
- **The shares are of the allowed error,** in the budget's order, and then comes Unused, which takes in
  the reserve. If the kit is too coarse, the line says that they're of its own error, and has no Unused.
- **A kit's line always totals exactly 100.** Each share is rounded to the nearest whole percent, with
  halves going up, and may be 0%. If those wouldn't total 100, as few as possible are rounded the
  other way, so 0.4 can then show as 1%.
- **The measurement that uses the most,** before rounding, stands out by more than color. A tie goes to
  the first.

## What the brief left open

The page's "How it works" has the formulas.

- **The allowed error** is the largest at which the two wings' error bars don't overlap. Both wings
  have one chord and span, and no credit is taken for errors that would cancel between their runs.
- **The answer** is the drag coefficient, corrected to a common Reynolds number as for skin friction
  on a flat plate. That also sets how drag grows with speed. The air is dry and incompressible.
- **Shares** are of the square of the allowed error, in tenths of a percent. When one moves, the
  other unlocked ones keep their proportions. A reading's limit is its allowance divided by how
  strongly it affects the answer.
- **Errors with a common source** are added by size, and are never trusted to cancel. They divide
  one limit in proportion to their shares.
- **The cheapest split** is the cheapest that leaves the locked shares and the reserve as they are,
  even if the reserve isn't locked.
- **Unused allowance** shows twice: as the reserve that you hold back, and as what the chosen
  instruments leave over. A share that no instrument meets is counted as used in full.
- **An instrument that reads both chord and span** is paid for once.
- **A saved kit** follows later changes to the readings, the sources and its instruments. It's good
  enough at a speed if it's in range and within the whole allowed error, reserve included. Speeds
  are tried every 0.1 m/s, up to the tunnel's top speed. The same instruments can't be saved twice.
- **Covering goes by range and error alone,** as good speeds do. So a saved kit can cover the test
  speeds with an instrument that's switched off, and one that has lost an instrument covers nothing.
- **A test speed that isn't in whole tenths** is refused, and the last one stays in use, as with a
  reading. A blank field takes the speed away.
- **The first listed** of two instruments is the one that was added first, however the table is sorted.
- **An instrument that's switched off** keeps its pins and can be pinned, and then there's no kit.
- **Of equally cheap solid steps,** the widest is sure to show its price. Any other price needs a
  wide enough step, and gives way to that one and to those of wider steps.

## The rules, and how they're checked

These are proved for every input, in site/src/rules. The proofs don't rule out a panic or a search
that takes too long.

Errors are counted in whole parts per million of the answer. An instrument's is rounded up, and a
limit down. An instrument's error of over 1000% counts as 1000%, so a ± that large is understated. A
measurement's *allowance* is the most error that it may cause in the answer. Until "Kits and speeds",
the rules are about the readings' own speed.

| Rule | Where |
|-|-|
| **Choosing** | |
| An instrument is never chosen for a reading outside its range, and the drag instrument covers both wings. | plan.stet |
| The choice is the cheapest available instrument that's in range and within its allowance. A tie goes to the more accurate, and then to the first listed. A share goes without only if there's no such instrument. | setup.stet, plan.stet |
| An allowance is exactly the largest error that its share has room for. | allowances.stet |
| An instrument is within its allowance just when its ± is within the limit in the reading's own unit, except within a thousandth of a part per million of a tie. That's before either is rounded to be shown. | setup.stet |
| A row says "None is in range" just when no instrument is, not even one that's switched off. | options.stet |
| A share is offered for an instrument only if moving the slider there chooses that very one, which is checked on every call. That it's offered whenever one would, that it's the least, and which winner is named otherwise, are only tested. | options.stet |
| Saving an instrument replaces no data sheet but the one that was being edited. | study.stet |
| An instrument from the form or from a file has some part of its accuracy above zero. That a sound one is accepted, and which one is named, are only tested. | data_sheet.stet, study.stet |
| **Replacing a study** | |
| Open, Clear and Restore replace a study only if you've agreed to lose that very one, or it's the unchanged example. They don't ask about the example, or if nothing would change. The dialog is only tested. | replacement.stet |
| **The totals** | |
| Errors that have a common source are added before they're squared and mixed with the independent ones. The ± in the headline is the root of that total. | combining.stet, plan.stet |
| The chosen instruments' errors together stay within what's allowed, and leave the reserve untouched. | allowances.stet, plan.stet |
| The wings' error bars touch at the allowed error, and never overlap at the headline's ±, but for a float's rounding. | readings.stet, plan.stet |
| The shares and the reserve total exactly 100.0, whatever is done to them. | split.stet |
| The shares that are really used and the unused rest total exactly 100.0. Each is within 0.1 of its exact value, and no measurement shows as using more than it was given. | plan.stet |
| The budget's kit has a cost just when every share is met. It's the total of the chosen instruments' prices, with each paid for once. | instrument.stet, plan.stet |
| The page finds that no kit can tell the wings apart just when the most accurate available instruments in range come to more than what's allowed. It gives their combined error. | most_accurate_kit.stet |
| Every other kit of available instruments in range is then over what's allowed too. | most_accurate_kit.stet |
| **The sliders** | |
| A slider gets the share that's asked for, unless the other unlocked ones have run out. A locked share doesn't move. | split.stet |
| The other unlocked shares keep their proportions, each to within 0.25 of a percentage point. If they were all empty, they end up within 0.5 of each other. | split.stet |
| In one adjustment of a slider, a higher position never gives another part a larger share. | split.stet |
| Nor does it tighten its own limit, or loosen another. The exception is a common source that the slider isn't part of. One of its limits may loosen if a partner loses share, as partners do in most moves, but the source's total share doesn't grow. | trade_off.stet |
| The cost steps take in every position that a slider can reach, and give the cost that the kit really has there. | cost_curve.stet |
| If a slider has solid steps, one is picked as the cheapest, and no step costs less. Which steps are solid, and that its price shows, are only tested. | savings.stet |
| The width that a slider needs for two prices is enough to keep them apart. That no prices overlap on the page is only tested, since it also takes sizing them and hiding those that don't fit. | spacing.stet |
| **The cheapest split** | |
| The search and Even out leave the reserve, the locks and the locked shares as they are. | cheapest_split.stet, split.stet |
| No split with that reserve and those locked shares has a cheaper kit than the one that's found. The search finds none just when none of them has a whole kit. | cheapest_split.stet |
| If there's a whole kit already, the search changes the shares only to save money. | cheapest_split.stet |
| An answer gives its split only for the readings, sources, instruments, shares and locks that it was worked out for. Cancelling, ending at a change, and Undo are only tested. | cheapest_split.stet |
| **Kits and speeds** | |
| The budget's kit can be saved only when every share is met, and gives each measurement the instrument that was chosen for it. | kit.stet, study.stet |
| A saved kit follows its instruments, and has no speeds if one has gone or measures something else. A new instrument never gets the id of one that a kit has lost. | kit.stet, study.stet |
| A kit's instruments for chord and span get a warning just when they're the same one, and the two aren't in one common source. It names that instrument. That every kit shows it is only tested. | setup.stet |
| Every 0.1 m/s is tried, up to the top speed, and a kit's strip leaves none out. | speeds.stet |
| A kit counts as good at a speed just when the readings there are all in range and its combined error is within what's allowed. An instrument that's named as out of range really is. | speeds.stet |
| The dot goes to the nearest speed that's tried, but for a float's rounding, and a kit is good enough there just when that's among its good speeds. That it starts from the readings' speed, and that the cards use it, are only tested. | speeds.stet |
| A kit with all its instruments has shares at a speed just when they're in range there. The shares total exactly 100, and have an unused part just when the kit isn't too coarse. | usage.stet |
| Each share is less than a percentage point from its exact part of the allowed error, or of the kit's own if it's too coarse. They're the nearest percents, with halves going up, whenever those total 100. | usage.stet |
| The measurement that stands out uses the most before rounding, and a tie goes to the first. Once an instrument's error reaches 1000%, as in a very light wind, this rule and the one above are only tested. | usage.stet |
| **The test speeds** | |
| Kits are searched for and judged just when both speeds are there, in order and within the top speed. That goes by the study's own speeds, reserve, pins and instruments. | test_speeds.stet, study.stet |
| A kit is said to cover them just when, at every one, it's in range and leaves the reserve untouched. It's said not to just when it would fail at one even with the reserve. | covering.stet |
| The kit that's found is of available instruments, keeps the pins and covers every test speed. No such kit is cheaper, and ties go by the error at the slowest speed and then by the list. | cheapest_kit.stet, kit_finding.stet |
| The search says that there's no kit only when there's none. | kit_finding.stet |
| It then names just the measurements that have no available instrument in range at every test speed. For a pinned measurement, only the pinned instrument counts. | kit_finding.stet |
| Otherwise the speed that's offered is the lowest above the slowest that has a kit, with the cheapest kit from there. If no speed is offered, none up to the fastest has a kit. That only the slowest speed changes between these tries is only tested. | kit_finding.stet |
| Removing an instrument, or changing what it measures, drops its pins and no others. | study.stet |
| Saving the kit that's found adds one kit with those instruments and no shares, or nothing if a kit has them already. | study.stet |

**Where the proofs stop.** They take some things as given, which are only tested, against separate
calculations: how strongly each reading affects the answer, the wind speed and the drag coefficient,
an instrument's ± from its data sheet, that a drag error is judged against the lower wing's drag,
and the readings and each instrument's error at other speeds. The proofs end at the values that the
rules return, so page tests check that the controls call the right rule, and that its figures are
rounded and drawn rightly.

**Also only tested** are that Even out makes the shares equal, how many figures a ± has, the order of
the headlines, the full scale that's shown, saving from several tabs, undo, scrolling by touch
(emulated, and not on a real phone), that an answer for the test speeds is withdrawn after a change,
its shopping list, how long the searches take, and the rest of the forms and files.

Besides their proofs, the cheapest split is compared with trying every split, on drawn setups with
locks and mixed sources, and the headline with trying every kit. The search for the cheapest kit is
compared with trying every kit at every speed. test/large_catalog.py times that search on 100
instruments in the built page, where it takes about 0.1 s. It also holds the cheapest split to five
seconds on four lists of up to 98, and cancels a slow one. The example kits' shares are compared with
a plain model at every speed, and each "Give it …%" with trying every position of its slider. Which
shares are rounded the other way to total 100 is only tested.

**Checked as the page runs:** no two instruments or kits in a study have the same id, which the
proof about saved kits relies on, and every pin is of a listed instrument of the right kind. A saved
or opened study is refused if it breaks either, if its shares don't total 100.0, or if a number is
outside its limits. So is a file with a field that the page doesn't know.

## The code

site/src/rules has the rules, with no vars or views, and site/src/rules/proofs has the lemmas for the
searches and the cost steps. site/src/workspace.stet has the state, and site/src/views draws it.
site/src/kit_finder.stet runs the search for the cheapest kit in a worker, while Wind speeds is open, and
site/src/split_finder.stet runs the one for the cheapest split in another.

The page uses Stet's look, data table, tabs, dialogs, menus, toasts, tooltips, shortcuts, file
button, icons and undo. The budget's rows and the kits look a little like tables, but aren't
extra/data_table: one is a fixed set of controls, and the other's strips have to line up with the
chart above them. The question before a study is replaced is an AlertDialog, since `dialog.confirm`
has no room for a download that leaves it open. The test speeds are two fields and not a
widgets/range_slider, which can't be empty or backward. A pin is a plain select and not a
widgets/combobox, since it's one choice from a short list. Stet has no part for charts, so those are
drawn by hand. Every slider is the browser's own, wrapped in views/slider.stet so that a finger can
scroll over it.
