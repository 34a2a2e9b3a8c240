# Reviews

## 2027-01-08, of b9c262f

### Bug: "Find the cheapest split" can freeze the page for over a minute

**Input.** Start from the example, and set chord and span to Independent. Keep only the Long caliper
and the Measuring arm. Then for each j from 1 to n, add these four, each at $20 + $5 × (n − j):

| Measures | Range | Fixed error |
|-|-|-|
| Force | 0 to 10 N | 0.001 × j |
| Differential pressure | 0 to 2000 Pa | 0.25 × j |
| Absolute pressure | 0 to 110 kPa | 0.25 × j |
| Temperature | 0 to 100 °C | 0.25 × j |

Under Budget, press "Find the cheapest split".

**The right answer** is the split within a few seconds, or at least a page that still responds.
README.md plans for 100 instruments, and a list in which more money buys more accuracy is the usual
kind. The unrelated lists of 100 that I tried each took under a second.

**What it did.** The whole page froze, with no sign of work and no way to cancel, and then answered:

| n | Instruments | Frozen for | With chord and span in source A |
|-|-|-|-|
| 8 | 34 | 6 s | 0.1 s |
| 10 | 42 | 12 s | 0.1 s |
| 15 | 62 | 49 s | 0.4 s |
| 24 | 98 | 87 s, and 100 s on a busier machine | 1.4 s |

Source A isn't safe either: with the chord's share locked, n = 12 froze it for 10 s. Wind speeds
finds the cheapest kit among the 98 in 0.1 s.

### For the owner to decide

1. **Should Wind speeds warn when one instrument reads chord and span as independent?** Budget does,
   but only of its own kit. Set both to Independent in the example, and make 21 m/s the slowest. The
   cheapest kit is $1,515, with the Tape measure for both and no warning beside it. Mark the two as
   common, as Budget would advise, and that kit is too coarse at 21.0 m/s. The cheapest is then $1,540.
2. **Should a kit "cover the test speeds" with an instrument that's switched off?** README.md says so.
   Switch off the Sting balance, and the All-rounder keeps its green badge. Only the small print says
   "(not available)".
3. **README.md's first question affects nearly half of the lines.** For the example's saved kits from
   10 to 60 m/s, 539 of 1,147 lines aren't the ticket's nearest percents. At 10.0 m/s the Shoestring's
   chord uses 0.39% and shows as 1%, where the ticket says 0%.
4. **Should a kit's ± have more figures near a tie,** as a row's does? At 29.1 m/s the Shoestring reads
   "±1.67%, too coarse", under a chart that says "±1.67% allowed".

### What I tried

All of this was in the released page, in Chromium, and I found nothing else wrong.

- 602 drawn studies against a separate model: choices, costs, totals, the cheapest kit's price, good
  speeds and 16,858 lines of shares. In each, at six widths from 320 to 1600 px, every slider with a
  solid step showed a price for one, and no prices overlapped.
- Both searches on lists of up to 100 instruments, with ties, free loans, locks and common sources.
- Odd text in the number fields, equal drags, readings at their limits, and a top speed that moves
  under the dot.
- Files that were cut short, empty, in UTF-16, or had a byte order mark, huge ids or odd names, and a
  damaged saved study.
- Undo and Redo through twelve mixed changes that ended in Clear and Open, a download opened again,
  and a second tab that changed the study under an open dialog.

## 2027-01-09, of a2dee5e

The code is the same as in the review above, so its bug and questions are still open.

### Bug 1: on a phone, scrolling the budget changes the shares

**Input.** Open the example at 390 × 800, with touch. Type 47.9 as drag force's percent, which gives
a $625 kit. Then scroll with a straight upward swipe that starts on drag force's slider, four fifths
of the way along, well clear of its thumb.

**The right answer** is that the page scrolls and the study stays as it was, since nothing was
dragged sideways or tapped. The page is meant for phones, and the sliders are hard to avoid there:
of 21 swipes that started at even steps down the middle of the budget, 9 changed the study.

**What it did.** It scrolled, and also took drag force to 82%, changed the five other unlocked shares
to match, and saved that. The kit became a $1,430 one. The hint reports the move, but **Undo can't
bring back the 47.9%**: it goes to the example's 30%, and Redo goes to 82%.

This was with Chromium's emulated touch, and not a real phone. A bare slider does the same there. A
swipe over the chart moves its dot too, which loses nothing.

### Bug 2: a kit can be "good enough" at a speed where it's out of range

**Input.** In the example, enter a dynamic pressure of 999 Pa and a temperature of 21 °C. Open Wind
speeds, and leave the dot alone.

**The right answer** for the Shoestring at 40.9 m/s is "Pressure transducer out of range", with no
line of shares. The transducer stops at 1000 Pa, and that speed gives 1000.5 Pa.

**What it did.** It said "At 40.9 m/s: ±1.50%, good enough", with a line of shares, right beside "Good
from 37.6 to 40.8 m/s". Move the dot one step left and back, and the same 40.9 m/s is out of range.

It also goes the other way. In the example with Wing A at 1.523 N and 542 Pa, the Shoestring is "Good
from 30.1" and "At 30.1 m/s: ±1.60%, too coarse". This is a small bug. I saw it only before the dot
had been moved, with the readings' speed within 0.1 m/s of an end of a kit's good speeds.

### For the owner to decide

1. **Should "Load shares" replace the reserve and the locks without saying so?** Lock drag force in the
   example, and load Light winds. Drag force goes from 30% to 6% and is unlocked, and the locked reserve
   goes from 5% to 77%. Wind speeds had a $1,660 kit, and now says "No kit covers 20.0 to 45.0 m/s".
   It doesn't show the reserve, or name it as the reason.
2. **Should "Give it …%" be offered for an instrument that no share would choose?** Add a force
   instrument to the example, of 0 to 10 N and ±0.02 N, at $100. Its row in drag force's list offers
   "Give it 66.2%". That chooses the Hobby load cell instead, and takes the kit from $900 to $1,325,
   though the Hobby load cell needs only 47.9%, for a $625 kit.
3. **Should the hint say "tightens the rest" when only the reserve gave way?** Unlock the example's
   reserve, lock every measurement but drag force, and take that to 34%. No other limit changes.

### What I tried

All of this was in the released page, in Chromium, and I found nothing else wrong.

- "Find the cheapest split" on 521 drawn studies, with locks, mixed sources and an allowed error from
  0.01% to 95%. A separate model agreed on each cost, and 40,000 random moves from each answer found
  nothing cheaper.
- 510 mixed actions in all three sections, with every second one compared with a freshly loaded tab.
  Each run of 30 was undone to its start and redone to its end. Undo keeps just 200 changes.
- Ctrl+Z in fields, on a slider and in dialogs, a double click on a kit's Remove, and an entry that's
  ended by pressing another control.
- Odd names and extreme numbers through a reload, full storage, the same file opened twice, sorting
  and searching the instruments, and long names and lists on small screens.
- The cheapest kit on eight lists of 100 instruments that were built to be hard, each in under a
  second, and the chart with 50 kits up to 340 m/s.
