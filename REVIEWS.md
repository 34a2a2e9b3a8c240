# Reviews

## 2027-01-08, of b9c262f

### Bug: "Find the cheapest split" can freeze the page for over a minute

**Input.** Start from the example, and set chord and span to Independent. Keep only the Long caliper
and the Measuring arm. Then for each j from 1 to n, add these four, each at $20 + $5 × (n − j):

| Measures | Range | Fixed error |
|-|-|-|
| Force | 0 to 10 N | 0.001 × j |
| Differential pressure | 0 to 2000 Pa | 0.25 × j |
| Absolute pressure | 0 to 110 kPa | 0.25 × j |
| Temperature | 0 to 100 °C | 0.25 × j |

Under Budget, press "Find the cheapest split".

**The right answer** is the split within a few seconds, or at least a page that still responds.
README.md plans for 100 instruments, and a list in which more money buys more accuracy is the usual
kind. The unrelated lists of 100 that I tried each took under a second.

**What it did.** The whole page froze, with no sign of work and no way to cancel, and then answered:

| n | Instruments | Frozen for | With chord and span in source A |
|-|-|-|-|
| 8 | 34 | 6 s | 0.1 s |
| 10 | 42 | 12 s | 0.1 s |
| 15 | 62 | 49 s | 0.4 s |
| 24 | 98 | 87 s, and 100 s on a busier machine | 1.4 s |

Source A isn't safe either: with the chord's share locked, n = 12 froze it for 10 s. Wind speeds
finds the cheapest kit among the 98 in 0.1 s.

### For the owner to decide

1. **Should Wind speeds warn when one instrument reads chord and span as independent?** Budget does,
   but only of its own kit. Set both to Independent in the example, and make 21 m/s the slowest. The
   cheapest kit is $1,515, with the Tape measure for both and no warning beside it. Mark the two as
   common, as Budget would advise, and that kit is too coarse at 21.0 m/s. The cheapest is then $1,540.
2. **Should a kit "cover the test speeds" with an instrument that's switched off?** README.md says so.
   Switch off the Sting balance, and the All-rounder keeps its green badge. Only the small print says
   "(not available)".
3. **README.md's first question affects nearly half of the lines.** For the example's saved kits from
   10 to 60 m/s, 539 of 1,147 lines aren't the ticket's nearest percents. At 10.0 m/s the Shoestring's
   chord uses 0.39% and shows as 1%, where the ticket says 0%.
4. **Should a kit's ± have more figures near a tie,** as a row's does? At 29.1 m/s the Shoestring reads
   "±1.67%, too coarse", under a chart that says "±1.67% allowed".

### What I tried

All of this was in the released page, in Chromium, and I found nothing else wrong.

- 602 drawn studies against a separate model: choices, costs, totals, the cheapest kit's price, good
  speeds and 16,858 lines of shares. In each, at six widths from 320 to 1600 px, every slider with a
  solid step showed a price for one, and no prices overlapped.
- Both searches on lists of up to 100 instruments, with ties, free loans, locks and common sources.
- Odd text in the number fields, equal drags, readings at their limits, and a top speed that moves
  under the dot.
- Files that were cut short, empty, in UTF-16, or had a byte order mark, huge ids or odd names, and a
  damaged saved study.
- Undo and Redo through twelve mixed changes that ended in Clear and Open, a download opened again,
  and a second tab that changed the study under an open dialog.
