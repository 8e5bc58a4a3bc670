# Reviews

## 2027-01-09, at 148a4ab

No wrong verdict, figure, plan or price was found, and no panic. There's one minor bug, in speed.

### Bug: with a small stock, the search is 7 to 8 times slower than README.md's least speed

**Input.** Take examples/library.json, and keep only PZT-5H at 0.25 mm and glass-epoxy at 0.3 mm, as
a workshop would that has already bought its sheets. Set the steps as below, and run `design`.

**Right answer.** README.md says that the search tries "over 100,000 designs a second".

**What it did.** It tried 12,000 to 14,000 a second, and printed nothing until it was done.

| `length_step_mm` | `step_volts` | Designs | By README.md | Took |
|-|-|-|-|-|
| 0.1 | 1 | 162,300 | under 2 s | 14 s |
| 0.001 | 10 | 1,620,030 | under 17 s | 117 s |

The machine wasn't the cause: with the whole stock, it tried 9 million designs in 34 s. Of 40 other
jobs with one laminate, at 0.1 mm and 1 V, none reached 45,000 a second.

### For the owner to decide

README.md or NOTES.md names each of these gaps, so none is counted as a bug. "The design" is
README.md's `check` example.

1. **Sheets on hand aren't pooled between entries.** List PZT-5H, 0.3 mm, 72 x 72 mm at 1900 twice in
   the sample order, with 16 on hand in each, and no other ceramic. The design needs 31 sheets, and 32
   are on hand, but the order buys 15 for 28500.00, with no warning. Listed once with 32, it buys none.
   Should like sheets be added up, or a repeat be refused?
2. **Offcuts aren't used.** The sample order buys 18 ceramic sheets, where 17 would do, for 2650.50
   less. Four sheets of 51.5 mm pieces each leave room for two lanes the other way, and four of 54 mm
   for one. Those hold the 24 pieces that the last sheet is bought for. Is that worth the extra cuts?
3. **A pin may stand on the very tip of its strip.** The design passes with `--overhang-mm 0.2`. At
   its shortest, the strip then ends at the pin's centre, so half the pin hangs off. By a hand
   estimate, bending draws the tip back about 0.01 mm more. Should the overhang cover the pin's radius?
4. **Any clearance is accepted, though it has to cover the tip's tilt.** The design passes with
   `clearance_mm` 0.001 and `--overhang-mm 1.599`. By a hand estimate, a corner of the bent tip moves
   about 0.005 mm toward the next pin, and would touch it. Should there be a least clearance?

Two more were tried, and the owner has already settled both. The design passes with a `drag_mn` of 9,
which could hold a lowered dot up if it's friction. Given the room and a light finger, a 250 mm strip
that drops 23 mm passes.

### What was tried

- 200 generated designs against a separate beam model, in every corner and at random strips between
  them. Each worst figure, rise and drop agreed, and none flattered its design.
- 1,500 generated orders against a separate model that saws a piece at a time, with exact fits, ties,
  free sheets and 1,000 cells. Every line agreed. Each had `--width-mm` and `--overhang-mm`, and
  printed the same as a job file with those figures.
- 150 small searches against `check` on each of their designs, for the goal and the fewest misses.
- 2,000 jobs at the ends of the ranges, and about 370 timed searches.
- The options on and just past their limits, repeated, and spelled oddly.
- Files cut short, doubled, swapped, linked and piped, with repeated or unknown fields, a byte order
  mark, and Arabic or option-like names. Also a full output device.
