# Reviews

## 2027-01-09, at 148a4ab

No wrong verdict, figure, plan or price was found, and no panic. There's one minor bug, in speed.

### Bug: with a small stock, the search is 7 to 8 times slower than README.md's least speed

**Input.** Take examples/library.json, and keep only PZT-5H at 0.25 mm and glass-epoxy at 0.3 mm, as
a workshop would that has already bought its sheets. Set the steps as below, and run `design`.

**Right answer.** README.md says that the search tries "over 100,000 designs a second".

**What it did.** It tried 12,000 to 14,000 a second, and printed nothing until it was done.

| `length_step_mm` | `step_volts` | Designs | By README.md | Took |
|-|-|-|-|-|
| 0.1 | 1 | 162,300 | under 2 s | 14 s |
| 0.001 | 10 | 1,620,030 | under 17 s | 117 s |

The machine wasn't the cause: with the whole stock, it tried 9 million designs in 34 s. Of 40 other
jobs with one laminate, at 0.1 mm and 1 V, none reached 45,000 a second.

### For the owner to decide

README.md or NOTES.md names each of these gaps, so none is counted as a bug. "The design" is
README.md's `check` example.

1. **Sheets on hand aren't pooled between entries.** List PZT-5H, 0.3 mm, 72 x 72 mm at 1900 twice in
   the sample order, with 16 on hand in each, and no other ceramic. The design needs 31 sheets, and 32
   are on hand, but the order buys 15 for 28500.00, with no warning. Listed once with 32, it buys none.
   Should like sheets be added up, or a repeat be refused?
2. **Offcuts aren't used.** The sample order buys 18 ceramic sheets, where 17 would do, for 2650.50
   less. Four sheets of 51.5 mm pieces each leave room for two lanes the other way, and four of 54 mm
   for one. Those hold the 24 pieces that the last sheet is bought for. Is that worth the extra cuts?
3. **A pin may stand on the very tip of its strip.** The design passes with `--overhang-mm 0.2`. At
   its shortest, the strip then ends at the pin's centre, so half the pin hangs off. By a hand
   estimate, bending draws the tip back about 0.01 mm more. Should the overhang cover the pin's radius?
4. **Any clearance is accepted, though it has to cover the tip's tilt.** The design passes with
   `clearance_mm` 0.001 and `--overhang-mm 1.599`. By a hand estimate, a corner of the bent tip moves
   about 0.005 mm toward the next pin, and would touch it. Should there be a least clearance?

Two more were tried, and the owner has already settled both. The design passes with a `drag_mn` of 9,
which could hold a lowered dot up if it's friction. Given the room and a light finger, a 250 mm strip
that drops 23 mm passes.

### What was tried

- 200 generated designs against a separate beam model, in every corner and at random strips between
  them. Each worst figure, rise and drop agreed, and none flattered its design.
- 1,500 generated orders against a separate model that saws a piece at a time, with exact fits, ties,
  free sheets and 1,000 cells. Every line agreed. Each had `--width-mm` and `--overhang-mm`, and
  printed the same as a job file with those figures.
- 150 small searches against `check` on each of their designs, for the goal and the fewest misses.
- 2,000 jobs at the ends of the ranges, and about 370 timed searches.
- The options on and just past their limits, repeated, and spelled oddly.
- Files cut short, doubled, swapped, linked and piped, with repeated or unknown fields, a byte order
  mark, and Arabic or option-like names. Also a full output device.

## 2027-01-09, second review, at e012679

With realistic materials, no wrong verdict or figure was found, and no panic. There are two minor
bugs. One contrived job passes and shouldn't, and it's the first point for the owner. Each job below is
examples/library.json with the changes given, and "the design" is README.md's `check` example.

### Bug: with wide and unlike tolerances, a search of the whole stock is 7 times slower

**Input.** Give PZT-5A a `thickness_tolerance_mm` of 0 and a `modulus_tolerance_percent` of 40, and
PZT-5H 0.06 and 0. Give both a `max_microstrain` of 1800. Run `design` with steps of 0.2 mm and 1 V.

**Right answer.** That's 4,536,000 designs, so by README.md it takes under 46 s. With the sample's own
ceramics, the same search took 16 s.

**What it did.** It took 107 s, at 43,000 designs a second, and found a design that passes. Unlike the
first review's bug, this needs no small stock. Of 324 jobs with ceramic tolerances of up to 0.03 mm
and 20%, the slowest kept README.md's speed.

### Bug (cosmetic): a dot just above the surface is printed as `-0.000`

**Input.** Set `rest_height_mm` to 0, and check the design with `--volts 35`.

**Right answer.** `0.000`, since the lowest dot is 0.0007 mm above the surface, and is rounded down.

**What it did.** It printed `dot height -0.000`. The verdict was right. The table of strips can show
the same, and 136 of 8,000 generated reports had a `-0.000`.

### For the owner to decide

None of these breaks a rule as it's written, so none is counted as a bug.

1. **A design can pass though a strip within its tolerances can't lower its dot.** README.md's list of
   what's climbed for leaves out the lowered dot. Make these changes, and check the design with
   `--ceramic-mm 0.015 --shim-mm 0.035`:

   | Section | Changes |
   |-|-|
   | PZT-5H | 0.015 ± 0 mm, 2.25 GPa, at most 100000 microstrain and 30000 V/mm |
   | brass | 0.035 ± 0.026 mm, 200 GPa, at most 100000 microstrain |
   | `glue` | 0.41 ± 0.407 mm, 0.012 GPa |
   | `pin`, `finger` | a rest height of 0.271 ± 0 mm, no drag and no press |
   | `reading`, `cell` | at least 0.3 mm and 0.001 mN, and a `max_height_mm` of 1000 |

   It passes, with the worst lowered dot at -0.002 mm. With a shim of exactly 0.019 mm, which is
   within that tolerance, it fails: the dot stays 0.036 mm up. A separate model found no such miss in
   9 million laminates with ceramics of 15 GPa or more, only with soft films on thick, uneven glue.
   Should the lowered dot be climbed for too, or README.md say that it isn't?
2. **Thickness errors aren't added up through the clamp.** All four rows get one `rest_tolerance_mm`.
   That suits a clamp with a fixed seat for each strip. If it's a pile of strips and spacers, each
   strip in test/design.out moves those below it by up to 0.05 mm. That design holds dot 7 with 51.4 mN,
   but with its three strips' 0.15 mm added to the rest tolerance, it holds 31.9 mN and reaches
   0.442 mm, and both fail. Which clamp is meant? README.md only says to count a bowed strip there.
3. **Any length of clamp passes.** The design passes with a `clamp_mm` of 0.1, though the clamp's face
   can be off by 0.2 mm and so miss the strip. The bill falls from 59110.00 to 50569.50. Should a job
   need a least clamp?
4. **A failure's report can point at too little.** With a `rest_height_mm` of 0.67, no dot of
   test/design.out's design lowers, but the line ends `FAILS dots 1 and 4`, where other lines say
   `all dots`. With brass limited to 200 microstrain, the design fails on shim strain alone, at 204.6,
   but the "Most strained" strip is the ceramic's, and its shim has only 165. Should the report show
   every row that fails, and the strip that does?
5. **An Arabic name with a direction mark is refused.** `"نحاس\u200f"` gets "can't be blank or hold
   control characters". Such marks are invisible, and common in pasted Arabic. Should they be allowed,
   or the message name the character?

### What was tried

- 8,000 generated designs, with tolerances of up to 90%, against a separate beam model that searched
  from 40 random starts for each worst height, force, strain, rise and drop, in the first and last
  rows. It never beat the report by more than 0.01%.
- The "Weakest" and "Most strained" strips of those reports, solved again from their printed values.
  Each gave the report's figure, except where the holding force is 0, as NOTES.md allows.
- For 1,600 of them, the printed force, strains and field put back as limits. Each passed, and failed
  when it was 0.1 tighter.
- The nearest miss in eight jobs with the whole stock, against a screening of every design.
- About 1,300 timed searches with the whole stock, with each goal, wide tolerances and limits that
  can't be met. Also 41 thicknesses of each material, a single voltage, and an order of 1,500 sheets.
- Each single number in both files made null and out of range, for the line and field in the message.
  Also exponents, quoted and overlong numbers, negative zero, deep nesting, CRLF and odd names.
