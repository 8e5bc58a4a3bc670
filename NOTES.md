# Notes

## Open questions
- **How are the strips driven?** The spec doesn't say. The program takes the usual braille
  arrangement: two ceramic layers glued to a shim, with the voltage across one layer at a time,
  along its poling. The upper layer raises the dot and the lower one drops it.
- **What is a tolerance case?** The program puts each toleranced quantity at its low or high end, in
  every combination. A strip between those cases can be worse, so the program also searches there,
  and a design fails on any strip that it finds. With very wide tolerances it can miss the worst one.
  Should a job with such tolerances be refused instead?
- **Does a pin fall by its own weight?** The job gives its weight and friction as one figure, and the
  program assumes that a lowered pin follows its strip down. If friction can exceed the weight, a dot
  could stay up in a design that passes. Should the job give the two apart?
- **Should a strip that bends far fail?** The model only suits small deflections, but nothing limits
  them except the cell's height. Given the room, a 250 mm strip that drops 65 mm passes.
- **May rows use different laminates?** The program cuts all eight strips from one, which is cheaper
  to make. They stand in two piles of four on one clamp, each a dot pitch longer than the one above.
- **Which passing design is best?** The display has to be affordable and the spec gives no prices,
  so by default it's the one that uses the least ceramic.

## Rules that must always hold
1. Each of the cell's eight dots gets exactly one strip.
2. No two strips occupy the same space, however they're bent, and no pin runs through another dot's
   strip.
3. A design passes only if its weakest tolerance case holds the dot up under a finger, and lets it
   down again.
4. A design passes only if its strongest tolerance case stays within the limits on strain, field and
   voltage.
5. A design passes only if its stack fits in the space behind the cell.
6. The search never recommends a design that fails, and never misses a better one that passes.
7. A dot never rises past its end stop, and the forces on its pin balance.

## Other rules
- A strip's two ceramic layers vary apart, in thickness and in modulus, as do its two glue lines.
- A lowered dot has to be at or below the surface, with no finger pushing it.
- Strain is the worst with the dot raised or lowered, from untouched to pressed flat. It leaves out the
  ceramic's own piezoelectric strain, and one limit covers tension and compression.
- A value that's exactly on its limit passes. Worst figures are printed rounded toward the bad side.
- The voltage is judged to the nearest microvolt.
- A worst figure, and the strip that the report shows for it, may lie between the tolerance cases.
- The report's weakest strip is the one with the least holding force, or the lowest dot if that's 0.
- A strip that's narrower than its widest is set against the gap between the piles.
- A strip's room to rise counts on the end stop, so strips mustn't be driven without their pins.
- The stack's height includes a clearance above and below, and its width one before the next cell.
- Ties in the search go to less ceramic, then fewer volts, then a lower stack.
- The search keeps to lengths that fit the cell's depth, or to the shortest if none does. Among those
  designs, the nearest miss breaks the fewest limits, and of those, breaks them by the least in
  proportion. So `check` may find a longer design that breaks fewer.
- `check` only takes stocked thicknesses, but its length and voltage needn't be on the job's steps.
- A job is refused if, whatever the design, a pin would hit another strip or not stand on its own.
