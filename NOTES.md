# Notes

## Open questions
- **How are the strips driven?** The spec doesn't say. The program takes the usual braille
  arrangement: two ceramic layers glued to a shim, with the voltage across one layer at a time,
  along its poling. The upper layer raises the dot and the lower one drops it.
- **What is a tolerance case?** The program puts each toleranced quantity at its low or high end, in
  every combination. It doesn't try the values in between.
- **Which passing design is best?** The display has to be affordable and the spec gives no prices,
  so by default it's the one that uses the least ceramic.

## Rules that must always hold
1. Each of the cell's eight dots gets exactly one strip.
2. No two strips occupy the same space, however they're bent, and no pin runs through another dot's
   strip.
3. A design passes only if its weakest tolerance case holds the dot up under a finger, and lets it
   down again.
4. A design passes only if its strongest tolerance case stays within the limits on strain, field and
   voltage.
5. A design passes only if its stack fits in the space behind the cell.
6. The search never recommends a design that fails, and never misses a better one that passes.
7. A dot never rises past its end stop, and the forces on its pin balance.
