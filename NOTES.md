# Notes

## Open questions
None.

## Rules that must always hold
1. Each of the cell's eight dots gets exactly one strip.
2. No two strips occupy the same space, however they're bent, and no pin runs through another dot's
   strip.
3. A design passes only if its weakest tolerance case holds the dot up under a finger, and every strip
   that's tried, in or between the tolerance cases, lets it down again.
4. A design passes only if its strongest tolerance case stays within the limits on strain, field and
   voltage.
5. A design passes only if its stack fits in the space behind the cell.
6. The search never recommends a design that fails, and never misses a better one that passes. With an
   order, it chooses among those that can also be cut.
7. A dot never rises past its end stop, and the forces on its pin balance.
8. A cutting plan yields exactly the pieces needed, each inside its trimmed sheet and a kerf from every
   other.
9. Nothing is ever ordered for a design that fails.
10. With `--least cost`, no design that passes and can be cut costs less than the one chosen.
11. The strips that are judged are the strips that are cut and priced, in width and in overhang.
12. Without `--width-mm` and `--overhang-mm`, the job is used exactly as its file gives it.
13. Splitting a sheet's count on hand between like entries at one price never changes the total.
14. A line that fails names exactly the dots that break its limit.

## Other rules
- One ceramic layer is driven at a time, along its poling. The upper one raises the dot, and the lower
  one drops it.
- All eight strips are cut from one laminate. They stand in two piles of four on one clamp, each a dot
  pitch longer than the one above.
- A design fails on any bad strip that's found, in the tolerance cases or by the climb between them. No
  job is refused for having wide tolerances.
- A pin's weight and friction are one figure, and there's no limit on how far a strip may bend.
- A strip's two ceramic layers vary apart, in thickness and in modulus, as do its two glue lines.
- A lowered dot has to be at or below the surface, with no finger pushing it.
- Strain is the worst with the dot raised or lowered, from untouched to pressed flat. It leaves out the
  ceramic's own piezoelectric strain, and one limit covers tension and compression.
- A value that's exactly on its limit passes. Worst figures are printed rounded toward the bad side.
- The voltage is judged to the nearest microvolt.
- A worst figure, and the strip that the report shows for it, may lie between the tolerance cases.
- The report's weakest strip is the one with the least holding force, or the lowest dot if that's 0.
- A strip that's narrower than its widest is set against the gap between the piles.
- A strip's room to rise counts on the end stop, so strips mustn't be driven without their pins.
- The stack's height includes a clearance above and below, and its width one before the next cell.
- Ties in the search go to less ceramic, then fewer volts, then a lower stack. The order in which
  lengths and voltages are tried never changes the answer.
- The search keeps to lengths that fit the cell's depth, or to the shortest if none does. Among those
  designs, the nearest miss breaks the fewest limits, and of those, breaks them by the least in
  proportion. So `check` may find a longer design that breaks fewer.
- `check` only takes stocked thicknesses, but its length and voltage needn't be on the job's steps.
- A job is refused if, whatever the design, a pin would hit another strip or not stand on its own.

With `--width-mm` or `--overhang-mm`:
- The figure takes the place of the job's for all eight strips, with the job's tolerances.
- A figure that would be refused in the job file is refused here too, though it's within the option's
  range: a pin could miss its own strip, or hit the one above (rules 1 and 2). There's no report, the
  exit code is 2, and the message names the option and its limit. The width is checked first.
- Strips that are only too wide or too long for the cell make a design that fails, with exit code 1.
- The job file has to be valid by itself, even in a figure that an option replaces.

With an order:
- Each of the four cut lengths needs two strips a cell, plus the spare percentage, rounded up for each
  length. A strip takes two ceramic pieces and one shim piece.
- A piece is allowed its cut length plus the length tolerance, and the strip's width plus the width
  tolerance. The plan prints the cut length. That one length tolerance is the saw's, and the stack's
  second is for seating the strip in its clamp.
- A sheet loses its edge on all four sides, and is sawn into lanes one piece wide, all along or all
  across. A kerf lies between lanes and between pieces, but not at the trimmed edge. An exact fit fits.
- Pieces go longest first, each into the first lane with room, and lanes fill sheets in order. The
  direction is the one that needs fewer sheets, and along on a tie.
- All of a material comes from one entry: the cheapest that can yield every piece, and the first listed
  on a tie. Sheets on hand, in it and in like entries, are free, and the rest are bought whole. A
  cell's cost is rounded up.
- Like entries may have more than 100,000 sheets on hand between them. The plan gives the sheet's size
  the way round that the chosen entry lists it.
- A mistake in the order is refused with exit code 2, even if the design would fail. An entry is a
  mistake if the job doesn't stock its name and thickness, as that kind of material.
- An order's lists may be empty, or repeat a sheet. A sheet's sides are at least 0.001 mm.
- If the design fails, or none passes, the output is the same as without the order, where `--least cost`
  counts as the default goal.
- If `check`'s design passes but can't be cut, or designs pass but none can be cut, there's no report
  and the exit code is 2. `check` names each material that no listed sheet fits.
