# Notes

## Open questions
- Should the climb try harder on soft films? In one that src/peaks.tests keeps, it stops 0.0004 mm above
  the lowest dot, where the tests ask for 0.0001. A limit between the two would pass wrongly. Mending
  it would change answers, so it's been left.

## Rules that must always hold
1. Each of the cell's eight dots gets exactly one strip.
2. No two strips occupy the same space, however they're bent, and no pin runs through another dot's
   strip.
3. A design passes only if its stack fits behind the cell, and every strip that's tried, in or between
   the tolerance cases, holds its dot up under a finger, lets it down again, and stays within the
   limits on strain, field and voltage.
4. A dot never rises past its end stop, and the forces on its pin balance.
5. The search never recommends a design that fails, and never misses one that passes and has less of
   the goal, cost included. With an order, it chooses among those that can also be cut.
6. A line that fails names exactly the dots that break its limit.
7. An order is only made for a design that passes, and for the very strips that were judged, in width
   and in overhang too.
8. A cutting plan yields exactly the pieces needed, each inside its trimmed sheet and a kerf from every
   other.
9. Splitting a sheet's count on hand between like entries at one price never changes the total.

## Other rules
The strips:
- One ceramic layer is driven at a time, along its poling. The upper one raises the dot, and the lower
  one drops it.
- A strip's two ceramic layers vary apart, in thickness and in modulus, as do its two glue lines.
- A strip's room to rise counts on the end stop, so strips mustn't be driven without their pins.
- The stack's height includes a clearance above and below, and its width one before the next cell.

The verdict:
- A lowered dot has to be at or below the surface, with no finger pushing it.
- Strain is the worst with the dot raised or lowered, from untouched to pressed flat. It leaves out the
  ceramic's own piezoelectric strain, and one limit covers tension and compression.
- A value that's exactly on its limit passes. The voltage is judged to the nearest microvolt.
- Worst figures are printed rounded toward the bad side.
- The report's weakest strip is the one with the least holding force, or the lowest dot if that's 0.
- Strips that are only too wide or too long for the cell make a design that fails, and aren't refused.

The search:
- The nearest miss breaks the fewest limits, and of those, breaks them by the least in proportion.
  `check` may find a design that breaks fewer, but is too long for the cell.
- If designs still tie on ceramic, volts and height, and one of them is the best in the tolerance cases
  alone, it wins. Otherwise the shortest does, and then the first in the job's stock. The order in
  which lengths and voltages are tried never changes the answer.

Refusals:
- A job is refused if, whatever the design, a pin would hit another strip or not stand on its own. No
  job is refused for having wide tolerances.
- `check` only takes stocked thicknesses, but its length and voltage needn't be on the job's steps.
- `--width-mm` is checked before `--overhang-mm`, and a refusal names the option.
- A mistake in the order is refused even if the design would fail. An entry is a mistake if the job
  doesn't stock its name and thickness, as that kind of material.
- If `check`'s design passes but can't be cut, or designs pass but none can be cut, there's no report.
  `check` names each material that no listed sheet fits.

An order:
- Its lists may be empty, or repeat a sheet. A sheet's sides are at least 0.001 mm, and like entries
  may have more than 100,000 sheets on hand between them.
- A piece is allowed its cut length plus the length tolerance, and the strip's width plus the width
  tolerance. That one length tolerance is the saw's, and the stack's second is for seating the strip in
  its clamp.
- A kerf lies between lanes and between pieces, but not at the trimmed edge. An exact fit fits.
- A material's lanes run all along or all across, whichever needs fewer sheets, and along on a tie.
- The plan gives the sheet's size the way round that the chosen entry lists it.
- Sheets are bought whole, and a cell's cost is rounded up.
- If no design passes, `--least cost` shows the nearest miss of the default goal.
