// Plans how sheets are sawn into lanes, and lanes into pieces.
//
// A kerf is counted after every piece and every lane. The last one needs none, so each side of a
// trimmed sheet counts as one kerf longer than it is.
import ./design { Row, row_count }
import ./order { Order, SheetEntry }
import ./units { Mm }

pub type Extent = Mm where it > 0
pub type Count = Int where it > 0

// The pieces of one material that a display needs, with their tolerances.
pub data Pieces {
  lengths: [Extent; row_count],  // for each row of dots
  width: Extent,
  count: Count,  // of each length
} where lengths[0] < lengths[1] < lengths[2] < lengths[3]

// Which way the lanes run, compared with the sheet's length.
pub type Direction = along | across

// Consecutive lanes that hold the same pieces.
pub data Run {
  lanes: Count,
  pieces: [Size; row_count],  // how many of each length are in one lane
}

// How many pieces of one length these lanes yield.
spec fn yielded(runs: [Run], row: Row) -> Int { runs.sum(run => run.lanes * run.pieces[row]) }

// How far into a lane the pieces of one length start, in micrometres. The longest come first.
spec fn Run.start(self, row: Int, pieces: Pieces, kerf: Mm) -> Int {
  (if row < 3 { @pieces[3] * (pieces.lengths[3] + kerf).units } else { 0 })
    + (if row < 2 { @pieces[2] * (pieces.lengths[2] + kerf).units } else { 0 })
    + (if row < 1 { @pieces[1] * (pieces.lengths[1] + kerf).units } else { 0 })
    + (if row < 0 { @pieces[0] * (pieces.lengths[0] + kerf).units } else { 0 })
}

spec fn Run.fits(self, pieces: Pieces, kerf: Mm, room: Int) -> Bool {
  @start(-1, pieces, kerf) <= room
}

// How much of each lane the pieces take, in micrometres.
fn Run.taken(self, pieces: Pieces, kerf: Mm) -> Int {
  claim result == @start(-1, pieces, kerf)

  var total = 0
  for row in 0..row_count { total += @pieces[row] * (pieces.lengths[row] + kerf).units }
  total
}

// Puts each piece of one length in the first lane with room. Like lanes take like pieces, so this
// works on whole runs, and a large display takes no longer than a small one.
fn with_length(runs: [Run], row: Row, pieces: Pieces, kerf: Mm, room: Int) -> List<Run> {
  proved require kerf >= 0, (pieces.lengths[row] + kerf).units <= room
  proved require every run in runs { run.fits(pieces, kerf, room) }

  claim every run in result { run.fits(pieces, kerf, room) }
  claim every other: Row {
    yielded(result, other) == yielded(runs, other) + if other == row { pieces.count } else { 0 }
  }

  size = (pieces.lengths[row] + kerf).units
  var filled = List<Run>(), left: Int = pieces.count
  for at, run in runs {
    fitting = (room - run.taken(pieces, kerf)) / size
    var unfilled: Int = run.lanes
    while unfilled > 0 {
      invariant every other: Row {
        yielded(filled, other) + unfilled * run.pieces[other]
          == yielded(runs[..at + 1], other) + if other == row { pieces.count - left } else { 0 }
      }

      added = min(fitting, left)
      lanes = if added == 0 { unfilled } else { min(unfilled, left / added) }
      var counts = run.pieces
      counts[row] += added
      prove added * size <= room - run.start(-1, pieces, kerf)
      prove Run { lanes, pieces: counts }.start(-1, pieces, kerf)
        == run.start(-1, pieces, kerf) + added * size

      filled.push(Run { lanes, pieces: counts })
      unfilled -= lanes
      left -= lanes * added
    }
  }

  while left > 0 {
    invariant left >= 0 and every done in filled { done.fits(pieces, kerf, room) }
    invariant every other: Row {
      yielded(filled, other)
        == yielded(runs, other) + if other == row { pieces.count - left } else { 0 }
    }

    added = min(room / size, left)
    lanes = left / added
    var counts: [Size; row_count] = [0; row_count]
    counts[row] = added
    filled.push(Run { lanes, pieces: counts })
    left -= lanes * added
  }

  filled
}

// The lanes are numbered through all the runs, and fill the sheets in that order.
pub type Plan {
  pub readonly order: read Order,
  pub readonly entry: read SheetEntry,
  pub readonly pieces: Pieces,
  pub readonly direction: Direction,
  pub readonly runs: List<Run>,
  pub readonly lanes_per_sheet: Count,
  pub readonly sheets: Size,
}
  // It yields exactly the pieces that are needed.
  claim every row: Row { yielded(@runs, row) == @pieces.count }
  // Each lane's pieces fit its length, and a sheet's lanes fit side by side.
  claim every run in @runs {
    run.fits(@pieces, @order.kerf_mm, @room(@direction == :along))
  }
  claim @lanes_per_sheet * (@pieces.width + @order.kerf_mm).units <= @room(@direction == :across)
  // There's a sheet for every lane, and none is left whole.
  claim (@sheets - 1) * @lanes_per_sheet < @runs.sum(run => run.lanes) <= @sheets * @lanes_per_sheet

spec fn Plan.room(self, is_lengthwise: Bool) -> Int {
  side = if is_lengthwise { @entry.length_mm } else { @entry.width_mm }
  side.units - 2 * @order.edge_mm.units + @order.kerf_mm.units
}

// Whether the longest piece lies within the trimmed sheet, one way or the other.
pub spec fn can_yield(order: Order, entry: SheetEntry, pieces: Pieces) -> Bool {
  (length, width) = (entry.length_mm - order.edge_mm * 2, entry.width_mm - order.edge_mm * 2)
  (pieces.lengths[3] <= length and pieces.width <= width)
    or (pieces.lengths[3] <= width and pieces.width <= length)
}

fn plan_in(direction: Direction, order: Order, entry: SheetEntry, pieces: Pieces) -> Plan? {
  from order, entry

  (lane_side, other_side) = match direction {
    :along => (entry.length_mm, entry.width_mm)
    :across => (entry.width_mm, entry.length_mm)
  }

  (lane_length, breadth) = (lane_side - order.edge_mm * 2, other_side - order.edge_mm * 2)
  if lane_length < pieces.lengths[row_count - 1] or breadth < pieces.width { return none }

  kerf = order.kerf_mm
  var runs = List<Run>()
  for row in reverse 0..row_count {
    invariant every other: Row {
      yielded(runs, other) == if other >= row { pieces.count } else { 0 }
    }

    runs = with_length(runs, row, pieces, kerf, (lane_length + kerf).units)
  }

  lanes_per_sheet = (breadth + kerf).units / (pieces.width + kerf).units
  sheets = runs.sum(run => run.lanes).ceil_div(lanes_per_sheet)
  Plan { order, entry, pieces, direction, runs, lanes_per_sheet, sheets }
}

// Takes the direction that needs fewer sheets. Returns none if the longest piece fits neither way.
pub fn plan_cuts(order: Order, entry: SheetEntry, pieces: Pieces) -> Plan? {
  from order, entry

  claim (result is not none) == can_yield(order, entry, pieces)
  claim if result is some(plan) {
    plan.order == order and plan.entry == entry and plan.pieces == pieces
  }

  along = plan_in(:along, order, entry, pieces) else return plan_in(:across, order, entry, pieces)
  across = plan_in(:across, order, entry, pieces) else return along
  if across.sheets < along.sheets { across } else { along }
}

// One piece of a plan. Its lane is counted from 0, and `nth` counts the lane's pieces of its
// length.
spec data Slot { lane: Int, run: Run, row: Row, nth: Int }

// This allows any of the runs in any lane, which includes the way that they're really laid out.
spec fn Plan.has(self, slot: Slot) -> Bool {
  0 <= slot.lane < @runs.sum(run => run.lanes)
    and @runs.has(slot.run)
    and 0 <= slot.nth < slot.run.pieces[slot.row]
}

// A rectangle on a sheet, in micrometres from its corner before it's trimmed. x is along its
// length.
spec data Patch { sheet: Int, x: Int, y: Int, length: Int, width: Int }

spec fn Plan.patch(self, slot: Slot) -> Patch {
  (kerf, edge) = (@order.kerf_mm.units, @order.edge_mm.units)
  (length, width) = (@pieces.lengths[slot.row].units, @pieces.width.units)
  sheet = slot.lane / @lanes_per_sheet
  down_lane = edge + slot.run.start(slot.row, @pieces, @order.kerf_mm) + slot.nth * (length + kerf)
  sideways = edge + (slot.lane % @lanes_per_sheet) * (width + kerf)
  match @direction {
    :along => Patch { sheet, x: down_lane, y: sideways, length, width }
    :across => Patch { sheet, x: sideways, y: down_lane, length: width, width: length }
  }
}

// Among things that are a pitch apart, each one ends by the start of any later one.
proof fn ends_before(earlier: Int, later: Int, pitch: Int) {
  require earlier < later, pitch > 0
  claim earlier * pitch + pitch <= later * pitch
}

// The harm of a piece that runs into the edge, or off the last sheet.
pub proof fn every_piece_is_inside_its_trimmed_sheet(plan: Plan, slot: Slot) {
  require plan.has(slot)

  spec patch = plan.patch(slot)
  spec edge = plan.order.edge_mm.units
  claim 0 <= patch.sheet < plan.sheets
  claim edge <= patch.x and patch.x + patch.length <= plan.entry.length_mm.units - edge
  claim edge <= patch.y and patch.y + patch.width <= plan.entry.width_mm.units - edge

  kerf = plan.order.kerf_mm
  ends_before(
    slot.lane % plan.lanes_per_sheet,
    plan.lanes_per_sheet,
    (plan.pieces.width + kerf).units,
  )
  ends_before(slot.nth, slot.run.pieces[slot.row], (plan.pieces.lengths[slot.row] + kerf).units)
}

spec fn Patch.is_before(self, other: Patch, gap: Mm) -> Bool {
  @x + @length + gap.units <= other.x or @y + @width + gap.units <= other.y
}

proof fn earlier_piece_is_before(plan: Plan, one: Slot, other: Slot) {
  require plan.has(one), plan.has(other), plan.patch(one).sheet == plan.patch(other).sheet
  require (one.lane, -one.row, one.nth) < (other.lane, -other.row, other.nth)
  require if one.lane == other.lane { one.run == other.run }

  claim plan.patch(one).is_before(plan.patch(other), plan.order.kerf_mm)

  (kerf, lanes) = (plan.order.kerf_mm, plan.lanes_per_sheet)

  // Pieces in different lanes are apart sideways, and those in one lane are apart along it.
  if one.lane < other.lane {
    ends_before(one.lane % lanes, other.lane % lanes, (plan.pieces.width + kerf).units)
  } else {
    later = if one.row == other.row { other.nth } else { one.run.pieces[one.row] }
    ends_before(one.nth, later, (plan.pieces.lengths[one.row] + kerf).units)
  }
}

// The harm of a saw cut that eats into a piece.
pub proof fn pieces_are_a_kerf_apart(plan: Plan, one: Slot, other: Slot) {
  require plan.has(one), plan.has(other), one != other
  require if one.lane == other.lane { one.run == other.run }

  claim plan.patch(one).sheet != plan.patch(other).sheet
    or plan.patch(one).is_before(plan.patch(other), plan.order.kerf_mm)
    or plan.patch(other).is_before(plan.patch(one), plan.order.kerf_mm)

  // On one sheet, whichever piece is laid out first ends before the other starts.
  if plan.patch(one).sheet == plan.patch(other).sheet {
    if (one.lane, -one.row, one.nth) < (other.lane, -other.row, other.nth) {
      earlier_piece_is_before(plan, one, other)
    } else {
      earlier_piece_is_before(plan, other, one)
    }
  }
}
