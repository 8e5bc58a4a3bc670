// Plans how sheets are sawn into lanes, and lanes into pieces.
//
// A kerf is counted after every piece and every lane. The last one needs none, so each side of a
// trimmed sheet counts as one kerf longer than it is.
import ./design { Row, row_count }
import ./job { Mm }
import ./order { Entry, Order }

pub type Extent = Mm where it > 0
pub type Count = Int where it > 0

// The pieces of one material that a display needs, with their tolerances.
pub data Pieces {
  lengths: [Extent; row_count],  // for each row of dots
  width: Extent,
  count: Count,  // of each length
} where lengths[0] < lengths[1] < lengths[2] < lengths[3]

// Which way the lanes run, compared with the sheet's length.
pub type Direction = along | across

// Consecutive lanes that hold the same pieces.
pub data Run {
  lanes: Count,
  pieces: [Size; row_count],  // how many of each length are in one lane
}

// How much of a lane these pieces take, in micrometres.
fn taken(counts: [Size; row_count], pieces: Pieces, kerf: Mm) -> Int {
  var total = 0
  for row, count in counts { total += count * (pieces.lengths[row] + kerf).units }
  total
}

// Puts each piece of one length in the first lane with room. Like lanes take like pieces, so this
// works on whole runs, and a large display takes no longer than a small one.
fn with_length(runs: [Run], row: Row, pieces: Pieces, kerf: Mm, room: Int) -> List<Run> {
  size = (pieces.lengths[row] + kerf).units
  var filled = List<Run>(), left: Int = pieces.count
  for run in runs {
    fitting = (room - taken(run.pieces, pieces, kerf)) / size
    var unfilled: Int = run.lanes
    while unfilled > 0 {
      added = min(fitting, left)
      lanes = if added == 0 { unfilled } else { min(unfilled, left / added) }
      var counts = run.pieces
      counts[row] += added
      filled.push(Run { lanes, pieces: counts })
      unfilled -= lanes
      left -= lanes * added
    }
  }

  while left > 0 {
    added = min(room / size, left)
    lanes = left / added
    var counts: [Size; row_count] = [0; row_count]
    counts[row] = added
    filled.push(Run { lanes, pieces: counts })
    left -= lanes * added
  }

  filled
}

// The lanes are numbered through all the runs, and fill the sheets in that order.
pub type Plan {
  pub readonly order: read Order,
  pub readonly entry: read Entry,
  pub readonly pieces: Pieces,
  pub readonly direction: Direction,
  pub readonly runs: List<Run>,
  pub readonly lanes_per_sheet: Count,
  pub readonly sheets: Size,
}

fn plan_in(direction: Direction, order: Order, entry: Entry, pieces: Pieces) -> Plan? {
  from order, entry

  (lane_side, other_side) = match direction {
    :along => (entry.length_mm, entry.width_mm)
    :across => (entry.width_mm, entry.length_mm)
  }

  (lane_length, breadth) = (lane_side - order.edge_mm * 2, other_side - order.edge_mm * 2)
  if lane_length < pieces.lengths[row_count - 1] or breadth < pieces.width { return none }

  kerf = order.kerf_mm
  var runs = List<Run>()
  for row in reverse 0..row_count {
    runs = with_length(runs, row, pieces, kerf, (lane_length + kerf).units)
  }

  lanes_per_sheet = (breadth + kerf).units / (pieces.width + kerf).units
  sheets = runs.sum(run => run.lanes).ceil_div(lanes_per_sheet)
  Plan { order, entry, pieces, direction, runs, lanes_per_sheet, sheets }
}

// Takes the direction that needs fewer sheets. Returns none if the longest piece fits neither way.
pub fn plan_cuts(order: Order, entry: Entry, pieces: Pieces) -> Plan? {
  from order, entry

  along = plan_in(:along, order, entry, pieces) else return plan_in(:across, order, entry, pieces)
  across = plan_in(:across, order, entry, pieces) else return along
  if across.sheets < along.sheets { across } else { along }
}
