// Compares the plans with a model that saws one piece at a time.
import ./helpers { Notch }

fn order_of(kerf_mm: Mm, edge_mm: Mm, length_mm: Mm, width_mm: Mm) -> Order {
  entry = SheetEntry { name: "drawn", thickness_mm: 1, length_mm, width_mm, price: 1, on_hand: 0 }
  Order { cells: 1, spare_percent: 0, kerf_mm, edge_mm, ceramics: [entry], shims: [] }
}

// Each lane is a list of its pieces' rows.
data Sawn { direction: Direction, lanes: List<List<Int>>, lanes_per_sheet: Int, sheets: Int }

fn saw_by_hand(direction: Direction, order: Order, pieces: Pieces) -> Sawn? {
  (entry, kerf, edge) = (order.ceramics[0], order.kerf_mm, order.edge_mm)
  var far_end: Mm = entry.length_mm - edge, far_side: Mm = entry.width_mm - edge
  if direction is :across { swap(edit far_end, edit far_side) }

  var lanes_per_sheet = 0, side: Mm = edge
  while side + pieces.width <= far_side {
    lanes_per_sheet += 1
    side += pieces.width + kerf
  }

  if lanes_per_sheet == 0 { return none }

  var lanes = List<List<Int>>(), ends = List<Mm>()
  for row in [0, 1, 2, 3].sorted_by(row => -pieces.lengths[row].units) {
    length = pieces.lengths[row]
    if edge + length > far_end { return none }
    for _ in 0..pieces.count {
      if ends.find_where(end => end + kerf + length <= far_end) is some(lane) {
        lanes[lane].push(row)
        ends[lane] += kerf + length
      } else {
        lanes.push([row])
        ends.push(edge + length)
      }
    }
  }

  var sheets = 0
  while sheets * lanes_per_sheet < lanes.size { sheets += 1 }
  Sawn { direction, lanes, lanes_per_sheet, sheets }
}

fn Plan.sawn(self) -> Sawn {
  var lanes = List<List<Int>>()
  for run in @runs {
    lanes.grow_by(run.lanes, [3, 2, 1, 0].flat_map(row => List.filled(run.pieces[row], row)))
  }

  Sawn { direction: @direction, lanes, lanes_per_sheet: @lanes_per_sheet, sheets: @sheets }
}

fn expect_as_by_hand(order: Order, pieces: Pieces) {
  ways = [Direction.along, :across].filter_map(direction => saw_by_hand(direction, order, pieces))
  found = plan_cuts(order, order.ceramics[0], pieces)
  expect (found is none) == ways.is_empty()
  plan = found else return
  expect plan.sawn() == ways.sorted_by(way => way.sheets)[0]

  // Like lanes have to be in one run, to share a line of the report.
  for index in 1..plan.runs.size {
    expect plan.runs[index - 1].pieces != plan.runs[index].pieces
  }
}

fn staggered(shortest: Int, pitch: Int, width: Int, count: Int) -> Pieces {
  Pieces {
    lengths: [
      Mm.units(shortest),
      Mm.units(shortest + pitch),
      Mm.units(shortest + 2 * pitch),
      Mm.units(shortest + 3 * pitch),
    ],
    width: Mm.units(width),
    count,
  }
}

// Sizes of a few micrometres make exact fits, and misses by one, common.
data Draw {
  shortest: Notch,
  pitch: Notch,
  width: Notch,
  count: Notch,
  kerf: Notch,
  edge: Notch,
  sheet_length: u8,
  sheet_width: u8,
}

test "a plan is what sawing one piece at a time gives" (draw: Draw) {
  expect_as_by_hand(
    order_of(
      Mm.units(draw.kerf),
      Mm.units(draw.edge),
      Mm.units(256 - Int(draw.sheet_length)),
      Mm.units(1 + Int(draw.sheet_width)),
    ),
    staggered(1 + draw.shortest, 1 + draw.pitch, 1 + draw.width, 1 + 2 * draw.count),
  )
}

test "the model agrees on every small sheet" {
  order = order_of(Mm.units(each(0, 1)), 0.001, 0.001, 0.001)
  pieces = staggered(each(1, 4), each(1, 2), 3, each(1, 2, 7))
  for length in 1..=36 {
    for width in 1..=14 {
      sheet = order_of(order.kerf_mm, order.edge_mm, Mm.units(length), Mm.units(width))
      expect_as_by_hand(sheet, pieces)
    }
  }
}

test "the model agrees on the largest display" {
  expect_as_by_hand(order_of(0.2, 1, 3000, 1000), staggered(53_700, 2500, 2850, 8000))
}

test "an exact fit fits, with no kerf at the trimmed edge" {
  pieces = staggered(59_200, 2500, 2850, 14)
  (length, width, lanes) = each(
    (Mm(67.7), Mm(30.85), 10),
    (Mm(67.7), Mm(30.849), 9),
    (Mm(67.7), Mm(3.85), 1),
    (Mm(67.7), Mm(3.849), 0),
    (Mm(67.699), Mm(30.85), 0),
  )

  order = order_of(0.15, 0.5, length, width)
  expect (plan_cuts(order, order.ceramics[0], pieces)?.lanes_per_sheet else 0) == lanes
}

test "a sheet that's all edge yields nothing" {
  order = order_of(50, 50, 60, 60)
  expect plan_cuts(order, order.ceramics[0], staggered(1, 1, 1, 1)) is none
}
