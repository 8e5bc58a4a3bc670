// Chooses the sheets to buy for a display, and adds up what they cost.
import ./cutting { Count, Pieces, Plan, can_yield, plan_cuts }
import ./design { Design }
import ./job { Job, Length }
import ./order { Entry, Money, Order }

pub table Material | label: Str | pieces_per_strip: Count {
  ceramic          | "Ceramic"  | 2
  shim             | "Shim"     | 1
}

// The name and thickness of what a design uses.
pub fn Material.stock(self, design: Design) -> (Str, Length) {
  from design

  match self {
    :ceramic => (design.ceramic.sheet.value.name, design.ceramic_mm)
    :shim => (design.shim.name, design.shim_mm)
  }
}

fn Material.entries(self, order: Order) -> [Entry] {
  from order

  match self {
    :ceramic => order.ceramics
    :shim => order.shims
  }
}

// Of each of the four lengths, with the spares.
pub fn strips_needed(order: Order) -> Count {
  claim (result - 1) * 100 < 2 * order.cells * (100 + order.spare_percent) <= result * 100

  (2 * order.cells * (100 + order.spare_percent)).ceil_div(100)
}

fn pieces_needed(job: Job, order: Order, design: Design, material: Material) -> Pieces {
  claim are_needed(result, job, order, design, if material is :ceramic { 2 } else { 1 })

  slack = job.cut.length_tolerance_mm
  Pieces {
    lengths: [
      design.cut_length(job, 0) + slack,
      design.cut_length(job, 1) + slack,
      design.cut_length(job, 2) + slack,
      design.cut_length(job, 3) + slack,
    ],
    width: job.cut.width_mm + job.cut.width_tolerance_mm,
    count: strips_needed(order) * material.pieces_per_strip,
  }
}

pub fn sheets_to_buy(plan: Plan) -> Int { max(plan.sheets - plan.entry.on_hand, 0) }

pub fn cost_of(plan: Plan) -> Money {
  claim result.units
    == if plan.sheets <= plan.entry.on_hand {
      0
    } else {
      plan.entry.price.units * (plan.sheets - plan.entry.on_hand)
    }

  plan.entry.price * sheets_to_buy(plan)
}

spec fn is_of(entry: Entry, name: Str, thickness: Length) -> Bool {
  entry.name == name and entry.thickness_mm == thickness
}

spec fn is_same_sheet(one: Entry, other: Entry) -> Bool {
  is_of(one, other.name, other.thickness_mm)
    and ((one.length_mm == other.length_mm and one.width_mm == other.width_mm)
      or (one.length_mm == other.width_mm and one.width_mm == other.length_mm))
}

// How many of a sheet the workshop has, in all the entries that list it.
spec fn owned(entries: [Entry], sheet: Entry) -> Int {
  entries.sum(entry => if is_same_sheet(entry, sheet) { entry.on_hand } else { 0 })
}

// Whether some listed sheet of this stock can yield the pieces.
spec fn is_sold(
  order: Order,
  entries: [Entry],
  name: Str,
  thickness: Length,
  pieces: Pieces,
) -> Bool {
  any entry in entries {
    is_of(entry, name, thickness) and can_yield(order, entry, pieces)
  }
}

// Whether a plan is for a listed sheet of this stock, and no other such sheet would cost less.
spec fn is_best_buy(plan: Plan, entries: [Entry], name: Str, thickness: Length) -> Bool {
  entries.has(plan.entry) and is_of(plan.entry, name, thickness) and every entry in entries {
    if is_of(entry, name, thickness) { is_no_dearer(plan, entry) }
  }
}

spec fn is_no_dearer(plan: Plan, entry: Entry) -> Bool {
  if plan_cuts(plan.order, entry, plan.pieces) returns found {
    if found is some(other) { cost_of(plan) <= cost_of(other) }
  }
}

// The first of the cheapest, or none if no listed sheet fits.
fn cheapest_of(
  order: Order,
  entries: [Entry],
  name: Str,
  thickness: Length,
  pieces: Pieces,
) -> Plan? {
  from order, entries

  claim (result is not none) == is_sold(order, entries, name, thickness, pieces)
  claim if result is some(plan) {
    plan.order == order and plan.pieces == pieces and is_best_buy(plan, entries, name, thickness)
  }

  // Only the sheets that the workshop lacks are bought.
  claim if result is some(plan) {
    sheets_to_buy(plan) == max(plan.sheets - owned(entries, plan.entry), 0)
  }

  var cheapest: Plan? = none
  for done, entry in entries {
    invariant (cheapest is not none) == is_sold(order, entries[..done], name, thickness, pieces)
    invariant if cheapest is some(best) {
      best.order == order
        and best.pieces == pieces
        and is_best_buy(best, entries[..done], name, thickness)
    }

    if entry.thickness_mm != thickness or entry.name != name { continue }
    plan = plan_cuts(order, entry, pieces) else continue
    if cheapest is some(best) and cost_of(best) <= cost_of(plan) { continue }
    cheapest = plan
  }

  cheapest
}

pub fn cheapest_plan(job: Job, order: Order, design: Design, material: Material) -> Plan? {
  from order

  (name, thickness) = material.stock(design)
  cheapest_of(
    order,
    material.entries(order),
    name,
    thickness,
    pieces_needed(job, order, design, material),
  )
}

// The sheets for a whole display.
pub data Quote { ceramic: Plan, shim: Plan }

// The pieces for a display, at so many to a strip, written out apart from the code above.
spec fn are_needed(pieces: Pieces, job: Job, order: Order, design: Design, per_strip: Int) -> Bool {
  cut = job.cut
  shortest = cut.clamp_mm + design.length_mm + cut.overhang_mm + cut.length_tolerance_mm
  pieces.count == per_strip * strips_needed(order)
    and pieces.width == cut.width_mm + cut.width_tolerance_mm
    and every row in 0..4 {
      pieces.lengths[row] == shortest + job.cell.dot_pitch_mm * row
    }
}

// Whether a quote is for the pieces of this design, from the cheapest sheets of its own stock.
pub spec fn Quote.is_for(self, job: Job, design: Design) -> Bool {
  order = @ceramic.order
  @shim.order == order
    and are_needed(@ceramic.pieces, job, order, design, 2)
    and are_needed(@shim.pieces, job, order, design, 1)
    and is_best_buy(@ceramic, order.ceramics, design.ceramic.sheet.value.name, design.ceramic_mm)
    and is_best_buy(@shim, order.shims, design.shim.name, design.shim_mm)
}

// Returns none if the design can't be cut.
pub fn quote_for(job: Job, order: Order, design: Design) -> Quote? {
  from order

  claim if result is some(quote) { quote.ceramic.order == order and quote.is_for(job, design) }
  claim (result is not none)
    == (is_sold(
      order,
      order.ceramics,
      design.ceramic.sheet.value.name,
      design.ceramic_mm,
      pieces_needed(job, order, design, :ceramic),
    )
      and is_sold(
        order,
        order.shims,
        design.shim.name,
        design.shim_mm,
        pieces_needed(job, order, design, :shim),
      ))

  Quote {
    ceramic: try cheapest_plan(job, order, design, :ceramic),
    shim: try cheapest_plan(job, order, design, :shim),
  }
}

pub fn Quote.total(self) -> Money { cost_of(@ceramic) + cost_of(@shim) }
