// Chooses the sheets to buy for a display, and adds up what they cost.
import ./cutting { Count, Pieces, Plan, plan_cuts }
import ./design { Design }
import ./job { Job, Length }
import ./order { Entry, Money, Order }

pub table Material | label: Str | pieces_per_strip: Count {
  ceramic          | "Ceramic"  | 2
  shim             | "Shim"     | 1
}

// The name and thickness of what a design uses.
pub fn Material.stock(self, design: Design) -> (Str, Length) {
  from design

  match self {
    :ceramic => (design.ceramic.sheet.value.name, design.ceramic_mm)
    :shim => (design.shim.name, design.shim_mm)
  }
}

fn Material.entries(self, order: Order) -> [Entry] {
  from order

  match self {
    :ceramic => order.ceramics
    :shim => order.shims
  }
}

// Of each of the four lengths, with the spares.
pub fn strips_needed(order: Order) -> Count {
  (2 * order.cells * (100 + order.spare_percent)).ceil_div(100)
}

fn pieces_needed(job: Job, order: Order, design: Design, material: Material) -> Pieces {
  slack = job.cut.length_tolerance_mm
  Pieces {
    lengths: [
      design.cut_length(job, 0) + slack,
      design.cut_length(job, 1) + slack,
      design.cut_length(job, 2) + slack,
      design.cut_length(job, 3) + slack,
    ],
    width: job.cut.width_mm + job.cut.width_tolerance_mm,
    count: strips_needed(order) * material.pieces_per_strip,
  }
}

pub fn sheets_to_buy(plan: Plan) -> Int { max(plan.sheets - plan.entry.on_hand, 0) }

pub fn cost_of(plan: Plan) -> Money { plan.entry.price * sheets_to_buy(plan) }

// The first of the cheapest, or none if no listed sheet fits.
fn cheapest_of(
  order: Order,
  entries: [Entry],
  name: Str,
  thickness: Length,
  pieces: Pieces,
) -> Plan? {
  from order, entries

  var cheapest: Plan? = none
  for entry in entries {
    if entry.thickness_mm != thickness or entry.name != name { continue }
    plan = plan_cuts(order, entry, pieces) else continue
    if cheapest is some(best) and cost_of(best) <= cost_of(plan) { continue }
    cheapest = plan
  }

  cheapest
}

pub fn cheapest_plan(job: Job, order: Order, design: Design, material: Material) -> Plan? {
  from order

  (name, thickness) = material.stock(design)
  cheapest_of(
    order,
    material.entries(order),
    name,
    thickness,
    pieces_needed(job, order, design, material),
  )
}

// The sheets for a whole display.
pub data Quote { ceramic: Plan, shim: Plan }

// Returns none if the design can't be cut.
pub fn quote_for(job: Job, order: Order, design: Design) -> Quote? {
  from order

  Quote {
    ceramic: try cheapest_plan(job, order, design, :ceramic),
    shim: try cheapest_plan(job, order, design, :shim),
  }
}

pub fn Quote.total(self) -> Money { cost_of(@ceramic) + cost_of(@shim) }
