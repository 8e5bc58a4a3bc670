// Chooses the sheets to buy for a display, and adds up what they cost.
import ./cutting { Count, Pieces, Plan, can_yield, plan_cuts }
import ./design { Design }
import ./job { Job }
import ./material { Kind }
import ./name { Name }
import ./order { Money, Order, SheetEntry }
import ./units { Length, Mm }

table pieces_per_strip(kind: Kind) -> Count {
  :ceramic => 2
  :shim    => 1
}

// Of each of the four lengths, with the spares.
pub fn strips_needed(order: Order) -> Count {
  claim (result - 1) * 100 < 2 * order.cells * (100 + order.spare_percent) <= result * 100

  (2 * order.cells * (100 + order.spare_percent)).ceil_div(100)
}

fn pieces_needed(job: Job, order: Order, design: Design, kind: Kind) -> Pieces {
  claim are_needed(result, job, order, design, if kind is :ceramic { 2 } else { 1 })

  slack = job.cut.length_tolerance_mm
  Pieces {
    lengths: [
      design.cut_length(job, 0) + slack,
      design.cut_length(job, 1) + slack,
      design.cut_length(job, 2) + slack,
      design.cut_length(job, 3) + slack,
    ],
    width: job.cut.width_mm + job.cut.width_tolerance_mm,
    count: strips_needed(order) * pieces_per_strip(kind),
  }
}

// A plan, and how many of its sheet the workshop already has.
pub data Purchase { plan: Plan, on_hand: Size }

pub fn Purchase.sheets_to_buy(self) -> Int { max(@plan.sheets - @on_hand, 0) }

pub fn Purchase.cost(self) -> Money {
  claim result.units == due(@plan, @on_hand)

  @plan.entry.price * @sheets_to_buy()
}

// The price of the sheets that aren't on hand, in hundredths.
spec fn due(plan: Plan, on_hand: Int) -> Int {
  if plan.sheets <= on_hand { 0 } else { plan.entry.price.units * (plan.sheets - on_hand) }
}

spec fn is_same_sheet(one: SheetEntry, other: SheetEntry) -> Bool {
  one.name == other.name
    and one.thickness_mm == other.thickness_mm
    and ((one.length_mm == other.length_mm and one.width_mm == other.width_mm)
      or (one.length_mm == other.width_mm and one.width_mm == other.length_mm))
}

// How many of an entry's sheet the workshop has, in all the entries that list it.
spec fn owned(entries: [SheetEntry], like: SheetEntry) -> Int {
  entries.sum(entry => if is_same_sheet(entry, like) { entry.on_hand } else { 0 })
}

// One of an order's lists, and the stock that's wanted from it. Only the entries with that name and
// thickness are on offer.
data Offers { entries: [SheetEntry], name: read Name, thickness: Length }

fn Offers.new(order: Order, design: Design, kind: Kind) -> Offers {
  from order, design

  (name, thickness) = design.stock(kind)
  Offers { entries: order.entries(kind), name, thickness }
}

fn Offers.wants(self, entry: SheetEntry) -> Bool {
  entry.thickness_mm == @thickness and entry.name == @name
}

// The same offers for claims, written out apart from the code above.
spec fn ceramic_offers(order: Order, design: Design) -> Offers {
  Offers {
    entries: order.ceramics,
    name: design.ceramic.material().name,
    thickness: design.ceramic_mm,
  }
}

spec fn shim_offers(order: Order, design: Design) -> Offers {
  Offers { entries: order.shims, name: design.shim.name, thickness: design.shim_mm }
}

spec fn Offers.matches(self, entry: SheetEntry) -> Bool {
  entry.name == @name and entry.thickness_mm == @thickness
}

// Whether some sheet on offer can yield the pieces.
spec fn Offers.can_supply(self, order: Order, pieces: Pieces) -> Bool {
  any entry in @entries { @matches(entry) and can_yield(order, entry, pieces) }
}

// Whether a purchase is of a sheet on offer, and counts all of that sheet on hand.
spec fn Offers.has(self, purchase: Purchase) -> Bool {
  @entries.has(purchase.plan.entry)
    and @matches(purchase.plan.entry)
    and purchase.on_hand == owned(@entries, purchase.plan.entry)
}

// Whether it's also one that no other such sheet would cost less than.
spec fn Offers.is_best_buy(self, purchase: Purchase) -> Bool {
  @has(purchase) and every entry in @entries {
    if @matches(entry) { is_no_dearer(purchase, entry, owned(@entries, entry)) }
  }
}

spec fn is_no_dearer(purchase: Purchase, entry: SheetEntry, on_hand: Int) -> Bool {
  if plan_cuts(purchase.plan.order, entry, purchase.plan.pieces) returns found {
    if found is some(other) { due(purchase.plan, purchase.on_hand) <= due(other, on_hand) }
  }
}

// A sheet's sides, which are the same whichever way round it's listed.
fn sides(entry: SheetEntry) -> (Mm, Mm) {
  (max(entry.length_mm, entry.width_mm), min(entry.length_mm, entry.width_mm))
}

// How many of the sheets on offer are on hand, in each size. A size with none is left out.
fn Offers.count_on_hand(self) -> Map<(Mm, Mm), Size> {
  claim every like: SheetEntry {
    if @matches(like) { (result.get(sides(like)) else 0) == owned(@entries, like) }
  }

  var counts = Map<(Mm, Mm), Size>()
  for done, entry in @entries {
    invariant every like: SheetEntry {
      if @matches(like) {
        (counts.get(sides(like)) else 0) == owned(@entries[..done], like)
      }
    }

    if entry.on_hand > 0 and @wants(entry) {
      counts.get_or_insert(sides(entry), 0) += entry.on_hand
    }
  }

  counts
}

// The first of the cheapest, or none if no sheet on offer fits.
fn Offers.cheapest(self, order: Order, pieces: Pieces) -> Purchase? {
  from self, order

  claim (result is not none) == @can_supply(order, pieces)
  claim if result is some(best) {
    best.plan.order == order and best.plan.pieces == pieces and @is_best_buy(best)
  }

  // Only the sheets that the workshop lacks are bought.
  claim if result is some(best) {
    best.sheets_to_buy() == max(best.plan.sheets - owned(@entries, best.plan.entry), 0)
  }

  counts = @count_on_hand()
  var cheapest: Purchase? = none
  for done, entry in @entries {
    invariant (cheapest is not none)
      == Offers { ..self, entries: @entries[..done] }.can_supply(order, pieces)
    invariant if cheapest is some(best) {
      best.plan.order == order
        and best.plan.pieces == pieces
        and @has(best)
        and every earlier in @entries[..done] {
          if @matches(earlier) { is_no_dearer(best, earlier, owned(@entries, earlier)) }
        }
    }

    if not @wants(entry) { continue }
    plan = plan_cuts(order, entry, pieces) else continue
    purchase = Purchase { plan, on_hand: counts.get(sides(entry)) else 0 }
    if cheapest is some(best) and best.cost() <= purchase.cost() { continue }
    cheapest = purchase
  }

  cheapest
}

pub fn cheapest_purchase(job: Job, order: Order, design: Design, kind: Kind) -> Purchase? {
  from order, design

  Offers(order, design, kind).cheapest(order, pieces_needed(job, order, design, kind))
}

// The sheets for a whole display.
pub data Quote { ceramic: Purchase, shim: Purchase }

// The pieces for a display, at so many to a strip, written out apart from the code above.
spec fn are_needed(pieces: Pieces, job: Job, order: Order, design: Design, per_strip: Int) -> Bool {
  cut = job.cut
  shortest = cut.clamp_mm + design.length_mm + cut.overhang_mm + cut.length_tolerance_mm
  pieces.count == per_strip * strips_needed(order)
    and pieces.width == cut.width_mm + cut.width_tolerance_mm
    and every row in 0..4 {
      pieces.lengths[row] == shortest + job.cell.dot_pitch_mm * row
    }
}

// Whether a quote is for the pieces of this design, from the cheapest sheets of its own stock.
pub spec fn Quote.is_for(self, job: Job, design: Design) -> Bool {
  order = @ceramic.plan.order
  @shim.plan.order == order
    and are_needed(@ceramic.plan.pieces, job, order, design, 2)
    and are_needed(@shim.plan.pieces, job, order, design, 1)
    and ceramic_offers(order, design).is_best_buy(@ceramic)
    and shim_offers(order, design).is_best_buy(@shim)
}

// Returns none if the design can't be cut.
pub fn quote_for(job: Job, order: Order, design: Design) -> Quote? {
  from order, design

  claim if result is some(quote) {
    quote.ceramic.plan.order == order and quote.is_for(job, design)
  }

  claim (result is not none)
    == (ceramic_offers(order, design).can_supply(order, pieces_needed(job, order, design, :ceramic))
      and shim_offers(order, design).can_supply(order, pieces_needed(job, order, design, :shim)))

  Quote {
    ceramic: try cheapest_purchase(job, order, design, :ceramic),
    shim: try cheapest_purchase(job, order, design, :shim),
  }
}

pub fn Quote.total(self) -> Money { @ceramic.cost() + @shim.cost() }
