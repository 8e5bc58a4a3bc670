import ./helpers { Notch, passing_design, sample_job, sample_order }
import ./order { Cells, SparePercent }
import ./units { Mm }

test "the spares are the fewest that make up their percentage" (cells: Cells, spare: SparePercent) {
  strips = strips_needed(Order { ..sample_order(), cells, spare_percent: spare })
  spares = strips - 2 * cells
  expect (spares - 1) * 100 < 2 * cells * spare <= spares * 100
}

test "a piece is allowed its tolerances, and a strip takes two of ceramic and one of shim" {
  job = sample_job()
  (kind, count) = each((Kind.ceramic, 176), (Kind.shim, 88))
  expect pieces_needed(job, sample_order(), passing_design(job), kind)
    == Pieces { lengths: [59.2, 61.7, 64.2, 66.7], width: 2.85, count }
}

// The passing design takes 31 of these.
fn square(price: Money, on_hand: Int) -> SheetEntry {
  SheetEntry { name: "PZT-5H", thickness_mm: 0.3, length_mm: 72, width_mm: 72, price, on_hand }
}

// Which of these entries the passing design's ceramic comes from, and what that costs.
fn bought_from(ceramics: [SheetEntry]) -> (Int, Money)? {
  (job, order) = (sample_job(), Order { ..sample_order(), ceramics })
  purchase = try cheapest_purchase(job, order, passing_design(job), :ceramic)
  (try ceramics.find(purchase.plan.entry), purchase.cost())
}

test "sheets on hand are free, and those left over earn nothing" {
  (on_hand, cost) = each((0, Money(3.1)), (30, Money(0.1)), (31, Money(0)), (100_000, Money(0)))
  expect bought_from([square(0.1, on_hand)]) == (0, cost)
}

// It takes as many of these, but each width is another sheet.
fn wider(extra: Mm, price: Money, on_hand: Int) -> SheetEntry {
  SheetEntry { ..square(price, on_hand), width_mm: Mm(72) + extra }
}

test "like entries share their sheets on hand, and each keeps its own price" {
  turned = SheetEntry { ..wider(0.001, 2, 10), length_mm: 72.001, width_mm: 72 }
  expect bought_from([wider(0.001, 3, 20), turned]) == (1, Money(2))
  expect bought_from([wider(0.002, 3, 20), turned]) == (0, Money(33))
  expect bought_from([square(3, 100_000), square(2, 100_000)]) == (0, Money(0))
}

test "the entry that costs least in all is taken, though its sheets are dearer" {
  expect bought_from([square(10, 0), wider(0.001, 300, 30), wider(0.002, 10.01, 1)])
    == (1, Money(300))

  large = SheetEntry { ..square(300, 0), length_mm: 600, width_mm: 600 }
  expect bought_from([square(10, 0), large]) == (1, Money(300))
}

test "the first listed wins a tie" {
  expect bought_from([square(2, 0), wider(0.001, 31, 30), square(1, 0)]) == (1, Money(31))
  expect bought_from([square(9, 31), square(0, 0)]) == (0, Money(0))
}

test "a free sheet is no use if it's too short, or of another material or thickness" {
  useless = each(
    SheetEntry { ..square(0, 0), length_mm: 68.699, width_mm: 68.699 },
    SheetEntry { ..square(0, 0), name: "PZT-5A" },
    SheetEntry { ..square(0, 0), thickness_mm: 0.25 },
  )

  expect bought_from([useless]) is none
  expect bought_from([useless, square(1, 0), useless]) == (1, Money(31))
}

test "a quote needs both materials, and adds them up" {
  (job, order) = (sample_job(), sample_order())
  design = passing_design(job)
  expect quote_for(job, order, design)?.total() == Money(59_110)
  expect quote_for(job, Order { ..order, ceramics: [] }, design) is none
  expect quote_for(job, Order { ..order, shims: [] }, design) is none
}

test "the dearest order is exact" {
  narrow = SheetEntry { ..square(999_999.99, 0), width_mm: Mm(4.85) }
  job = sample_job()
  order = Order { ..sample_order(), cells: 1000, spare_percent: 100, ceramics: [narrow] }
  expect quote_for(job, order, passing_design(job))?.total() == Money(32_000_016_270)
}

type Few = Int where 0 <= it <= 2

// There are few enough kinds that several listings are often of one sheet.
data Listing { size: Few, is_turned: Bool, other_stock: Few?, price: Few, on_hand: Notch }

fn Listing.entry(self) -> SheetEntry {
  (long, short) = [(Mm(72), Mm(72)), (Mm(124), Mm(62)), (Mm(124), Mm(72))][@size]
  SheetEntry {
    name: if @other_stock == 1 { "PZT-5A" } else { "PZT-5H" },
    thickness_mm: if @other_stock == 2 { 0.25 } else { 0.3 },
    length_mm: if @is_turned { short } else { long },
    width_mm: if @is_turned { long } else { short },
    price: Money(3 - @price),
    on_hand: @on_hand,
  }
}

test "a sheet costs what it would if all of its like were listed in its entry" (
  listings: List<Listing>,
) {
  var offers = List<(Money, Int)>()
  for at, listing in listings {
    alike = listings.filter(other => {
      other.size == listing.size and (other.other_stock else 0) == (listing.other_stock else 0)
    })

    alone = SheetEntry { ..listing.entry(), on_hand: alike.sum(other => Int(other.on_hand)) }
    if bought_from([alone]) is some((_, cost)) { offers.push((cost, at)) }
  }

  expect bought_from(listings.map(listing => listing.entry()))
    == offers.min().map(((cost, at)) => (at, cost))
}

test "splitting a count on hand between like entries never changes the cost" (
  listings: List<Listing>,
  whole: Listing,
  moved: Notch,
  is_turned: Bool,
) {
  others = listings.map(listing => listing.entry())
  part = Listing { ..whole, is_turned, on_hand: min(moved, whole.on_hand) }
  rest = Listing { ..whole, on_hand: whole.on_hand - part.on_hand }
  expect bought_from([part.entry()] + others + [rest.entry()])?.1
    == bought_from(others + [whole.entry()])?.1
}
