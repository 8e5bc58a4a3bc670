// Looks between the tolerance cases for a strip that's worse than any of them.
//
// A thicker layer stiffens a strip but curls it less. Where those effects cancel, a figure peaks
// inside the tolerances, and the wider they are, the further the cases fall short of that peak.
import ./tolerance { Factor, Point, nominal, step_count }

// A smaller gain than this share is only rounding, in a factor that makes no difference.
const least_gain = 1e-9

data Peak { point: Point, badness: F64 }

fn Peak.is_below(self, badness: F64) -> Bool { badness > @badness + @badness.abs() * least_gain }

fn Peak.raise(edit self, other: Peak) {
  if @is_below(other.badness) { self = other }
}

// Moves one free factor at a time while that makes things worse, in shorter and shorter strides.
fn climb(start: Point, first_stride: Int, free: [Factor], badness: fn(Point) -> F64) -> Peak {
  var peak = Peak { point: start, badness: badness(start) }, stride = first_stride
  while stride > 0 {
    before = peak.point
    for factor in free {
      for steps in [stride, -stride] {
        point = peak.point.moved(Int(factor), steps)
        if point != peak.point { peak.raise(Peak { point, badness: badness(point) }) }
      }
    }

    if peak.point == before { stride /= 2 }
  }

  peak
}

// For a figure that's smooth enough to have one peak.
pub fn only_peak(free: [Factor], badness: fn(Point) -> F64) -> Point {
  climb(nominal, step_count / 2, free, badness).point
}

// A longer stride would leap back to the peak that's already known.
const short_stride = step_count / 8

// A climb can step over a narrow peak, so this takes each factor from end to end, and climbs from
// any point that's higher.
fn Peak.sweep(edit self, through: Point, free: [Factor], badness: fn(Point) -> F64) {
  for factor in free {
    for steps in 0..=step_count by step_count / 32 {
      point = through.moved(Int(factor), -step_count).moved(Int(factor), steps)
      if @is_below(badness(point)) { self = climb(point, short_stride, free, badness) }
    }
  }
}

// Another peak may lie at the far end of any one factor, or of several of the main layers at once.
const flips: List<List<Factor>> = Factor.all.map(factor => [factor]) + [
  [:upper_ceramic, :shim],
  [:upper_ceramic, :lower_ceramic],
  [:shim, :lower_ceramic],
  [:upper_ceramic, :shim, :lower_ceramic],
  [:upper_modulus, :shim_modulus],
  [:upper_modulus, :lower_modulus],
  [:shim_modulus, :lower_modulus],
]

// For a figure that can have several peaks. It also climbs from each hint and from the nominal
// strip, but there may still be a higher peak that it doesn't find.
pub fn highest_peak(
  start: Point,
  hints: [Point],
  free: [Factor],
  badness: fn(Point) -> F64,
) -> Point {
  var peak = climb(start, step_count, free, badness)
  for hint in hints + [nominal] {
    peak.raise(climb(hint, short_stride, free, badness))
    peak.sweep(hint, free, badness)
  }

  loop {
    known = peak.point
    for factors in flips {
      if not factors.all(factor => free.has(factor)) { continue }

      // The flipped factors are held until the others suit them, or they'd only slide back.
      others = free.filter(factor => not factors.has(factor))
      settled = climb(known.flipped(factors), short_stride, others, badness)
      peak.raise(climb(settled.point, short_stride, free, badness))
    }

    peak.sweep(peak.point, free, badness)
    if peak.point == known { return known }
  }
}
