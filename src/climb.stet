// Looks between the tolerance cases for a strip that's worse than any of them.
//
// A thicker layer stiffens a strip but curls it less. Where those effects cancel, a figure peaks
// inside the tolerances, and the wider they are, the further the cases fall short of that peak.
import ./tolerance { Point, factor_count, nominal, step_count }

// A smaller gain than this share is only rounding, in a factor that makes no difference.
const least_gain = 1e-9

fn exceeds(a: F64, b: F64) -> Bool { a > b + b.abs() * least_gain }

// Moves one factor at a time while that makes things worse, in shorter and shorter strides.
fn climb(start: Point, first_stride: Int, badness: fn(Point) -> F64) -> (Point, F64) {
  var point = start, worst = badness(start), stride = first_stride
  while stride > 0 {
    before = point
    for index in 0..factor_count {
      for steps in [stride, -stride] {
        next = point.moved(index, steps)
        if next == point { continue }
        found = badness(next)
        if exceeds(found, worst) { (point, worst) = (next, found) }
      }
    }

    if point == before { stride /= 2 }
  }

  (point, worst)
}

// The worse of the peaks that are reached from `start` and from the nominal strip. There may be a
// higher one that neither leads to.
pub fn worst_point(start: Point, badness: fn(Point) -> F64) -> Point {
  (near, near_badness) = climb(start, step_count, badness)

  // A long stride would leap over a peak near the middle, to a case that's already been tried.
  (far, far_badness) = climb(nominal, step_count / 8, badness)
  if exceeds(far_badness, near_badness) { far } else { near }
}
