import ./tolerance { Band, Case, Tolerances, factor_count }

// Each factor's value is its position, from 0 to `step_count`.
fn positions(point: Point) -> [F64; factor_count] {
  Tolerances { bands: [Band { low: 0.0, high: F64(step_count) }; factor_count] }.specimen_at(
    point
  ).values
}

type Position = Int where 0 <= it <= step_count

test "a single peak is found from any case" (peak: [Position; factor_count], case: Case) {
  found = highest_peak(Point { case }, [], Factor.all, point => {
    var badness = 0.0
    for index, position in positions(point) { badness -= (position - F64(peak[index])).powi(2) }
    badness
  })

  expect positions(found).map(position => position) == peak.map(position => F64(position))
}

test "of three peaks, the highest is found, whether it's by the start, the middle or the far end" {
  places = [10.0, 300.0, 490.0]
  highest = each(10.0, 300.0, 490.0)
  found = highest_peak(Point { case: 0 }, [], Factor.all, point => {
    var badness = 0.0
    for place in places {
      height = if place == highest { 1.05 } else { 1.0 }
      badness = max(badness, height - (positions(point)[2] - place).abs() / 100.0)
    }

    badness
  })

  expect positions(found)[2] == highest
}

test "rounding doesn't draw a point away from its case" (case: Case) {
  expect highest_peak(Point { case }, [], Factor.all, point => 1.0 + positions(point)[0] * 1e-15)
    == Point { case }
}
