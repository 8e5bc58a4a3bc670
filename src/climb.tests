import ./tolerance { Band, Case, Tolerances }

// Each factor's value is its position, from 0 to `step_count`.
fn positions(point: Point) -> [F64; factor_count] {
  Tolerances { bands: [Band { low: 0.0, high: F64(step_count) }; factor_count] }.specimen_at(
    point
  ).values
}

type Position = Int where 0 <= it <= step_count

test "a single peak is found from any case" (peak: [Position; factor_count], case: Case) {
  found = worst_point(Point { case }, point => {
    var badness = 0.0
    for index, position in positions(point) { badness -= (position - F64(peak[index])).powi(2) }
    badness
  })

  expect positions(found).map(position => position) == peak.map(position => F64(position))
}

test "of two peaks, the higher is found, whether it's by the start or by the middle" {
  (by_start, expected) = each((0.9, 300.0), (1.1, 10.0))
  found = worst_point(Point { case: 0 }, point => {
    position = positions(point)[2]
    max(by_start - (position - 10.0).abs() / 100.0, 1.0 - (position - 300.0).abs() / 100.0)
  })

  expect positions(found)[2] == expected
}

test "rounding doesn't draw a point away from its case" (case: Case) {
  expect worst_point(Point { case }, point => 1.0 + positions(point)[0] * 1e-15) == Point { case }
}
