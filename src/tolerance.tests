import ./helpers { Workshop, is_close, sample_design, sample_job }

test "the first case has every factor low, and the last has every factor high" {
  job = sample_job()
  tolerances = Tolerances(job, sample_design(job), 2)

  expect tolerances.specimen(0).values
    == [0.24, 0.005, 0.095, 0.005, 0.24, 2.75, 44.8, 58.9, 99.75, 58.9, 288.0, 271.6, 0.3, 0.72]
  expect tolerances.specimen(case_count - 1).values
    == [0.26, 0.015, 0.105, 0.015, 0.26, 2.85, 45.2, 65.1, 110.25, 65.1, 352.0, 288.4, 0.4, 0.78]
}

// Some of the sample's tolerances are equal, which would hide a factor that took another's.
test "each factor has its own value and its own tolerance" {
  var job = sample_job()
  job.glue.thickness_tolerance_mm = 0.003
  job.shims[0].modulus_tolerance_percent = 20.0
  job.pin.rest_tolerance_mm = 0.07
  tolerances = Tolerances(job, sample_design(job), 3)

  middles = [0.25, 0.01, 0.1, 0.01, 0.25, 2.8, 47.5, 62.0, 105.0, 62.0, 320.0, 280.0, 0.35, 0.75]
  margins = [0.01, 0.003, 0.005, 0.003, 0.01, 0.05, 0.2, 3.1, 21.0, 3.1, 32.0, 8.4, 0.07, 0.03]
  for index, factor in Factor.all {
    expect is_close(tolerances.specimen_at(nominal).value(factor), middles[index])
    for other, value in tolerances.specimen(1 << index).values {
      expect is_close(
        value - middles[other],
        if other == index { margins[other] } else { -margins[other] },
      )
    }
  }
}

test "the cases are every combination of the ends" {
  job = sample_job()
  tolerances = Tolerances(job, sample_design(job), 0)
  var seen = Set<List<u64>>()
  for case in 0..case_count {
    _ = seen.add(tolerances.specimen(case).values.map(value => value.bits()))
  }

  expect seen.size == 1 << Factor.all.size
}

type Index = Int where 0 <= it < factor_count
type Steps = Int where -600 <= it <= 600

test "a point moves one factor at a time, and stays within the tolerances" (
  workshop: Workshop,
  case: Case,
  moves: List<(Index, Steps)>,
) {
  job = workshop.job()
  tolerances = Tolerances(job, workshop.design(job), 0)
  var point = Point { case }, expected = tolerances.specimen(case)
  expect tolerances.specimen_at(point) == expected
  for (index, steps) in moves {
    Band { low, high } = tolerances.bands[index]
    point = point.moved(index, steps)
    moved_to = expected.values[index] + (high - low) * F64(steps) / F64(step_count)
    expected.values[index] = moved_to.clamp(low, high)

    strip = tolerances.specimen_at(point)
    expect Factor.all.all(factor => is_close(strip.value(factor), expected.value(factor)))
    expect low <= strip.values[index] <= high
  }
}

test "a laminate's thickness and tolerance add up its five layers" {
  job = sample_job()
  design = sample_design(job)
  expect design.thickness(job) == 0.62 and design.thickness_tolerance(job) == 0.035
}

expect within_percent(200.0, 10.0).high == 220.0
