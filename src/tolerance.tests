import ./helpers { sample_design, sample_job }

test "the first case has every factor low, and the last has every factor high" {
  job = sample_job()
  tolerances = Tolerances(job, sample_design(job), 2)

  expect tolerances.specimen(0).values
    == [0.24, 0.005, 0.095, 0.005, 0.24, 2.75, 44.8, 58.9, 99.75, 288.0, 271.6, 0.3, 0.72]
  expect tolerances.specimen(case_count - 1).values
    == [0.26, 0.015, 0.105, 0.015, 0.26, 2.85, 45.2, 65.1, 110.25, 352.0, 288.4, 0.4, 0.78]
}

test "the cases are every combination of the ends" {
  job = sample_job()
  tolerances = Tolerances(job, sample_design(job), 0)
  var seen = Set<List<u64>>()
  for case in 0..case_count {
    _ = seen.add(tolerances.specimen(case).values.map(value => value.bits()))
  }

  expect seen.size == 1 << Factor.all.size
}

test "a laminate's thickness and tolerance add up its five layers" {
  job = sample_job()
  design = sample_design(job)
  expect design.thickness(job) == 0.62 and design.thickness_tolerance(job) == 0.035
}

expect within_percent(200.0, 10.0).high == 220.0
