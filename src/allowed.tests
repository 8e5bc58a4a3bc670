import ./helpers { sample_job }

test "the lengths run from the first that clears the clamp to the last that fits" {
  var job = sample_job()
  job.cell.max_depth_mm = 17.4
  expect lengths(job) == [1.5, 2, 2.5]
  job.cell.max_depth_mm = 17.399
  expect lengths(job) == [1.5, 2]
  job.cell.max_depth_mm = 1
  expect lengths(job) == [1.5]
}

test "every ceramic is paired with every shim" {
  expect laminates(sample_job(), 40, 200).size == 8 * 7
}

test "a pin that stands out past its strip's tip counts toward the depth" {
  var job = sample_job()
  job.cut.overhang_mm = 0.2
  job.cell.max_depth_mm = 16.9
  expect lengths(job) == [1.5, 2, 2.5]
  job.cell.max_depth_mm = 16.899
  expect lengths(job) == [1.5, 2]
}
