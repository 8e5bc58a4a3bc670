import ./helpers { sample_job }

// Small enough to assess every design in full.
fn small_job() -> Job {
  var job = sample_job()
  job.ceramics = [job.ceramics[1]]
  job.ceramics[0].sheet.value.thicknesses_mm = [0.3, 0.25]
  job.ceramics[0].sheet.value.max_microstrain = 650.0
  job.shims[0].thicknesses_mm = [0.2]
  job.shims[1].thicknesses_mm = [0.3, 0.1]
  job.supply.step_volts = 90
  job.cut.length_step_mm = 11
  job
}

// Lists lengths past those that fit, so that it doesn't depend on where the search stops.
fn assess_everything(job: Job) -> List<Assessment> {
  var assessments = List<Assessment>()
  for ceramic_mm in job.ceramics[0].sheet.value.thicknesses_mm {
    for shim in job.shims {
      for shim_mm in shim.thicknesses_mm {
        for volts in [90, 180, 270] {
          for length in 11..=66 by 11 {
            design = Design {
              ceramic: job.ceramics[0],
              ceramic_mm,
              shim,
              shim_mm,
              length_mm: Mm(length),
              volts,
            }

            assessments.push(assess(job, design))
          }
        }
      }
    }
  }

  assessments
}

fn amount(assessment: Assessment, goal: Goal) -> Int {
  design = assessment.design
  match goal {
    // The average strip adds 6 mm of clamp, 3.75 mm of stagger and 1 mm of overhang.
    :ceramic => design.ceramic_mm.units * (design.length_mm.units + 10_750)
    :depth => design.length_mm.units
    :height => assessment.stack.height.units
    :volts => design.volts
  }
}

test "no passing design beats the one that the search finds" {
  set_time_limit(120s)
  var job = small_job()
  (force, height) = each((25.0, Mm(14)), (40.0, Mm(11)))
  job.reading.min_holding_force_mn = force
  job.cell.max_height_mm = height
  job.finger.press_mn = 20.0
  passing = assess_everything(job).filter(assessment => assessment.passes())
  expect passing.size >= 3

  for goal in Goal.all {
    found = assess(job, best_design(job, goal))
    expect found.passes()
    expect amount(found, goal) == passing.map(other => amount(other, goal)).min()
  }
}

fn only_lacks_force(assessment: Assessment) -> Bool {
  Measure.all.filter(measure => not assessment.meets(measure)) == [:holding_force]
    and Dimension.all.all(dimension => assessment.fits(dimension))
}

test "if nothing passes, the search finds the nearest miss" {
  set_time_limit(120s)
  var job = small_job()
  job.reading.min_holding_force_mn = 150.0
  everything = assess_everything(job)
  expect not everything.any(assessment => assessment.passes())

  found = assess(job, best_design(job, :ceramic))
  expect only_lacks_force(found)
  for other in everything.filter(only_lacks_force) {
    expect found.worst(:holding_force).value >= other.worst(:holding_force).value
  }
}

test "the lengths run from the first that clears the clamp to the last that fits" {
  var job = sample_job()
  job.cell.max_depth_mm = 17.4
  expect lengths(job) == [1.5, 2, 2.5]
  job.cell.max_depth_mm = 17.399
  expect lengths(job) == [1.5, 2]
  job.cell.max_depth_mm = 1
  expect lengths(job) == [1.5]
}

test "every ceramic is paired with every shim" {
  expect laminates(sample_job(), 40, 200).size == 8 * 7
}

test "a pin that stands out past its strip's tip counts toward the depth" {
  var job = sample_job()
  job.cut.overhang_mm = 0.2
  job.cell.max_depth_mm = 16.9
  expect lengths(job) == [1.5, 2, 2.5]
  job.cell.max_depth_mm = 16.899
  expect lengths(job) == [1.5, 2]
}
