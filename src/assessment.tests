import ./bender { solve }
import ./hard_workshops { hidden_peak }
import ./helpers { first_design, passing_design, sample_design, sample_job, sample_job_varying }
import ./job { Glue }
import ./material { Material }
import ./tolerance { Factor, Tolerances }

fn failures(assessment: Assessment) -> List<Text> {
  Measure.all.filter(measure => not assessment.meets(measure)).map(measure => "{measure.name}")
    + Dimension.all.filter(side => not assessment.fits(side)).map(side => "{side.name}")
}

// What a design that passes the sample job fails on, once the job has this change.
fn failures_after(change: fn(edit Job)) -> List<Text> {
  var job = sample_job()
  change(edit job)
  assessment = assess(job, passing_design(job))
  expect assessment.passes() == failures(assessment).is_empty()
  failures(assessment)
}

test "each limit can fail a design by itself" {
  expect failures_after(_ => {}).is_empty()
  expect failures_after(job => job.finger.press_mn = 80.0) == ["dot_height"]
  expect failures_after(job => job.reading.min_holding_force_mn = 80.0) == ["holding_force"]
  expect failures_after(job => job.ceramics[1].material().max_microstrain = 500.0)
    == ["ceramic_strain"]
  expect failures_after(job => job.shims[0].max_microstrain = 100.0) == ["shim_strain"]
  expect failures_after(job => job.ceramics[1].max_field_v_per_mm = 990.0) == ["field"]
  expect failures_after(job => job.supply.max_volts = 288) == ["volts"]
  expect failures_after(job => job.cell.max_depth_mm = 66.899) == ["depth"]
  expect failures_after(job => job.cell.width_mm = 6.099) == ["width"]
  expect failures_after(job => job.cell.max_height_mm = 10) == ["height"]
}

test "a stack that exactly fills its space fits" {
  expect failures_after(job => job.cell.max_depth_mm = 66.9).is_empty()
  expect failures_after(job => job.cell.width_mm = 6.1).is_empty()
}

test "a field that's exactly on its limit passes" {
  var job = sample_job()
  job.supply.tolerance_percent = 0.0
  job.ceramics[1].max_field_v_per_mm = 1000.0
  for thinnest in 50..=1000 {
    design = Design { ..passing_design(job), ceramic_mm: Mm.units(thinnest + 10), volts: thinnest }
    expect assess_cases(job, design, [0]).meets(:field)
    expect not assess_cases(job, Design { ..design, volts: thinnest + 1 }, [0]).meets(:field)
  }
}

type Permille = Int where 0 <= it <= 990
type Micrometres = Int where 50 <= it <= 1000

// Each limit is one division of whole numbers, so it's the float that a job's exact figure reads
// as.
test "a voltage and a field pass on their limits and fail past them, at any tolerance" (
  tolerance: Permille,
  thinnest: Micrometres,
) {
  var job = sample_job()
  job.supply.step_volts = 1
  job.supply.tolerance_percent = F64(tolerance) / 10.0
  for volts in 5..=500 by 5 {
    millivolts = volts * (1000 + tolerance)
    for short_by in [0, 1] {
      job.supply.max_volts = (millivolts - short_by) / 1000
      job.ceramics[1].max_field_v_per_mm = F64(millivolts - short_by) / F64(thinnest)
      design = Design { ..passing_design(job), ceramic_mm: Mm.units(thinnest + 10), volts }
      strongest = assess_cases(job, design, [1 << Int(Factor.volts)])
      expect strongest.meets(:field) == (short_by == 0)
      expect strongest.meets(:volts) == (millivolts <= job.supply.max_volts * 1000)
      expect strongest.worst(:volts).value == F64(millivolts) / 1000.0
    }
  }
}

test "a dot that can't be lowered fails, however well it's held up" {
  var job = sample_job()
  job.pin.rest_height_mm = 0.55
  job.ceramics[1].material().max_microstrain = 2000.0
  expect failures(assess(job, passing_design(job))) == ["lowered_height"]
}

test "one bad case fails a design that's good in others" {
  job = sample_job()
  design = Design { ..passing_design(job), ceramic_mm: 0.25 }
  expect assess_cases(job, design, [0, 1, 2]).passes()
  expect failures(assess(job, design)) == ["ceramic_strain"]
}

test "a strip that's far too limp for its pin fails, and its sag doesn't overflow" {
  var job = sample_job()
  job.pin.drag_mn = 1e6
  job.glue = Glue { thickness_mm: 0, thickness_tolerance_mm: 0, modulus_gpa: 3.0 }
  film = Material { ..job.shims[0], thickness_tolerance_mm: 0, modulus_gpa: 0.001 }
  job.shims[0] = film
  job.ceramics[1].material() = film

  design = Design { ..sample_design(job), ceramic_mm: 0.001, shim_mm: 0.001, length_mm: 1000 }
  assessment = assess(job, design)
  expect not assessment.meets(:dot_height)
  expect assessment.travels[0].drop <= 1001.401
}

test "each extreme names the row and the case that give it" {
  job = sample_job()
  design = passing_design(job)
  assessment = assess(job, design)
  for measure in Measure.all {
    worst = assessment.worst(measure)
    strip = Tolerances(job, design, worst.row).specimen_at(worst.point)
    expect measure.figure.value(solve(job, strip)) == worst.value
  }
}

test "a shim fails at its highest peak of strain, though a lower one is within its limit" {
  var job = hidden_peak.job()
  job.pin.rest_height_mm = 0.191
  job.pin.drag_mn = 0.31
  job.reading.min_holding_force_mn = 0.001
  job.ceramics[0].material().max_microstrain = 1e6
  job.ceramics[0].max_field_v_per_mm = 1e6
  job.cell.max_height_mm = 1000
  job.cell.width_mm = 10
  job.shims[0].max_microstrain = 4140.0
  expect failures(assess(job, hidden_peak.design(job))) == []
  job.shims[0].max_microstrain = 4139.0
  expect failures(assess(job, hidden_peak.design(job))) == ["shim_strain"]
}

// The sample, with no tolerance but that of a glass-epoxy shim, which is 0.3 ± 0.15 mm.
fn loose_shim_job() -> Job {
  var job = sample_job_varying([])
  job.ceramics = [job.ceramics[1]]
  job.shims = [Material { ..job.shims[1], thicknesses_mm: [0.3], thickness_tolerance_mm: 0.15 }]
  job
}

test "a shim that's overstrained only between its tolerance cases fails the design" {
  var job = loose_shim_job()
  job.reading.min_height_mm = 0.1
  job.reading.min_holding_force_mn = 10.0
  job.cell.max_depth_mm = 80
  job.cell.max_height_mm = 30
  expect assess(job, first_design(job, 61.789, 156)).passes()

  // The other factors have no range, so these two stand for all the cases.
  (thin_shim, thick_shim) = (0, 4)
  in_cases = assess_cases(job, first_design(job, 61.789, 156), [thin_shim, thick_shim])
    .worst(:shim_strain).value
  job.shims[0].max_microstrain = in_cases * 1.02
  design = first_design(job, 61.789, 156)
  expect assess_cases(job, design, [thin_shim, thick_shim]).passes()
  expect failures(assess(job, design)) == ["shim_strain"]
}

test "a travel is rounded up to a micrometre, unless it's a whole number of them" {
  expect round_up(0.0) == 0 and round_up(0.0001) == 0.001
  expect round_up(0.043.nextafter(1.0)) == 0.044  // Times 1000, this is exactly 43.
  expect round_up(2.007) == 2.007                 // Times 1000, this is more than 2007.
}
