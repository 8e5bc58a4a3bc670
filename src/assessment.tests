import ./helpers { Notch, between, is_close, passing_design, sample_design, sample_job }
import ./job { Glue, Sheet }

fn failures(assessment: Assessment) -> List<Text> {
  Measure.all.filter(measure => not assessment.meets(measure)).map(measure => "{measure.name}")
    + Dimension.all.filter(side => not assessment.fits(side)).map(side => "{side.name}")
}

// What a design that passes the sample job fails on, once the job has this change.
fn failures_after(change: fn(edit Job)) -> List<Text> {
  var job = sample_job()
  change(edit job)
  assessment = assess(job, passing_design(job))
  expect assessment.passes() == failures(assessment).is_empty()
  failures(assessment)
}

test "each limit can fail a design by itself" {
  expect failures_after(_ => {}).is_empty()
  expect failures_after(job => job.finger.press_mn = 80.0) == ["dot_height"]
  expect failures_after(job => job.reading.min_holding_force_mn = 80.0) == ["holding_force"]
  expect failures_after(job => job.ceramics[1].sheet.value.max_microstrain = 500.0)
    == ["ceramic_strain"]
  expect failures_after(job => job.shims[0].max_microstrain = 100.0) == ["shim_strain"]
  expect failures_after(job => job.ceramics[1].max_field_v_per_mm = 990.0) == ["field"]
  expect failures_after(job => job.supply.max_volts = 288) == ["volts"]
  expect failures_after(job => job.cell.max_depth_mm = 66.899) == ["depth"]
  expect failures_after(job => job.cell.width_mm = 6.099) == ["width"]
  expect failures_after(job => job.cell.max_height_mm = 10) == ["height"]
}

test "a stack that exactly fills its space fits" {
  expect failures_after(job => job.cell.max_depth_mm = 66.9).is_empty()
  expect failures_after(job => job.cell.width_mm = 6.1).is_empty()
}

test "a dot that can't be lowered fails, however well it's held up" {
  var job = sample_job()
  job.pin.rest_height_mm = 0.55
  job.ceramics[1].sheet.value.max_microstrain = 2000.0
  expect failures(assess(job, passing_design(job))) == ["lowered_height"]
}

test "one bad case fails a design that's good in others" {
  job = sample_job()
  design = Design { ..passing_design(job), ceramic_mm: 0.25 }
  expect assess_cases(job, design, [0, 1, 2]).passes()
  expect failures(assess(job, design)) == ["ceramic_strain"]
}

test "a strip that's far too limp for its pin fails, and its sag doesn't overflow" {
  var job = sample_job()
  job.pin.drag_mn = 1e6
  job.glue = Glue { thickness_mm: 0, thickness_tolerance_mm: 0, modulus_gpa: 3.0 }
  film = Sheet { ..job.shims[0], thickness_tolerance_mm: 0, modulus_gpa: 0.001 }
  job.shims[0] = film
  job.ceramics[1].sheet.value = film

  design = Design { ..sample_design(job), ceramic_mm: 0.001, shim_mm: 0.001, length_mm: 1000 }
  assessment = assess(job, design)
  expect not assessment.meets(:dot_height)
  expect assessment.travels[0].drop <= 1001.401
}

test "each extreme names the row and the case that give it" {
  job = sample_job()
  design = passing_design(job)
  assessment = assess(job, design)
  for measure in Measure.all {
    worst = assessment.worst(measure)
    strip = Tolerances(job, design, worst.row).specimen(worst.case)
    expect measure.value(solve(job, strip)) == worst.value
  }
}

// The cases are the corners of the tolerances, so this moves each factor in from the worst corner.
// A thicker layer stiffens the strip but curls it less. Where those effects cancel, a strain or the
// dot's height turns gently between two corners, and is slightly worse there than at either.
fn check_between_cases(ceramic: Notch, shim: Notch, length: Notch, volts: Notch, is_brass: Bool) {
  job = sample_job()
  design = Design {
    ceramic: job.ceramics[1],
    ceramic_mm: Mm.units(150 + 10 * ceramic),
    shim: job.shims[if is_brass { 0 } else { 1 }],
    shim_mm: Mm.units(50 + 15 * shim),
    length_mm: Mm(60 - 2 * length),
    volts: 300 - 10 * volts,
  }

  survey = assess(job, design).rows[0]
  tolerances = Tolerances(job, design, 0)
  for measure in Measure.all {
    worst = survey.worst(measure)
    bound = match measure {
      :dot_height => worst.value - 0.001
      :ceramic_strain | :shim_strain => worst.value * 1.001
      :holding_force | :lowered_height | :field | :volts => worst.value
    }

    for factor, band in tolerances.bands {
      for notch in 1..20 {
        var strip = tolerances.specimen(worst.case)
        strip.values[factor] = between(band.low, band.high, notch)
        value = measure.value(solve(job, strip))
        if is_close(value, bound) { continue }
        if measure.is_minimum { expect value >= bound } else { expect value <= bound }
      }
    }
  }
}

test "the worst cases stand for the values between them" (
  ceramic: Notch,
  shim: Notch,
  length: Notch,
  volts: Notch,
  is_brass: Bool,
) {
  check_between_cases(ceramic, shim, length, volts, is_brass)
}

test "a strain that peaks, and a dot height that dips, between two corners" {
  check_between_cases(1, 19, 0, 2, false)
  check_between_cases(4, 1, 0, 4, false)
}

test "a travel is rounded up to a micrometre, unless it's a whole number of them" {
  expect round_up(0.0) == 0 and round_up(0.0001) == 0.001
  expect round_up(0.043.nextafter(1.0)) == 0.044  // Times 1000, this is exactly 43.
  expect round_up(2.007) == 2.007                 // Times 1000, this is more than 2007.
}
