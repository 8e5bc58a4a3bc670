import ./design { row_count }
import ./hard_workshops { hard_workshops, twin_rise }
import ./helpers { Notch, Workshop, between, is_close, sample_job }
import ./job { Glue, Mm, Sheet }
import ./limits { Measure }
import ./tolerance { Factor, Specimen, factor_count }

// A climb ends within a step of its peak, so it may fall short by this much.
fn step_error(worst: F64) -> F64 { 0.0001 * max(worst.abs(), 1.0) }

// Expects a survey to be as bad as this strip. The holding force only has a peak between the cases
// if the tolerances are wide.
fn expect_covered(survey: RowSurvey, job: Job, strip: Specimen, is_wide: Bool) {
  solved = solve(job, strip)
  for measure in Measure.all {
    worst = survey.worst(measure.figure).value
    bound = match measure {
      :dot_height => worst - step_error(worst)
      :holding_force if is_wide => worst - step_error(worst)
      :ceramic_strain | :shim_strain => worst + step_error(worst)
      :holding_force | :lowered_height | :field | :volts => worst
    }

    value = measure.figure.value(solved)
    if is_close(value, bound) { continue }
    if measure.is_minimum() { expect value >= bound } else { expect value <= bound }
  }

  expect solved.rise <= survey.worst(:rise).value + step_error(survey.worst(:rise).value)
  expect solved.drop <= survey.worst(:drop).value + step_error(survey.worst(:drop).value)
}

// Takes each extreme's strip, and sweeps each factor across its range.
fn nearby_strips(survey: RowSurvey, tolerances: Tolerances) -> List<Specimen> {
  var strips = List<Specimen>()
  for extreme in survey.extremes {
    for factor, band in tolerances.bands {
      for notch in 0..=20 {
        var strip = tolerances.specimen_at(extreme.point)
        strip.values[factor] = between(band.low, band.high, notch)
        strips.push(strip)
      }
    }
  }

  strips
}

fn expect_no_worse_nearby(survey: RowSurvey, job: Job, tolerances: Tolerances, is_wide: Bool) {
  for strip in nearby_strips(survey, tolerances) { expect_covered(survey, job, strip, is_wide) }
}

// Takes each extreme's strip, and tries its main layers on a grid, to see past the nearest peak.
fn layer_grids(survey: RowSurvey, tolerances: Tolerances) -> List<Specimen> {
  var strips = List<Specimen>()
  for extreme in survey.extremes { strips.push_unique(tolerances.specimen_at(extreme.point)) }

  for factor in [
    Factor.upper_ceramic,
    :shim,
    :lower_ceramic,
    :upper_modulus,
    :shim_modulus,
    :lower_modulus,
  ] {
    band = tolerances.bands[Int(factor)]
    strips = strips.flat_map(strip => [0, 7, 20].map(notch => {
      var moved = strip
      moved.values[Int(factor)] = between(band.low, band.high, notch)
      moved
    }))
  }

  strips
}

fn expect_no_worse_layers(survey: RowSurvey, job: Job, tolerances: Tolerances) {
  for strip in layer_grids(survey, tolerances) { expect_covered(survey, job, strip, is_wide: true) }
}

fn check_between_cases(ceramic: Notch, shim: Notch, length: Notch, volts: Notch, is_brass: Bool) {
  job = sample_job()
  design = Design {
    ceramic: job.ceramics[1],
    ceramic_mm: Mm.units(150 + 10 * ceramic),
    shim: job.shims[if is_brass { 0 } else { 1 }],
    shim_mm: Mm.units(50 + 15 * shim),
    length_mm: Mm(60 - 2 * length),
    volts: 300 - 10 * volts,
  }

  expect_no_worse_nearby(
    survey_throughout(job, design, 0),
    job,
    Tolerances(job, design, 0),
    is_wide: false,
  )
}

test "the worst cases stand for the values between them" (
  ceramic: Notch,
  shim: Notch,
  length: Notch,
  volts: Notch,
  is_brass: Bool,
) {
  check_between_cases(ceramic, shim, length, volts, is_brass)
}

test "a strain that peaks, and a dot height that dips, between two corners" {
  check_between_cases(1, 19, 0, 2, false)
  check_between_cases(4, 1, 0, 4, false)
}

// The climb isn't exhaustive, so a long run can still find a miss. Add such a job to
// `hard_workshops`.
test "no strip within wide tolerances is worse than the survey says" (
  workshop: Workshop,
  row: Row,
  others: List<[Notch; factor_count]>,
) {
  job = workshop.job()
  design = workshop.design(job)
  survey = survey_throughout(job, design, row)
  tolerances = Tolerances(job, design, row)
  expect_no_worse_nearby(survey, job, tolerances, is_wide: true)
  expect_no_worse_layers(survey, job, tolerances)
  for notches in others {
    var strip = Specimen { values: [0.0; factor_count] }
    for factor, band in tolerances.bands {
      strip.values[factor] = between(band.low, band.high, notches[factor])
    }

    expect_covered(survey, job, strip, is_wide: true)
  }
}

// A Workshop's ceramic is stiff and its glue thin, so its lowered dot is worst in a tolerance case.
// A soft film on thick, uneven glue can curl least anywhere between them.
data Film {
  workshop: Workshop,
  film: Notch,
  film_modulus: Notch,
  shim: Notch,
  glue: Notch,
  glue_modulus: Notch,
}

fn Film.job(self) -> Job {
  var job = @workshop.job()
  job.ceramics[0].sheet.value = Sheet {
    ..job.ceramics[0].sheet.value,
    thicknesses_mm: [Mm.units(15 + @film)],
    thickness_tolerance_mm: Mm.units(@workshop.slack.ceramic / 2),
    modulus_gpa: between(2.0, 6.0, @film_modulus),
  }

  job.shims[0] = Sheet {
    ..job.shims[0],
    thicknesses_mm: [Mm.units(35 + 2 * @shim)],
    thickness_tolerance_mm: Mm.units(30 + 2 * @shim - @workshop.slack.shim),
    modulus_gpa: between(200.0, 50.0, @workshop.shim_modulus),
  }

  job.glue = Glue {
    thickness_mm: Mm.units(400 - 10 * @glue),
    thickness_tolerance_mm: Mm.units(397 - 10 * @glue - @workshop.slack.glue),
    modulus_gpa: between(0.01, 0.03, @glue_modulus),
  }

  job
}

// Every measure is held to the same mark, so none can be left out of the climb.
test "no strip of a soft film on thick glue is worse than the survey says" (film: Film, row: Row) {
  job = film.job()
  design = film.workshop.design(job)
  survey = survey_throughout(job, design, row)
  tolerances = Tolerances(job, design, row)
  for strip in nearby_strips(survey, tolerances) + layer_grids(survey, tolerances) {
    solved = solve(job, strip)
    for measure in Measure.all {
      (worst, value) = (survey.worst(measure.figure).value, measure.figure.value(solved))
      expect measure.meets(value, worst) or (value - worst).abs() <= step_error(worst)
    }
  }
}

test "the highest peak is found, though it's far from the worst case" {
  (workshop, row) = (each(hard_workshops), each(0..row_count))
  job = workshop.job()
  design = workshop.design(job)
  survey = survey_throughout(job, design, row)
  tolerances = Tolerances(job, design, row)
  expect_no_worse_nearby(survey, job, tolerances, is_wide: true)
  expect_no_worse_layers(survey, job, tolerances)
}

test "the highest rise is found, though two moduli have to change to reach it" {
  job = twin_rise.job()
  expect survey_throughout(job, twin_rise.design(job), 0).worst(:rise).value.to_fixed(4) == "0.3109"
}
