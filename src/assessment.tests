import ./helpers {
  Notch, Slack, Workshop, between, first_design, is_close, passing_design, sample_design,
  sample_job,
}
import ./job { Glue, Sheet }
import ./laminate { Beam, Layer, Load }
import ./tolerance { Factor, Specimen, factor_count }

fn failures(assessment: Assessment) -> List<Text> {
  Measure.all.filter(measure => not assessment.meets(measure)).map(measure => "{measure.name}")
    + Dimension.all.filter(side => not assessment.fits(side)).map(side => "{side.name}")
}

// What a design that passes the sample job fails on, once the job has this change.
fn failures_after(change: fn(edit Job)) -> List<Text> {
  var job = sample_job()
  change(edit job)
  assessment = assess(job, passing_design(job))
  expect assessment.passes() == failures(assessment).is_empty()
  failures(assessment)
}

test "each limit can fail a design by itself" {
  expect failures_after(_ => {}).is_empty()
  expect failures_after(job => job.finger.press_mn = 80.0) == ["dot_height"]
  expect failures_after(job => job.reading.min_holding_force_mn = 80.0) == ["holding_force"]
  expect failures_after(job => job.ceramics[1].sheet.value.max_microstrain = 500.0)
    == ["ceramic_strain"]
  expect failures_after(job => job.shims[0].max_microstrain = 100.0) == ["shim_strain"]
  expect failures_after(job => job.ceramics[1].max_field_v_per_mm = 990.0) == ["field"]
  expect failures_after(job => job.supply.max_volts = 288) == ["volts"]
  expect failures_after(job => job.cell.max_depth_mm = 66.899) == ["depth"]
  expect failures_after(job => job.cell.width_mm = 6.099) == ["width"]
  expect failures_after(job => job.cell.max_height_mm = 10) == ["height"]
}

test "a stack that exactly fills its space fits" {
  expect failures_after(job => job.cell.max_depth_mm = 66.9).is_empty()
  expect failures_after(job => job.cell.width_mm = 6.1).is_empty()
}

test "a field that's exactly on its limit passes" {
  var job = sample_job()
  job.supply.tolerance_percent = 0.0
  job.ceramics[1].max_field_v_per_mm = 1000.0
  for thinnest in 50..=1000 {
    design = Design { ..passing_design(job), ceramic_mm: Mm.units(thinnest + 10), volts: thinnest }
    expect assess_cases(job, design, [0]).meets(:field)
    expect not assess_cases(job, Design { ..design, volts: thinnest + 1 }, [0]).meets(:field)
  }
}

type Permille = Int where 0 <= it <= 990
type Micrometres = Int where 50 <= it <= 1000

// Each limit is one division of whole numbers, so it's the float that a job's exact figure reads
// as.
test "a voltage and a field pass on their limits and fail past them, at any tolerance" (
  tolerance: Permille,
  thinnest: Micrometres,
) {
  var job = sample_job()
  job.supply.step_volts = 1
  job.supply.tolerance_percent = F64(tolerance) / 10.0
  for volts in 5..=500 by 5 {
    millivolts = volts * (1000 + tolerance)
    for short_by in [0, 1] {
      job.supply.max_volts = (millivolts - short_by) / 1000
      job.ceramics[1].max_field_v_per_mm = F64(millivolts - short_by) / F64(thinnest)
      design = Design { ..passing_design(job), ceramic_mm: Mm.units(thinnest + 10), volts }
      strongest = assess_cases(job, design, [1 << Int(Factor.volts)])
      expect strongest.meets(:field) == (short_by == 0)
      expect strongest.meets(:volts) == (millivolts <= job.supply.max_volts * 1000)
      expect strongest.worst(:volts).value == F64(millivolts) / 1000.0
    }
  }
}

test "a dot that can't be lowered fails, however well it's held up" {
  var job = sample_job()
  job.pin.rest_height_mm = 0.55
  job.ceramics[1].sheet.value.max_microstrain = 2000.0
  expect failures(assess(job, passing_design(job))) == ["lowered_height"]
}

test "one bad case fails a design that's good in others" {
  job = sample_job()
  design = Design { ..passing_design(job), ceramic_mm: 0.25 }
  expect assess_cases(job, design, [0, 1, 2]).passes()
  expect failures(assess(job, design)) == ["ceramic_strain"]
}

test "a strip that's far too limp for its pin fails, and its sag doesn't overflow" {
  var job = sample_job()
  job.pin.drag_mn = 1e6
  job.glue = Glue { thickness_mm: 0, thickness_tolerance_mm: 0, modulus_gpa: 3.0 }
  film = Sheet { ..job.shims[0], thickness_tolerance_mm: 0, modulus_gpa: 0.001 }
  job.shims[0] = film
  job.ceramics[1].sheet.value = film

  design = Design { ..sample_design(job), ceramic_mm: 0.001, shim_mm: 0.001, length_mm: 1000 }
  assessment = assess(job, design)
  expect not assessment.meets(:dot_height)
  expect assessment.travels[0].drop <= 1001.401
}

test "each extreme names the row and the case that give it" {
  job = sample_job()
  design = passing_design(job)
  assessment = assess(job, design)
  for measure in Measure.all {
    worst = assessment.worst(measure)
    strip = Tolerances(job, design, worst.row).specimen_at(worst.point)
    expect measure.value(solve(job, strip)) == worst.value
  }
}

fn ends(middle: Mm, tolerance: Mm) -> [F64; 2] {
  [F64(middle - tolerance), F64(middle + tolerance)]
}

fn percent_ends(middle: F64, percent: F64) -> [F64; 2] {
  [middle * (1.0 - percent / 100.0), middle * (1.0 + percent / 100.0)]
}

// The pieces that a sheet can give, at the ends of its tolerances.
fn pieces(sheet: Sheet, mm: Mm) -> List<Layer> {
  moduli = percent_ends(sheet.modulus_gpa * 1e6, sheet.modulus_tolerance_percent)
  ends(mm, sheet.thickness_tolerance_mm)
    .flat_map(thickness => moduli.map(modulus => Layer { thickness, modulus }))
}

// Every way to pick the five layers, each by itself. It doesn't go by the table of factors, which
// could leave a tolerance out or tie two together.
fn sandwiches(job: Job, design: Design) -> List<List<Layer>> {
  ceramic = pieces(design.ceramic.sheet.value, design.ceramic_mm)
  glue = ends(job.glue.thickness_mm, job.glue.thickness_tolerance_mm)
    .map(thickness => Layer { thickness, modulus: job.glue.modulus_gpa * 1e6 })
  var built: List<List<Layer>> = [[]]
  for choices in [ceramic, glue, pieces(design.shim, design.shim_mm), glue, ceramic] {
    built = built.flat_map(below => choices.map(layer => below + [layer]))
  }

  built
}

// Expects a survey to be as bad as these layers, however they're cut and mounted.
fn expect_mounts_covered(
  survey: RowSurvey,
  job: Job,
  reach_mm: Mm,
  layers: [Layer],
  is_raised: Bool,
) {
  for width in ends(job.cut.width_mm, job.cut.width_tolerance_mm) {
    beam = Beam(layers, width)
    for reach in ends(reach_mm, job.cut.length_tolerance_mm) {
      for rest in ends(job.pin.rest_height_mm, job.pin.rest_tolerance_mm) {
        (stiffness, height) = (beam.stiffness(reach), rest + beam.free_deflection(reach))
        flat = Load { force: max(stiffness * height, job.pin.drag_mn), at: reach }
        expect_no_worse(survey, :ceramic_strain, beam.peak_strain(0, flat) * 1e6)
        expect_no_worse(survey, :shim_strain, beam.peak_strain(2, flat) * 1e6)
        expect_no_worse(survey, :ceramic_strain, beam.peak_strain(4, flat) * 1e6)
        if is_raised {
          force = stiffness * (height - F64(job.reading.min_height_mm)) - job.pin.drag_mn
          expect_no_worse(survey, :holding_force, max(force, 0.0))
        } else {
          expect_no_worse(survey, :lowered_height, height)
        }
      }
    }
  }
}

fn expect_no_worse(survey: RowSurvey, measure: Measure, value: F64) {
  worst = survey.worst(measure).value
  expect measure.meets(value, worst) or is_close(value, worst)
}

test "the cases cover every strip that's built from parts at the ends of their tolerances" (
  workshop: Workshop,
  row: Row,
) {
  job = workshop.job()
  design = workshop.design(job)
  survey = survey_row(job, design, row, all_cases())
  for sandwich in sandwiches(job, design) {
    var layers = copy sandwich
    for d31 in percent_ends(design.ceramic.d31_pm_per_v, design.ceramic.d31_tolerance_percent) {
      for volts in percent_ends(F64(design.volts), job.supply.tolerance_percent) {
        for (driven, idle) in [(0, 4), (4, 0)] {
          layers[driven].free_strain = -d31 * 1e-9 * volts / layers[driven].thickness
          layers[idle].free_strain = 0.0
          expect_mounts_covered(survey, job, design.reach(job, row), layers, is_raised: driven == 4)
        }
      }
    }
  }
}

// A climb ends within a step of its peak, so it may fall short by this much.
fn step_error(worst: F64) -> F64 { 0.0001 * max(worst.abs(), 1.0) }

// Expects a survey to be as bad as this strip. The holding force only has a peak between the cases
// if the tolerances are wide.
fn expect_covered(survey: RowSurvey, job: Job, strip: Specimen, is_wide: Bool) {
  solved = solve(job, strip)
  for measure in Measure.all {
    worst = survey.worst(measure).value
    bound = match measure {
      :dot_height => worst - step_error(worst)
      :holding_force if is_wide => worst - step_error(worst)
      :ceramic_strain | :shim_strain => worst + step_error(worst)
      :holding_force | :lowered_height | :field | :volts => worst
    }

    value = measure.value(solved)
    if is_close(value, bound) { continue }
    if measure.is_minimum { expect value >= bound } else { expect value <= bound }
  }

  expect solved.rise <= survey.rise.value + step_error(survey.rise.value)
  expect solved.drop <= survey.drop.value + step_error(survey.drop.value)
}

// Takes each extreme's strip, and sweeps each factor across its range.
fn nearby_strips(survey: RowSurvey, tolerances: Tolerances) -> List<Specimen> {
  var strips = List<Specimen>()
  for extreme in survey.extremes[..] + [survey.rise, survey.drop] {
    for factor, band in tolerances.bands {
      for notch in 0..=20 {
        var strip = tolerances.specimen_at(extreme.point)
        strip.values[factor] = between(band.low, band.high, notch)
        strips.push(strip)
      }
    }
  }

  strips
}

fn expect_no_worse_nearby(survey: RowSurvey, job: Job, tolerances: Tolerances, is_wide: Bool) {
  for strip in nearby_strips(survey, tolerances) { expect_covered(survey, job, strip, is_wide) }
}

// Takes each extreme's strip, and tries its main layers on a grid, to see past the nearest peak.
fn layer_grids(survey: RowSurvey, tolerances: Tolerances) -> List<Specimen> {
  var strips = List<Specimen>()
  for extreme in survey.extremes[..] + [survey.rise, survey.drop] {
    strips.push_unique(tolerances.specimen_at(extreme.point))
  }

  for factor in [
    Factor.upper_ceramic,
    :shim,
    :lower_ceramic,
    :upper_modulus,
    :shim_modulus,
    :lower_modulus,
  ] {
    band = tolerances.bands[Int(factor)]
    strips = strips.flat_map(strip => [0, 7, 20].map(notch => {
      var moved = strip
      moved.values[Int(factor)] = between(band.low, band.high, notch)
      moved
    }))
  }

  strips
}

fn expect_no_worse_layers(survey: RowSurvey, job: Job, tolerances: Tolerances) {
  for strip in layer_grids(survey, tolerances) { expect_covered(survey, job, strip, is_wide: true) }
}

fn check_between_cases(ceramic: Notch, shim: Notch, length: Notch, volts: Notch, is_brass: Bool) {
  job = sample_job()
  design = Design {
    ceramic: job.ceramics[1],
    ceramic_mm: Mm.units(150 + 10 * ceramic),
    shim: job.shims[if is_brass { 0 } else { 1 }],
    shim_mm: Mm.units(50 + 15 * shim),
    length_mm: Mm(60 - 2 * length),
    volts: 300 - 10 * volts,
  }

  expect_no_worse_nearby(
    survey_throughout(job, design, 0),
    job,
    Tolerances(job, design, 0),
    is_wide: false,
  )
}

test "the worst cases stand for the values between them" (
  ceramic: Notch,
  shim: Notch,
  length: Notch,
  volts: Notch,
  is_brass: Bool,
) {
  check_between_cases(ceramic, shim, length, volts, is_brass)
}

test "a strain that peaks, and a dot height that dips, between two corners" {
  check_between_cases(1, 19, 0, 2, false)
  check_between_cases(4, 1, 0, 4, false)
}

// The climb isn't exhaustive, so a long run can still find a miss. Add such a job to
// `hard_workshops`.
test "no strip within wide tolerances is worse than the survey says" (
  workshop: Workshop,
  row: Row,
  others: List<[Notch; factor_count]>,
) {
  job = workshop.job()
  design = workshop.design(job)
  survey = survey_throughout(job, design, row)
  tolerances = Tolerances(job, design, row)
  expect_no_worse_nearby(survey, job, tolerances, is_wide: true)
  expect_no_worse_layers(survey, job, tolerances)
  for notches in others {
    var strip = Specimen { values: [0.0; factor_count] }
    for factor, band in tolerances.bands {
      strip.values[factor] = between(band.low, band.high, notches[factor])
    }

    expect_covered(survey, job, strip, is_wide: true)
  }
}

// A Workshop's ceramic is stiff and its glue thin, so its lowered dot is worst in a tolerance case.
// A soft film on thick, uneven glue can curl least anywhere between them.
data Film {
  workshop: Workshop,
  film: Notch,
  film_modulus: Notch,
  shim: Notch,
  glue: Notch,
  glue_modulus: Notch,
}

fn Film.job(self) -> Job {
  var job = @workshop.job()
  job.ceramics[0].sheet.value = Sheet {
    ..job.ceramics[0].sheet.value,
    thicknesses_mm: [Mm.units(15 + @film)],
    thickness_tolerance_mm: Mm.units(@workshop.slack.ceramic / 2),
    modulus_gpa: between(2.0, 6.0, @film_modulus),
  }

  job.shims[0] = Sheet {
    ..job.shims[0],
    thicknesses_mm: [Mm.units(35 + 2 * @shim)],
    thickness_tolerance_mm: Mm.units(30 + 2 * @shim - @workshop.slack.shim),
    modulus_gpa: between(200.0, 50.0, @workshop.shim_modulus),
  }

  job.glue = Glue {
    thickness_mm: Mm.units(400 - 10 * @glue),
    thickness_tolerance_mm: Mm.units(397 - 10 * @glue - @workshop.slack.glue),
    modulus_gpa: between(0.01, 0.03, @glue_modulus),
  }

  job
}

// Every measure is held to the same mark, so none can be left out of the climb.
test "no strip of a soft film on thick glue is worse than the survey says" (film: Film, row: Row) {
  job = film.job()
  design = film.workshop.design(job)
  survey = survey_throughout(job, design, row)
  tolerances = Tolerances(job, design, row)
  for strip in nearby_strips(survey, tolerances) + layer_grids(survey, tolerances) {
    solved = solve(job, strip)
    for measure in Measure.all {
      (worst, value) = (survey.worst(measure).value, measure.value(solved))
      expect measure.meets(value, worst) or (value - worst).abs() <= step_error(worst)
    }
  }
}

// Its rise has two peaks, and the higher is where the shim is stiff and the lower ceramic soft.
const twin_rise = Workshop {
  ceramic: 9,
  shim: 17,
  glue: 3,
  ceramic_modulus: 16,
  shim_modulus: 10,
  glue_modulus: 4,
  d31: 13,
  volts: 13,
  width: 7,
  length: 13,
  overhang: 17,
  drag: 8,
  rest: 9,
  stop: 5,
  skin: 19,
  press: 3,
  slack: Slack {
    ceramic: 3,
    shim: 15,
    glue: 10,
    ceramic_modulus: 18,
    shim_modulus: 17,
    d31: 8,
    volts: 20,
    width: 16,
    rest: 11,
    stop: 14,
  },
}

// Generated jobs in which a simpler climb fell short.
const hard_workshops: List<Workshop> = [
  Workshop { ceramic: 4, shim: 1, volts: 20, length: 10, rest: 18, slack: Slack { ceramic: 20 } },
  Workshop {
    ceramic: 11,
    shim: 11,
    glue: 14,
    ceramic_modulus: 2,
    d31: 19,
    volts: 13,
    width: 11,
    length: 2,
    drag: 10,
    slack: Slack { ceramic: 11, shim: 11, ceramic_modulus: 9 },
  },
  Workshop {
    ceramic: 1,
    shim: 4,
    ceramic_modulus: 1,
    shim_modulus: 18,
    d31: 1,
    volts: 4,
    length: 19,
    rest: 19,
    slack: Slack { shim: 12, ceramic_modulus: 13, shim_modulus: 1, d31: 17, volts: 2, rest: 14 },
  },
  Workshop {
    ceramic: 7,
    shim: 9,
    glue: 7,
    ceramic_modulus: 17,
    shim_modulus: 12,
    glue_modulus: 18,
    volts: 9,
    length: 18,
    drag: 1,
    rest: 20,
    slack: Slack { ceramic: 14, shim: 14, glue: 11, ceramic_modulus: 14, shim_modulus: 6 },
  },
  Workshop {
    shim: 13,
    glue: 2,
    ceramic_modulus: 8,
    shim_modulus: 11,
    drag: 9,
    slack: Slack { shim: 13, ceramic_modulus: 13 },
  },
  Workshop {
    ceramic: 3,
    glue: 4,
    shim_modulus: 20,
    drag: 4,
    slack: Slack { ceramic: 5, shim: 10, glue: 17, ceramic_modulus: 19, shim_modulus: 16 },
  },
  Workshop {
    ceramic: 10,
    shim: 1,
    glue: 1,
    ceramic_modulus: 1,
    d31: 7,
    volts: 9,
    width: 6,
    length: 18,
    drag: 14,
    rest: 3,
    slack: Slack {
      ceramic: 10,
      shim: 2,
      glue: 7,
      ceramic_modulus: 15,
      d31: 1,
      volts: 4,
      width: 8,
      length: 15,
      rest: 19,
    },
  },
  Workshop {
    ceramic: 3,
    shim: 10,
    ceramic_modulus: 18,
    shim_modulus: 18,
    drag: 11,
    slack: Slack { ceramic: 10, shim: 18, ceramic_modulus: 18, shim_modulus: 10 },
  },
  Workshop {
    ceramic: 4,
    shim: 18,
    glue: 6,
    ceramic_modulus: 5,
    shim_modulus: 3,
    glue_modulus: 20,
    length: 19,
    rest: 2,
    skin: 9,
    press: 5,
    min_height: 3,
    slack: Slack { ceramic: 8, shim: 9, glue: 12, ceramic_modulus: 19, d31: 4, volts: 11, rest: 6 },
  },
  Workshop {
    ceramic: 13,
    shim: 16,
    glue: 18,
    ceramic_modulus: 15,
    shim_modulus: 2,
    glue_modulus: 9,
    d31: 3,
    volts: 10,
    length: 18,
    drag: 9,
    rest: 10,
    slack: Slack {
      ceramic: 11,
      shim: 15,
      glue: 2,
      ceramic_modulus: 10,
      shim_modulus: 19,
      d31: 2,
      volts: 20,
      width: 1,
      length: 10,
      rest: 16,
    },
  },
  twin_rise,
]

test "the highest peak is found, though it's far from the worst case" {
  (workshop, row) = (each(hard_workshops), each(0..row_count))
  job = workshop.job()
  design = workshop.design(job)
  survey = survey_throughout(job, design, row)
  tolerances = Tolerances(job, design, row)
  expect_no_worse_nearby(survey, job, tolerances, is_wide: true)
  expect_no_worse_layers(survey, job, tolerances)
}

test "the highest rise is found, though two moduli have to change to reach it" {
  job = twin_rise.job()
  expect survey_throughout(job, twin_rise.design(job), 0).rise.value.to_fixed(4) == "0.3109"
}

// Its shim has one peak of strain by the pin, and a higher one at the clamp of a different strip.
const hidden_peak = Workshop {
  ceramic: 2,
  shim: 9,
  glue: 10,
  ceramic_modulus: 1,
  shim_modulus: 9,
  glue_modulus: 16,
  d31: 3,
  volts: 10,
  width: 10,
  length: 5,
  overhang: 12,
  stop: 10,
  slack: Slack {
    ceramic: 18,
    shim: 5,
    glue: 18,
    ceramic_modulus: 7,
    shim_modulus: 11,
    d31: 1,
    volts: 6,
    width: 4,
    length: 1,
    rest: 12,
    stop: 13,
  },
}

test "a shim fails at its highest peak of strain, though a lower one is within its limit" {
  var job = hidden_peak.job()
  job.pin.rest_height_mm = 0.191
  job.pin.drag_mn = 0.31
  job.reading.min_holding_force_mn = 0.001
  job.ceramics[0].sheet.value.max_microstrain = 1e6
  job.ceramics[0].max_field_v_per_mm = 1e6
  job.cell.max_height_mm = 1000
  job.cell.width_mm = 10
  job.shims[0].max_microstrain = 4140.0
  expect failures(assess(job, hidden_peak.design(job))) == []
  job.shims[0].max_microstrain = 4139.0
  expect failures(assess(job, hidden_peak.design(job))) == ["shim_strain"]
}

// The sample, with no tolerance but that of a glass-epoxy shim, which is 0.3 ± 0.15 mm.
fn loose_shim_job() -> Job {
  var job = sample_job()
  job.ceramics = [job.ceramics[1]]
  job.ceramics[0].sheet.value.thickness_tolerance_mm = 0
  job.ceramics[0].sheet.value.modulus_tolerance_percent = 0.0
  job.ceramics[0].d31_tolerance_percent = 0.0
  job.shims = [
    Sheet {
      ..job.shims[1],
      thicknesses_mm: [0.3],
      thickness_tolerance_mm: 0.15,
      modulus_tolerance_percent: 0.0,
    },
  ]

  job.glue.thickness_tolerance_mm = 0
  job.supply.tolerance_percent = 0.0
  job.cut.width_tolerance_mm = 0
  job.cut.length_tolerance_mm = 0
  job.pin.rest_tolerance_mm = 0
  job.pin.stop_tolerance_mm = 0
  job
}

test "a shim that's overstrained only between its tolerance cases fails the design" {
  var job = loose_shim_job()
  job.reading.min_height_mm = 0.1
  job.reading.min_holding_force_mn = 10.0
  job.cell.max_depth_mm = 80
  job.cell.max_height_mm = 30
  expect assess(job, first_design(job, 61.789, 156)).passes()

  // The other factors have no range, so these two stand for all the cases.
  (thin_shim, thick_shim) = (0, 4)
  in_cases = assess_cases(job, first_design(job, 61.789, 156), [thin_shim, thick_shim])
    .worst(:shim_strain).value
  job.shims[0].max_microstrain = in_cases * 1.02
  design = first_design(job, 61.789, 156)
  expect assess_cases(job, design, [thin_shim, thick_shim]).passes()
  expect failures(assess(job, design)) == ["shim_strain"]
}

test "a travel is rounded up to a micrometre, unless it's a whole number of them" {
  expect round_up(0.0) == 0 and round_up(0.0001) == 0.001
  expect round_up(0.043.nextafter(1.0)) == 0.044  // Times 1000, this is exactly 43.
  expect round_up(2.007) == 2.007                 // Times 1000, this is more than 2007.
}
