import ./design { row_count }
import ./hard_workshops { hard_workshops, twin_rise }
import ./helpers { Notch, Slack, Workshop, between, is_close, sample_job }
import ./job { Glue }
import ./material { Material }
import ./tolerance { Factor, Specimen, factor_count }
import ./units { Mm }

// Each kind of job has figures that are worst in a tolerance case. The survey has to find those
// exactly, since no climb is needed.
//
// The voltage and the field always are. The lowered dot is too if the ceramic is stiff and the glue
// thin, as in any Workshop, but a soft film on thick glue can curl least between the cases. With
// the sample's narrow tolerances, so is the holding force.
const exact_in_film: List<Figure> = [:field, :volts]
const exact_in_workshop: List<Figure> = [:field, :volts, :lowered_height]
const exact_in_sample: List<Figure> = [:field, :volts, :lowered_height, :holding_force]

// A climb ends within a step of its peak, so it may fall short by this much.
fn step_error(worst: F64) -> F64 { 0.0001 * max(worst.abs(), 1.0) }

// Expects a survey to be as bad as each of these strips, in every figure.
fn expect_covered(survey: RowSurvey, job: Job, strips: [Specimen], exact: [Figure]) {
  for strip in strips {
    solved = solve(job, strip)
    for figure in Figure.all {
      (value, worst) = (figure.value(solved), survey.worst(figure).value)
      if figure.is_as_good(value, worst) { continue }
      if exact.has(figure) {
        expect is_close(value, worst)
      } else {
        expect (value - worst).abs() <= step_error(worst)
      }
    }
  }
}

// Takes each extreme's strip, and sweeps each factor across its range.
fn nearby_strips(survey: RowSurvey, tolerances: Tolerances) -> List<Specimen> {
  var strips = List<Specimen>()
  for extreme in survey.extremes {
    for factor, band in tolerances.bands {
      for notch in 0..=20 {
        var strip = tolerances.specimen_at(extreme.point)
        strip.values[factor] = between(band.low, band.high, notch)
        strips.push(strip)
      }
    }
  }

  strips
}

// Takes each extreme's strip, and tries its main layers on a grid, to see past the nearest peak.
fn layer_grids(survey: RowSurvey, tolerances: Tolerances) -> List<Specimen> {
  var strips = List<Specimen>()
  for extreme in survey.extremes { strips.push_unique(tolerances.specimen_at(extreme.point)) }

  for factor in [
    Factor.upper_ceramic,
    :shim,
    :lower_ceramic,
    :upper_modulus,
    :shim_modulus,
    :lower_modulus,
  ] {
    band = tolerances.bands[Int(factor)]
    strips = strips.flat_map(strip => [0, 7, 20].map(notch => {
      var moved = strip
      moved.values[Int(factor)] = between(band.low, band.high, notch)
      moved
    }))
  }

  strips
}

// The strips that are likeliest to be worse than a survey says.
fn rivals(survey: RowSurvey, tolerances: Tolerances) -> List<Specimen> {
  nearby_strips(survey, tolerances) + layer_grids(survey, tolerances)
}

fn check_sample_strips(ceramic: Notch, shim: Notch, length: Notch, volts: Notch, is_brass: Bool) {
  job = sample_job()
  design = Design {
    ceramic: job.ceramics[1],
    ceramic_mm: Mm.units(150 + 10 * ceramic),
    shim: job.shims[if is_brass { 0 } else { 1 }],
    shim_mm: Mm.units(50 + 15 * shim),
    length_mm: Mm(60 - 2 * length),
    volts: 300 - 10 * volts,
  }

  survey = survey_throughout(job, design, 0)
  expect_covered(survey, job, nearby_strips(survey, Tolerances(job, design, 0)), exact_in_sample)
}

test "no strip of the sample's materials is worse than the survey says" (
  ceramic: Notch,
  shim: Notch,
  length: Notch,
  volts: Notch,
  is_brass: Bool,
) {
  check_sample_strips(ceramic, shim, length, volts, is_brass)
}

test "a strain that peaks, and a dot height that dips, between two corners" {
  check_sample_strips(1, 19, 0, 2, false)
  check_sample_strips(4, 1, 0, 4, false)
}

// The climb isn't exhaustive, so a long run can still find a miss. Add such a job to
// `hard_workshops`.
test "no strip within wide tolerances is worse than the survey says" (
  workshop: Workshop,
  row: Row,
  others: List<[Notch; factor_count]>,
) {
  job = workshop.job()
  design = workshop.design(job)
  survey = survey_throughout(job, design, row)
  tolerances = Tolerances(job, design, row)
  var strips = rivals(survey, tolerances)
  for notches in others {
    var strip = Specimen { values: [0.0; factor_count] }
    for factor, band in tolerances.bands {
      strip.values[factor] = between(band.low, band.high, notches[factor])
    }

    strips.push(strip)
  }

  expect_covered(survey, job, strips, exact_in_workshop)
}

// A Workshop with a soft film for its ceramic, on thick, uneven glue.
data Film {
  workshop: Workshop,
  film: Notch,
  film_modulus: Notch,
  shim: Notch,
  glue: Notch,
  glue_modulus: Notch,
}

fn Film.job(self) -> Job {
  var job = @workshop.job()
  job.ceramics[0].material() = Material {
    ..job.ceramics[0].material(),
    thicknesses_mm: [Mm.units(15 + @film)],
    thickness_tolerance_mm: Mm.units(@workshop.slack.ceramic / 2),
    modulus_gpa: between(2.0, 6.0, @film_modulus),
  }

  job.shims[0] = Material {
    ..job.shims[0],
    thicknesses_mm: [Mm.units(35 + 2 * @shim)],
    thickness_tolerance_mm: Mm.units(30 + 2 * @shim - @workshop.slack.shim),
    modulus_gpa: between(200.0, 50.0, @workshop.shim_modulus),
  }

  job.glue = Glue {
    thickness_mm: Mm.units(400 - 10 * @glue),
    thickness_tolerance_mm: Mm.units(397 - 10 * @glue - @workshop.slack.glue),
    modulus_gpa: between(0.01, 0.03, @glue_modulus),
  }

  job
}

test "no strip of a soft film on thick glue is worse than the survey says" (film: Film, row: Row) {
  job = film.job()
  design = film.workshop.design(job)
  survey = survey_throughout(job, design, row)
  expect_covered(survey, job, rivals(survey, Tolerances(job, design, row)), exact_in_film)
}

// A long run of the test above found this one, which misses that test's mark. NOTES.md asks whether
// to mend the climb for it.
test "the climb is known to stop 0.0004 mm above one film's lowest dot" {
  slack = Slack { ceramic: 2, rest: 18 }
  workshop = Workshop { shim_modulus: 1, volts: 1, length: 2, rest: 18, slack }
  job = Film { workshop, film: 0, film_modulus: 2, shim: 0, glue: 0, glue_modulus: 0 }.job()
  design = workshop.design(job)
  survey = survey_throughout(job, design, 0)
  lowest =
    rivals(survey, Tolerances(job, design, 0)).map(strip => solve(job, strip).dot_height).min()
  expect survey.worst(:dot_height).value.to_fixed(5) == "0.59662"
  expect lowest?.to_fixed(5) == "0.59626"
}

test "the highest peak is found, though it's far from the worst case" {
  (workshop, row) = (each(hard_workshops), each(0..row_count))
  job = workshop.job()
  design = workshop.design(job)
  survey = survey_throughout(job, design, row)
  expect_covered(survey, job, rivals(survey, Tolerances(job, design, row)), exact_in_workshop)
}

test "the highest rise is found, though two moduli have to change to reach it" {
  job = twin_rise.job()
  expect survey_throughout(job, twin_rise.design(job), 0).worst(:rise).value.to_fixed(4) == "0.3109"
}
