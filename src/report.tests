import ./assessment { assess_cases }
import ./bender { Behavior, solve }
import ./helpers { Notch, passing_design, sample_design, sample_job }
import ./tolerance { Case, factor_count }
import ./units { Mm }

test "a figure that just misses its limit isn't rounded onto it" {
  expect figure(:holding_force, 49.99) == "49.9"
  expect figure(:dot_height, 0.4999) == "0.499"
  expect figure(:ceramic_strain, 600.01) == "600.1"
  expect figure(:lowered_height, 0.0001) == "0.001"
}

test "a figure that needs no rounding is left alone, and a zero has no sign" {
  expect figure(:volts, 288.4) == "288.4"
  expect figure(:dot_height, 0.72) == "0.720"
  expect figure(:lowered_height, each(-0.0001, -0.0009)) == "0.000"
}

test "the side view shows each pin rising in front of the strips above" {
  job = sample_job()
  expect side_view(job, sample_design(job)).lines()[1..] == [
    "                       1,4   2,5   3,6   7,8",
    "------------------------o-----o-----o-----o-----",
    "###=====================|=    |     |     |   47.000 mm",
    "###===========================|=    |     |   49.500 mm",
    "###=================================|=    |   52.000 mm",
    "###=======================================|=  54.500 mm",
  ]
}

type Cases = List<Case> where 1 <= it.size <= 4

// The sample, with its limits taken from the strips of drawn rows. So some rows tend to fail, while
// another is exactly on its limit.
data Draw { length: Notch, volts: Notch, cases: Cases, limits: List<(Measure, Row)> }

fn Draw.design(self, job: Job) -> Design {
  Design { ..passing_design(job), length_mm: Mm(60 - @length), volts: 300 - 10 * @volts }
}

fn Draw.strips(self, job: Job, row: Row) -> List<Behavior> {
  @cases.map(case => solve(job, Tolerances(job, @design(job), row).specimen(case)))
}

fn Draw.job(self) -> Job {
  var job = sample_job()
  for (measure, row) in @limits {
    worst =
      @strips(job, row).max_by(strip => measure.figure.badness(strip)) else panic("there's a case")
    value = max(measure.figure.value(worst), 0.001)
    match measure {
      :dot_height => job.reading.min_height_mm = Mm.units((value * 1e3).to_int_clamped(1, 1000))
      :holding_force => job.reading.min_holding_force_mn = value
      :lowered_height => job.pin.rest_height_mm = Mm.units(350 + 100 * row)
      :ceramic_strain => job.ceramics[1].material().max_microstrain = value
      :shim_strain => job.shims[0].max_microstrain = value
      :field => job.ceramics[1].max_field_v_per_mm = value / 2.0
      :volts => job.supply.max_volts = 100
    }
  }

  job
}

// The dots that a line of the checks names after FAILS.
fn dots_named(line: Str) -> List<Int> {
  place = line.cut_text("FAILS").1 else return []
  if place.trim() == "all dots" { return [1, 2, 3, 4, 5, 6, 7, 8] }
  place.replace(",", "").words().filter_map(word => word.to_int())
}

test "a line names exactly the dots that break its limit, in rising order" (draw: Draw) {
  job = draw.job()
  design = draw.design(job)
  lines = checks(assess_cases(job, design, draw.cases)).lines()
  for at, measure in Measure.all {
    limit = measure.limit(job, design)
    broken = [1, 2, 3, 4, 5, 6, 7, 8].filter(dot => {
      row = [0, 1, 2, 0, 1, 2, 3, 3][dot - 1]
      draw.strips(job, row).any(strip => not measure.meets(measure.figure.value(strip), limit))
    })

    expect dots_named(lines[at + 1]) == broken
  }
}

test "the most strained strip is the worst for a strain that fails" (draw: Draw) {
  job = draw.job()
  design = draw.design(job)
  assessment = assess_cases(job, design, draw.cases)
  var shown = Specimen { values: [0.0; factor_count] }
  for index, line in extreme_cases(assessment).lines()[2..] {
    shown.values[index] = line.words().filter_map(word => word.to_float())[1]
  }

  strain = [Measure.ceramic_strain, :shim_strain].first_where(kind => not assessment.meets(kind))
    else Measure.ceramic_strain
  expect (strain.figure.value(solve(job, shown)) - assessment.worst(strain).value).abs() < 1e-6
}
