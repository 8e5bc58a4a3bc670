// Finds the worst that a row's strips do, among the strips that it's given.
import ./bender { Behavior, solve }
import ./design { Design, Row }
import ./figure { Figure, figure_count }
import ./job { Job }
import ./limits { Measure }
import ./tolerance { Case, Point, Tolerances }

// The worst value of a figure, and where it occurs.
pub data Extreme { value: F64, row: Row, point: Point }

// This keeps a NaN, so that it can't hide behind a good case.
pub fn worse(figure: Figure, a: Extreme, b: Extreme) -> Extreme {
  if a.value.is_nan() or figure.is_as_good(b.value, a.value) { a } else { b }
}

// The worst that a row's strips do, in each figure.
pub data RowSurvey { extremes: [Extreme; figure_count] }

pub fn RowSurvey.worst(self, figure: Figure) -> Extreme { @extremes[Int(figure)] }

// The few cases that gave this survey its extremes, or that are nearest to them.
pub fn RowSurvey.deciding_cases(self) -> List<Case> {
  var cases = List<Case>()
  for extreme in @extremes { cases.push_unique(extreme.point.case) }
  cases
}

fn RowSurvey.merge(edit self, other: RowSurvey) {
  for index, figure in Figure.all {
    @extremes[index] = worse(figure, @extremes[index], other.extremes[index])
  }
}

// The requirements on one strip, written out apart from the tables in limits.stet.
spec fn is_sound(job: Job, design: Design, strip: Behavior) -> Bool {
  strip.dot_height >= F64(job.reading.min_height_mm)
    and strip.holding_force >= job.reading.min_holding_force_mn
    and strip.lowered_height <= 0.0
    and strip.ceramic_strain <= design.ceramic.material().max_microstrain
    and strip.shim_strain <= design.shim.max_microstrain
    and strip.field <= design.ceramic.max_field_v_per_mm
    and strip.volts <= F64(job.supply.max_volts)
}

pub spec fn RowSurvey.meets_all(self, job: Job, design: Design) -> Bool {
  every measure: Measure {
    measure.meets(@worst(measure.figure).value, measure.limit(job, design))
  }
}

pub spec fn is_sound_at(job: Job, design: Design, row: Row, point: Point) -> Bool {
  opaque
  is_sound(job, design, solve(job, Tolerances(job, design, row).specimen_at(point)))
}

pub spec fn travel_at(job: Job, design: Design, row: Row, point: Point) -> (F64, F64) {
  opaque
  strip = solve(job, Tolerances(job, design, row).specimen_at(point))
  (strip.rise, strip.drop)
}

pub spec fn RowSurvey.covers(self, travel: (F64, F64)) -> Bool {
  (@worst(:rise).value.is_nan() or travel.0 <= @worst(:rise).value)
    and (@worst(:drop).value.is_nan() or travel.1 <= @worst(:drop).value)
}

pub spec fn RowSurvey.travels_as_far(self, other: RowSurvey) -> Bool {
  @covers((other.worst(:rise).value, other.worst(:drop).value))
}

// Whether a survey's rise and drop are each those of some case.
pub spec fn RowSurvey.travels_in_cases(self, job: Job, design: Design, row: Row) -> Bool {
  (rise, drop) = (@worst(:rise), @worst(:drop))
  identical(rise.value, travel_at(job, design, row, Point { case: rise.point.case }).0)
    and identical(drop.value, travel_at(job, design, row, Point { case: drop.point.case }).1)
}

// It's inline so that the loop over cases has a copy that's made for them.
inline fn survey_strip(
  job: Job,
  design: Design,
  tolerances: Tolerances,
  row: Row,
  point: Point,
) -> RowSurvey {
  proved require identical(tolerances, Tolerances(job, design, row))

  claim result.meets_all(job, design) == is_sound_at(job, design, row, point)
  claim result.covers(travel_at(job, design, row, point))
  claim if point.insets == 0 { result.travels_in_cases(job, design, row) }

  behavior = solve(job, tolerances.specimen_at(point))
  var extremes = [Extreme { value: 0.0, row, point }; figure_count]
  for index, figure in Figure.all { extremes[index].value = figure.value(behavior) }
  RowSurvey { extremes }
}

// This is the search's inner loop. It takes cases and not points, since the compiler then knows
// that none has an inset. With one loop for both, a search takes a tenth longer or more.
pub fn survey_cases(job: Job, design: Design, row: Row, cases: [Case]) -> RowSurvey {
  require cases.size > 0

  claim result.meets_all(job, design)
    == every case in cases { is_sound_at(job, design, row, Point { case }) }
  claim every case in cases { result.covers(travel_at(job, design, row, Point { case })) }
  claim result.travels_in_cases(job, design, row)

  tolerances = Tolerances(job, design, row)
  var survey = survey_strip(job, design, tolerances, row, Point { case: cases[0] })
  for at in 1..cases.size {
    invariant survey.meets_all(job, design)
      == every case in cases[..at] { is_sound_at(job, design, row, Point { case }) }

    survey.merge(survey_strip(job, design, tolerances, row, Point { case: cases[at] }))
  }

  survey
}

// Adds strips from anywhere within the tolerances.
pub fn RowSurvey.include(edit self, job: Job, design: Design, row: Row, points: [Point]) {
  claim @meets_all(job, design)
    == ((old self).meets_all(job, design)
      and every point in points { is_sound_at(job, design, row, point) })
  claim @travels_as_far(old self)

  tolerances = Tolerances(job, design, row)
  for at, point in points {
    invariant @meets_all(job, design)
      == ((old self).meets_all(job, design)
        and every done in points[..at] { is_sound_at(job, design, row, done) })

    @merge(survey_strip(job, design, tolerances, row, point))
  }
}
