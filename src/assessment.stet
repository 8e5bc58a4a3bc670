// Tries a design in its tolerance cases and between them, and decides whether it passes.
import ./bender { Behavior, gauges, solve }
import ./climb { highest_peak, only_peak }
import ./design { Design, Row, row_count }
import ./job { Job, Mm }
import ./limits { Dimension, Measure }
import ./stack { Distance, Dot, Stack, Travel, max_travel }
import ./tolerance { Case, Point, Tolerances, all_cases, case_count, nominal }

// The worst value of a measure, and where it occurs.
pub data Extreme { value: F64, row: Row, point: Point }

// The worst that a row's strips do. There's an extreme for each Measure.
pub data RowSurvey { extremes: [Extreme; 7], rise: Extreme, drop: Extreme }

pub fn RowSurvey.worst(self, measure: Measure) -> Extreme { @extremes[Int(measure)] }

// The few cases that gave this survey its extremes, or that are nearest to them.
pub fn RowSurvey.deciding_cases(self) -> List<Case> {
  var cases = List<Case>()
  for extreme in @extremes[..] + [@rise, @drop] { cases.push_unique(extreme.point.case) }
  cases
}

// These keep a NaN, so that it can't hide behind a good case.
fn lesser(a: Extreme, b: Extreme) -> Extreme {
  if a.value.is_nan() or a.value <= b.value { a } else { b }
}

fn greater(a: Extreme, b: Extreme) -> Extreme {
  if a.value.is_nan() or a.value >= b.value { a } else { b }
}

fn worse(measure: Measure, a: Extreme, b: Extreme) -> Extreme {
  if measure.is_minimum { lesser(a, b) } else { greater(a, b) }
}

// The multiplication can round either way, so `ceil` alone could come out short.
fn round_up(mm: F64) -> Distance {
  claim F64(result - 0.001) < mm <= F64(result)

  micrometres = (mm * 1000.0).round().to_int(0, max_travel.units - 1)
    else panic("a travel is within a strip's length")
  nearest = Mm.units(micrometres)
  if F64(nearest) >= mm { nearest } else { nearest + 0.001 }
}

fn RowSurvey.travel(self) -> Travel {
  claim F64(result.rise) >= @rise.value and F64(result.drop) >= @drop.value
  claim F64(result.rise - 0.001) < @rise.value and F64(result.drop - 0.001) < @drop.value

  Travel { rise: round_up(@rise.value), drop: round_up(@drop.value) }
}

// A survey of just one strip.
fn RowSurvey.new(behavior: Behavior, row: Row, point: Point) -> RowSurvey {
  var extremes = [Extreme { value: 0.0, row, point }; 7]
  for index, measure in Measure.all { extremes[index].value = measure.value(behavior) }

  RowSurvey {
    extremes,
    rise: Extreme { value: behavior.rise, row, point },
    drop: Extreme { value: behavior.drop, row, point },
  }
}

fn RowSurvey.merge(edit self, other: RowSurvey) {
  for index, measure in Measure.all {
    @extremes[index] = worse(measure, @extremes[index], other.extremes[index])
  }

  @rise = greater(@rise, other.rise)
  @drop = greater(@drop, other.drop)
}

// The requirements on one strip, written out apart from the tables in limits.stet.
spec fn is_sound(job: Job, design: Design, strip: Behavior) -> Bool {
  strip.dot_height >= F64(job.reading.min_height_mm)
    and strip.holding_force >= job.reading.min_holding_force_mn
    and strip.lowered_height <= 0.0
    and strip.ceramic_strain <= design.ceramic.sheet.value.max_microstrain
    and strip.shim_strain <= design.shim.max_microstrain
    and strip.field <= design.ceramic.max_field_v_per_mm
    and strip.volts <= F64(job.supply.max_volts)
}

spec fn RowSurvey.meets_all(self, job: Job, design: Design) -> Bool {
  every measure: Measure {
    measure.meets(@worst(measure).value, measure.limit(job, design))
  }
}

spec fn is_sound_in(job: Job, design: Design, row: Row, case: Case) -> Bool {
  opaque
  is_sound(job, design, solve(job, Tolerances(job, design, row).specimen(case)))
}

spec fn is_sound_at(job: Job, design: Design, row: Row, point: Point) -> Bool {
  opaque
  is_sound(job, design, solve(job, Tolerances(job, design, row).specimen_at(point)))
}

spec fn travel_in(job: Job, design: Design, row: Row, case: Case) -> (F64, F64) {
  opaque
  strip = solve(job, Tolerances(job, design, row).specimen(case))
  (strip.rise, strip.drop)
}

spec fn RowSurvey.covers(self, travel: (F64, F64)) -> Bool {
  (@rise.value.is_nan() or travel.0 <= @rise.value)
    and (@drop.value.is_nan() or travel.1 <= @drop.value)
}

spec fn RowSurvey.travels_as_far(self, other: RowSurvey) -> Bool {
  @covers((other.rise.value, other.drop.value))
}

// Whether a survey's rise and drop are each those of some case.
spec fn RowSurvey.travels_in_cases(self, job: Job, design: Design, row: Row) -> Bool {
  identical(@rise.value, travel_in(job, design, row, @rise.point.case).0)
    and identical(@drop.value, travel_in(job, design, row, @drop.point.case).1)
}

// Whether a travel in whole micrometres is at least the solved one.
spec fn allows(room: Travel, travel: (F64, F64)) -> Bool {
  travel.0 <= F64(room.rise) and travel.1 <= F64(room.drop)
}

fn survey_case(
  job: Job,
  design: Design,
  tolerances: Tolerances,
  row: Row,
  case: Case,
) -> RowSurvey {
  proved require identical(tolerances, Tolerances(job, design, row))

  claim result.meets_all(job, design) == is_sound_in(job, design, row, case)
  claim result.covers(travel_in(job, design, row, case))
  claim result.travels_in_cases(job, design, row)

  RowSurvey(solve(job, tolerances.specimen(case)), row, Point { case })
}

fn survey_row(job: Job, design: Design, row: Row, cases: [Case]) -> RowSurvey {
  require cases.size > 0

  claim result.meets_all(job, design) == every case in cases { is_sound_in(job, design, row, case) }
  claim every case in cases { result.covers(travel_in(job, design, row, case)) }
  claim result.travels_in_cases(job, design, row)

  tolerances = Tolerances(job, design, row)
  var survey = survey_case(job, design, tolerances, row, cases[0])
  for at in 1..cases.size {
    invariant survey.meets_all(job, design)
      == every case in cases[..at] { is_sound_in(job, design, row, case) }

    survey.merge(survey_case(job, design, tolerances, row, cases[at]))
  }

  survey
}

fn solve_at(job: Job, tolerances: Tolerances, point: Point) -> Behavior {
  solve(job, tolerances.specimen_at(point))
}

fn survey_point(job: Job, design: Design, row: Row, point: Point) -> RowSurvey {
  claim result.meets_all(job, design) == is_sound_at(job, design, row, point)

  RowSurvey(solve_at(job, Tolerances(job, design, row), point), row, point)
}

// The worst points that can be found between a survey's cases.
fn peaks(job: Job, design: Design, row: Row, survey: RowSurvey) -> List<Point> {
  tolerances = Tolerances(job, design, row)
  free = tolerances.free_factors()

  // A strip can be strained most where it's weakest, so each worst case is a hint for the others.
  var hints = survey.deciding_cases().map(case => Point { case })

  // The gauge that reads highest hides the others' slopes from a climb, so each is climbed alone.
  strained = gauges().map(gauge => {
    only_peak(free, point => gauge.reading(job, tolerances.specimen_at(point)))
  })

  for strain in [Measure.ceramic_strain, :shim_strain] {
    worst = strained.max_by(point => strain.value(solve_at(job, tolerances, point)))
    hints.push(worst else panic("there's always a gauge"))
  }

  // The voltage and the field only grow toward one end of a tolerance, so they're worst in a case.
  // Any figure that depends on how the strip bends can peak between them.
  peaked = Measure.all.filter(measure => measure is not :field | :volts)
  var points = peaked.map(measure => {
    highest_peak(survey.worst(measure).point, hints, free, point => {
      measure.badness(solve_at(job, tolerances, point))
    })
  })

  points.push(
    highest_peak(survey.rise.point, hints, free, point => solve_at(job, tolerances, point).rise)
  )
  points.push(
    highest_peak(survey.drop.point, hints, free, point => solve_at(job, tolerances, point).drop)
  )
  points
}

fn survey_further(
  job: Job,
  design: Design,
  row: Row,
  so_far: RowSurvey,
  points: [Point],
) -> RowSurvey {
  claim result.meets_all(job, design)
    == (so_far.meets_all(job, design)
      and every point in points { is_sound_at(job, design, row, point) })
  claim result.travels_as_far(so_far)

  var survey = so_far
  for at, point in points {
    invariant survey.meets_all(job, design)
      == (so_far.meets_all(job, design)
        and every done in points[..at] { is_sound_at(job, design, row, done) })

    survey.merge(survey_point(job, design, row, point))
  }

  survey
}

// What a row has to do for its design to pass.
spec fn is_sound_row(job: Job, design: Design, row: Row) -> Bool {
  is_sound_at(job, design, row, nominal)
    and every case in 0..case_count { is_sound_in(job, design, row, case) }
}

// Whether every strip that a climb ends on is sound, whichever figure it was climbed for.
spec fn has_sound_peaks(job: Job, design: Design, row: Row) -> Bool {
  opaque
  if all_cases() returns cases and survey_row(job, design, row, cases) returns corners {
    if peaks(job, design, row, corners) returns points {
      every point in points { is_sound_at(job, design, row, point) }
    }
  }
}

// Tries every case, the nominal strip, and the peaks between them.
fn survey_throughout(job: Job, design: Design, row: Row) -> RowSurvey {
  claim if result.meets_all(job, design) { is_sound_row(job, design, row) }
  claim if result.meets_all(job, design) { has_sound_peaks(job, design, row) }
  claim if is_sound_row(job, design, row)
      and every point: Point { is_sound_at(job, design, row, point) } {
    result.meets_all(job, design)
  }

  claim every case in 0..case_count { result.covers(travel_in(job, design, row, case)) }

  corners = survey_row(job, design, row, all_cases())
  points = peaks(job, design, row, corners) + [nominal]
  prove corners.meets_all(job, design)
    == every case in 0..case_count { is_sound_in(job, design, row, case) }
  survey_further(job, design, row, corners, points)
}

pub type Assessment {
  pub readonly job: read Job,
  pub readonly design: Design,
  pub readonly rows: [RowSurvey; row_count],
  pub readonly travels: [Travel; row_count],
  pub readonly stack: Stack,
}
  // Rounding a travel to micrometres never shortens it, and adds less than one.
  claim every row in 0..row_count {
    allows(@travels[row], (@rows[row].rise.value, @rows[row].drop.value))
      and F64(@travels[row].rise - 0.001) < @rows[row].rise.value
      and F64(@travels[row].drop - 0.001) < @rows[row].drop.value
  }
  claim @stack.has_size_for(@job, @design, @travels)

fn Assessment.new(job: Job, design: Design, take rows: [RowSurvey; row_count]) -> Assessment {
  travels = [rows[0].travel(), rows[1].travel(), rows[2].travel(), rows[3].travel()]
  Assessment { job, design, rows, travels, stack: Stack(job, design, travels) }
}

// With only some of the cases, a design can look better than it is, but never worse.
pub fn assess_cases(job: Job, design: Design, cases: [Case]) -> Assessment {
  claim identical(result.job, job) and identical(result.design, design)
  claim every row in 0..row_count {
    result.rows[row].meets_all(job, design)
      == every case in cases { is_sound_in(job, design, row, case) }
  }

  claim every row in 0..row_count { result.rows[row].travels_in_cases(job, design, row) }

  Assessment(job, design, [
    survey_row(job, design, 0, cases),
    survey_row(job, design, 1, cases),
    survey_row(job, design, 2, cases),
    survey_row(job, design, 3, cases),
  ])
}

spec fn is_within_cell(job: Job, stack: Stack) -> Bool {
  stack.depth <= job.cell.max_depth_mm
    and stack.width <= job.cell.width_mm
    and stack.height <= job.cell.max_height_mm
}

pub fn assess(job: Job, design: Design) -> Assessment {
  claim identical(result.job, job) and identical(result.design, design)

  // A design passes only if its stack fits, and every row is sound as drawn and in every case.
  claim if result.passes() {
    is_within_cell(job, result.stack)
      and every row in 0..row_count { is_sound_row(job, design, row) }
  }

  // Nor does it pass if a climb finds a strip between the cases that isn't sound.
  claim if result.passes() {
    every row in 0..row_count { has_sound_peaks(job, design, row) }
  }

  // It fails only if its stack doesn't fit, or some strip within the tolerances isn't sound.
  claim if is_within_cell(job, result.stack) and every row in 0..row_count {
    is_sound_row(job, design, row) and every point: Point { is_sound_at(job, design, row, point) }
  } {
    result.passes()
  }

  // Each strip has room for its travel in every case.
  claim every strip in result.stack.strips {
    strip.has_room(job, design, result.travels[strip.dot.row])
  }

  claim every row in 0..row_count {
    every case in 0..case_count {
      allows(result.travels[row], travel_in(job, design, row, case))
    }
  }

  // Each pin has room under its dot, and stands on its own strip.
  claim result.stack.clearance == job.cell.clearance_mm
  claim every strip in result.stack.strips {
    strip.has_room_for_pin(job, design) and strip.is_under_pin(job, design)
  }

  Assessment(job, design, [
    survey_throughout(job, design, 0),
    survey_throughout(job, design, 1),
    survey_throughout(job, design, 2),
    survey_throughout(job, design, 3),
  ])
}

pub fn Assessment.worst(self, measure: Measure) -> Extreme {
  var extreme = @rows[0].worst(measure)
  for row in @rows[1..] { extreme = worse(measure, extreme, row.worst(measure)) }
  extreme
}

pub fn Assessment.meets(self, measure: Measure) -> Bool {
  measure.meets(@worst(measure).value, measure.limit(@job, @design))
}

// The dots whose strips break a measure's limit.
pub fn Assessment.failing_dots(self, measure: Measure) -> List<Dot> {
  claim every dot: Dot {
    result.has(dot)
      != measure.meets(@rows[dot.row].worst(measure).value, measure.limit(@job, @design))
  }

  // A limit that's missed always has a dot to show for it, and one that's met never does.
  claim result.is_empty() == @meets(measure)

  limit = measure.limit(@job, @design)
  Dot.all.filter(dot => not measure.meets(@rows[dot.row].worst(measure).value, limit))
}

pub fn Assessment.fits(self, dimension: Dimension) -> Bool {
  dimension.size(@stack) <= dimension.limit(@job)
}

pub fn Assessment.passes(self) -> Bool {
  claim result
    == (@fits(:depth)
      and @fits(:width)
      and @fits(:height)
      and every row in 0..row_count { @rows[row].meets_all(@job, @design) })

  Measure.all.all(measure => @meets(measure)) and Dimension.all.all(dimension => @fits(dimension))
}

proof fn rounding_keeps_order(less: Distance, more: Distance) {
  require F64(less - 0.001) < F64(more)

  claim less <= more
}

proof fn row_needs_no_more_room(
  job: Job,
  design: Design,
  whole: Assessment,
  part: Assessment,
  row: Row,
) {
  require part.rows[row].travels_in_cases(job, design, row)
  require every case in 0..case_count {
    allows(whole.travels[row], travel_in(job, design, row, case))
  }

  claim part.travels[row].rise <= whole.travels[row].rise
    and part.travels[row].drop <= whole.travels[row].drop

  (less, more) = (part.travels[row], whole.travels[row])
  rounding_keeps_order(less.rise, more.rise)
  rounding_keeps_order(less.drop, more.drop)
}

// A design that passes in full passes in any of its cases, in a stack that's no higher.
pub proof fn some_cases_are_kinder(job: Job, design: Design, cases: [Case]) {
  claim if assess(job, design) returns whole {
    if assess_cases(job, design, cases) returns part {
      part.stack.depth == whole.stack.depth
        and part.stack.height <= whole.stack.height
        and if whole.passes() { part.passes() }
    }
  }

  if assess(job, design) returns whole and assess_cases(job, design, cases) returns part {
    row_needs_no_more_room(job, design, whole, part, 0)
    row_needs_no_more_room(job, design, whole, part, 1)
    row_needs_no_more_room(job, design, whole, part, 2)
    row_needs_no_more_room(job, design, whole, part, 3)
  }
}
