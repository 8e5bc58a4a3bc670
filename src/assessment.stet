// Puts a design's four rows in a stack, and decides whether it passes.
import ./design { Design, row_count }
import ./job { Job }
import ./limits { Dimension, Measure }
import ./peaks { has_sound_peaks, is_sound_row, survey_throughout }
import ./stack { Distance, Dot, Stack, Travel, max_travel }
import ./survey { Extreme, RowSurvey, is_sound_at, survey_cases, travel_at, worse }
import ./tolerance { Case, Point, case_count }
import ./units { Mm }

// The multiplication can round either way, so `ceil` alone could come out short.
fn round_up(mm: F64) -> Distance {
  claim F64(result - 0.001) < mm <= F64(result)

  micrometres = (mm * 1000.0).round().to_int(0, max_travel.units - 1)
    else panic("a travel is within a strip's length")
  nearest = Mm.units(micrometres)
  if F64(nearest) >= mm { nearest } else { nearest + 0.001 }
}

fn room_to_travel(survey: RowSurvey) -> Travel {
  claim F64(result.rise) >= survey.worst(:rise).value
    and F64(result.drop) >= survey.worst(:drop).value
  claim F64(result.rise - 0.001) < survey.worst(:rise).value
    and F64(result.drop - 0.001) < survey.worst(:drop).value

  Travel { rise: round_up(survey.worst(:rise).value), drop: round_up(survey.worst(:drop).value) }
}

// Whether a travel in whole micrometres is at least the solved one.
pub spec fn allows(room: Travel, travel: (F64, F64)) -> Bool {
  travel.0 <= F64(room.rise) and travel.1 <= F64(room.drop)
}

pub type Assessment {
  pub readonly job: read Job,
  pub readonly design: Design,
  pub readonly rows: [RowSurvey; row_count],
  pub readonly travels: [Travel; row_count],
  pub readonly stack: Stack,
}
  // Rounding a travel to micrometres never shortens it, and adds less than one.
  claim every row in 0..row_count {
    allows(@travels[row], (@rows[row].worst(:rise).value, @rows[row].worst(:drop).value))
      and F64(@travels[row].rise - 0.001) < @rows[row].worst(:rise).value
      and F64(@travels[row].drop - 0.001) < @rows[row].worst(:drop).value
  }
  claim @stack.has_size_for(@job, @design, @travels)

fn Assessment.new(job: Job, design: Design, take rows: [RowSurvey; row_count]) -> Assessment {
  travels = [
    room_to_travel(rows[0]),
    room_to_travel(rows[1]),
    room_to_travel(rows[2]),
    room_to_travel(rows[3]),
  ]
  Assessment { job, design, rows, travels, stack: Stack(job, design, travels) }
}

// With only some of the cases, a design can look better than it is, but never worse.
pub fn assess_cases(job: Job, design: Design, cases: [Case]) -> Assessment {
  claim identical(result.job, job) and identical(result.design, design)
  claim every row in 0..row_count {
    result.rows[row].meets_all(job, design)
      == every case in cases { is_sound_at(job, design, row, Point { case }) }
  }

  claim every row in 0..row_count { result.rows[row].travels_in_cases(job, design, row) }

  Assessment(job, design, [
    survey_cases(job, design, 0, cases),
    survey_cases(job, design, 1, cases),
    survey_cases(job, design, 2, cases),
    survey_cases(job, design, 3, cases),
  ])
}

spec fn is_within_cell(job: Job, stack: Stack) -> Bool {
  stack.depth <= job.cell.max_depth_mm
    and stack.width <= job.cell.width_mm
    and stack.height <= job.cell.max_height_mm
}

pub fn assess(job: Job, design: Design) -> Assessment {
  claim identical(result.job, job) and identical(result.design, design)

  // A design passes only if its stack fits, and every row is sound as drawn and in every case.
  claim if result.passes() {
    is_within_cell(job, result.stack)
      and every row in 0..row_count { is_sound_row(job, design, row) }
  }

  // Nor does it pass if a climb finds a strip between the cases that isn't sound.
  claim if result.passes() {
    every row in 0..row_count { has_sound_peaks(job, design, row) }
  }

  // It fails only if its stack doesn't fit, or some strip within the tolerances isn't sound.
  claim if is_within_cell(job, result.stack) and every row in 0..row_count {
    is_sound_row(job, design, row) and every point: Point { is_sound_at(job, design, row, point) }
  } {
    result.passes()
  }

  // Each strip has room for its travel in every case.
  claim every strip in result.stack.strips {
    strip.has_room(job, design, result.travels[strip.dot.row])
  }

  claim every row in 0..row_count {
    every case in 0..case_count {
      allows(result.travels[row], travel_at(job, design, row, Point { case }))
    }
  }

  // Each pin has room under its dot, and stands on its own strip.
  claim result.stack.clearance == job.cell.clearance_mm
  claim every strip in result.stack.strips {
    strip.has_room_for_pin(job, design) and strip.is_under_pin(job, design)
  }

  Assessment(job, design, [
    survey_throughout(job, design, 0),
    survey_throughout(job, design, 1),
    survey_throughout(job, design, 2),
    survey_throughout(job, design, 3),
  ])
}

pub fn Assessment.worst(self, measure: Measure) -> Extreme {
  var extreme = @rows[0].worst(measure.figure)
  for row in @rows[1..] {
    extreme = worse(measure.figure, extreme, row.worst(measure.figure))
  }

  extreme
}

pub fn Assessment.meets(self, measure: Measure) -> Bool {
  measure.meets(@worst(measure).value, measure.limit(@job, @design))
}

// The dots whose strips break a measure's limit.
pub fn Assessment.failing_dots(self, measure: Measure) -> List<Dot> {
  claim every dot: Dot {
    result.has(dot)
      != measure.meets(@rows[dot.row].worst(measure.figure).value, measure.limit(@job, @design))
  }

  // A limit that's missed always has a dot to show for it, and one that's met never does.
  claim result.is_empty() == @meets(measure)

  limit = measure.limit(@job, @design)
  Dot.all.filter(dot => not measure.meets(@rows[dot.row].worst(measure.figure).value, limit))
}

pub fn Assessment.fits(self, dimension: Dimension) -> Bool {
  dimension.size(@stack) <= dimension.limit(@job)
}

pub fn Assessment.passes(self) -> Bool {
  claim result
    == (@fits(:depth)
      and @fits(:width)
      and @fits(:height)
      and every row in 0..row_count { @rows[row].meets_all(@job, @design) })

  Measure.all.all(measure => @meets(measure)) and Dimension.all.all(dimension => @fits(dimension))
}
