// The ways in which a strip, as built, can differ from its drawing.
import ./design { Design, Row }
import ./job { Job }
import ./units { Mm, Percent }

// The two ceramics are separate pieces, so they vary apart. One d31 does for both, since only one
// of them is driven at a time.
pub table Factor | label: Str      | unit: Str {
  upper_ceramic  | "upper ceramic" | "mm"
  upper_glue     | "upper glue"    | "mm"
  shim           | "shim"          | "mm"
  lower_glue     | "lower glue"    | "mm"
  lower_ceramic  | "lower ceramic" | "mm"
  width          | "width"         | "mm"
  reach          | "clamp to pin"  | "mm"
  upper_modulus  | "upper modulus" | "GPa"
  shim_modulus   | "shim modulus"  | "GPa"
  lower_modulus  | "lower modulus" | "GPa"
  d31            | "d31"           | "pm/V"
  volts          | "drive"         | "V"
  rest_height    | "rest height"   | "mm"
  stop_height    | "end stop"      | "mm"
}

pub const factor_count = 14
pub const case_count = 1 << factor_count

// A tolerance case has a bit for each factor, which is set if that factor is at its high end.
pub type Case = Int where 0 <= it < case_count

pub fn all_cases() -> List<Case> {
  claim result.size == case_count and every case in 0..case_count { result[case] == case }

  var cases = List<Case>()
  for case in 0..case_count { cases.push(case) }
  cases
}

// Each factor's range is divided into this many steps.
pub const step_count = 1 << inset_bits

const inset_bits = 9

// Any strip within the tolerances. It's a case, with each factor moved in by some steps from its
// end. The steps are packed in one number, since an array here halves the speed of a survey.
pub data Point { case: Case, insets: i128 = 0 }

fn Point.is_high(self, index: Size) -> Bool { ((@case >> index) & 1) == 1 }

fn Point.inset(self, index: Size) -> Int {
  Int((@insets >> (index * inset_bits)) & (step_count - 1))
}

// Moves one factor up or down, as far as the end of its range. The case is then the nearest one.
pub fn Point.moved(self, index: Size, steps: Int) -> Point {
  from = if @is_high(index) { step_count - @inset(index) } else { @inset(index) }
  to = (from + steps).clamp(0, step_count)
  is_high = to > step_count / 2
  inset = if is_high { step_count - to } else { to }
  Point {
    case: (@case & ~(1 << index)) | (Int(is_high) << index),
    insets: @insets ^ (i128(@inset(index) ^ inset) << (index * inset_bits)),
  }
}

// Moves each of these factors to the further end of its range.
pub fn Point.flipped(self, factors: [Factor]) -> Point {
  var point = self
  for factor in factors {
    point = point.moved(Int(factor), if @is_high(Int(factor)) { -step_count } else { step_count })
  }

  point
}

// The strip as it's drawn, with each factor in the middle of its range.
pub const nominal = middle_point()

fn middle_point() -> Point {
  var point = Point { case: 0 }
  for index in 0..factor_count { point = point.moved(index, step_count / 2) }
  point
}

pub data Band { low: F64, high: F64 }

fn plus_or_minus(middle: Mm, tolerance: Mm) -> Band {
  Band { low: F64(middle - tolerance), high: F64(middle + tolerance) }
}

fn within_percent(middle: F64, percent: Percent) -> Band {
  // Dividing last keeps 200 V + 10% at exactly 220 V, which matters if that's the limit.
  Band { low: middle * (100.0 - percent) / 100.0, high: middle * (100.0 + percent) / 100.0 }
}

fn band(job: Job, design: Design, row: Row, factor: Factor) -> Band {
  ceramic = design.ceramic.material()
  match factor {
    :upper_ceramic | :lower_ceramic =>
      plus_or_minus(design.ceramic_mm, ceramic.thickness_tolerance_mm)
    :upper_glue | :lower_glue =>
      plus_or_minus(job.glue.thickness_mm, job.glue.thickness_tolerance_mm)
    :shim => plus_or_minus(design.shim_mm, design.shim.thickness_tolerance_mm)
    :width => plus_or_minus(job.cut.width_mm, job.cut.width_tolerance_mm)
    :reach => plus_or_minus(design.reach(job, row), job.cut.length_tolerance_mm)
    :upper_modulus | :lower_modulus =>
      within_percent(ceramic.modulus_gpa, ceramic.modulus_tolerance_percent)
    :shim_modulus => within_percent(design.shim.modulus_gpa, design.shim.modulus_tolerance_percent)
    :d31 => within_percent(design.ceramic.d31_pm_per_v, design.ceramic.d31_tolerance_percent)
    :volts => within_percent(F64(design.volts), job.supply.tolerance_percent)
    :rest_height => plus_or_minus(job.pin.rest_height_mm, job.pin.rest_tolerance_mm)
    :stop_height => plus_or_minus(job.pin.stop_height_mm, job.pin.stop_tolerance_mm)
  }
}

// One strip as built, with a value for each factor.
pub data Specimen { values: [F64; factor_count] }

pub fn Specimen.value(self, factor: Factor) -> F64 { @values[Int(factor)] }

// The range of each factor, for the strips of one row.
pub data Tolerances { bands: [Band; factor_count] }

pub fn Tolerances.new(job: Job, design: Design, row: Row) -> Tolerances {
  var bands = [Band { low: 0.0, high: 0.0 }; factor_count]
  for index, factor in Factor.all { bands[index] = band(job, design, row, factor) }
  Tolerances { bands }
}

// The factors that have any tolerance.
pub fn Tolerances.free_factors(self) -> List<Factor> {
  Factor.all.filter(factor => @bands[Int(factor)].low < @bands[Int(factor)].high)
}

pub fn Tolerances.specimen(self, case: Case) -> Specimen {
  var values = [0.0; factor_count]
  for index, range in @bands {
    values[index] = if ((case >> index) & 1) == 1 { range.high } else { range.low }
  }

  Specimen { values }
}

// A search solves millions of cases. This is inline so that they go straight to `specimen`.
pub inline fn Tolerances.specimen_at(self, point: Point) -> Specimen {
  if point.insets == 0 { return @specimen(point.case) }

  var values = [0.0; factor_count]
  for index, range in @bands {
    inward = (range.high - range.low) * (F64(point.inset(index)) / F64(step_count))
    values[index] = if point.is_high(index) { range.high - inward } else { range.low + inward }
  }

  Specimen { values }
}
