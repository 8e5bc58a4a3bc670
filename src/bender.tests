// Compares `solve` with a slow model that uses no neutral axis and no beam formula. The model
// balances the stresses in each cross-section, adds up the curvature along the strip, and finds
// each contact by bisection.
import ./design { Design, Row }
import ./helpers { Notch, Workshop, between, sample_design, sample_job }
import ./tolerance { Case, Tolerances, case_count }
import ./units { Mm }

// In SI units, so that the model shares no conversion with the code.
data Ply { bottom: F64, top: F64, modulus: F64, free: F64 }
data Model { plies: List<Ply>, width: F64, reach: F64, rest: F64 }

fn Model.new(job: Job, strip: Specimen, is_raised: Bool) -> Model {
  shrink = -strip.value(:d31) * 1e-12 * strip.value(:volts)
  var plies = List<Ply>(), bottom = 0.0
  for (mm, gpa, is_driven) in [
    (strip.value(:lower_ceramic), strip.value(:lower_modulus), not is_raised),
    (strip.value(:lower_glue), F64(job.glue.modulus_gpa), false),
    (strip.value(:shim), strip.value(:shim_modulus), false),
    (strip.value(:upper_glue), F64(job.glue.modulus_gpa), false),
    (strip.value(:upper_ceramic), strip.value(:upper_modulus), is_raised),
  ] {
    free = if is_driven { shrink / (mm / 1e3) } else { 0.0 }
    plies.push(Ply { bottom, top: bottom + mm / 1e3, modulus: gpa * 1e9, free })
    bottom += mm / 1e3
  }

  Model {
    plies,
    width: strip.value(:width) / 1e3,
    reach: strip.value(:reach) / 1e3,
    rest: strip.value(:rest_height) / 1e3,
  }
}

// The integral of E z^power over a ply's thickness.
fn Ply.moment(self, power: Int) -> F64 {
  @modulus * (@top.powi(power + 1) - @bottom.powi(power + 1)) / F64(power + 1)
}

// The strain at the bottom face and the curvature that leave no net force in the section at x, and
// that balance the pin's moment there.
fn Model.section(self, x: F64, newtons: F64) -> (F64, F64) {
  a = @plies.sum(ply => ply.moment(0))
  b = @plies.sum(ply => ply.moment(1))
  d = @plies.sum(ply => ply.moment(2))
  force = @plies.sum(ply => ply.moment(0) * ply.free)
  moment = @plies.sum(ply => ply.moment(1) * ply.free) + newtons * max(@reach - x, 0.0) / @width
  ((d * force - b * moment) / (a * d - b * b), (b * force - a * moment) / (a * d - b * b))
}

// Simpson's rule, on each side of the pin, since the curvature has a kink there.
fn Model.deflection(self, x: F64, newtons: F64) -> F64 {
  var total = 0.0
  for (from, to) in [(0.0, min(x, @reach)), (min(x, @reach), x)] {
    for along in 0..=20 {
      at = between(from, to, along)
      weight = if along is 0 | 20 { 1.0 } else if along % 2 == 1 { 4.0 } else { 2.0 }
      total += weight * @section(at, newtons).1 * (x - at) * (to - from) / 60.0
    }
  }

  total
}

fn Model.dot_height(self, newtons: F64) -> F64 { @rest + @deflection(@reach, newtons) }

// The load at which the pin stops rising, given whether it's still pushed back at a height and
// load.
fn Model.balance(self, is_pushed_back: fn(F64, F64) -> Bool) -> F64 {
  var low = 0.0, high = 1000.0
  for _ in 0..50 {
    middle = (low + high) / 2.0
    if is_pushed_back(@dot_height(middle), middle) { low = middle } else { high = middle }
  }

  low
}

// The loads that the strip can meet, from none up to a dot that's pressed flat.
fn Model.loads(self, drag: F64) -> [F64; 3] {
  flat = max(@balance((height, _) => height > 0.0), drag)
  [0.0, flat / 2.0, flat]
}

fn Model.peak_microstrain(self, index: Size, drag: F64) -> F64 {
  ply = @plies[index]
  var peak = 0.0
  for newtons in @loads(drag) {
    for along in 0..=20 {
      (base, curvature) = @section(between(0.0, @reach, along), newtons)
      for up in 0..=20 {
        peak = max(peak, (base - curvature * between(ply.bottom, ply.top, up) - ply.free).abs())
      }
    }
  }

  peak * 1e6
}

fn check_heights_and_forces(job: Job, strip: Specimen) {
  solved = solve(job, strip)
  up = Model(job, strip, true)

  (drag, press) = (job.pin.drag_mn / 1e3, job.finger.press_mn / 1e3)
  reading = up.balance((height, newtons) => {
    height > strip.value(:stop_height) / 1e3
      or newtons < drag + min(job.finger.stiffness_mn_per_mm * max(height, 0.0), press)
  })

  readable = F64(job.reading.min_height_mm)
  at_readable = up.balance((height, _) => min(height * 1e3, strip.value(:stop_height)) >= readable)
  expect (solved.dot_height - up.dot_height(reading) * 1e3).abs() < 1e-4
  expect (solved.holding_force - max(at_readable - drag, 0.0) * 1e3).abs() < 0.01
  expect (solved.lowered_height - Model(job, strip, false).dot_height(0.0) * 1e3).abs() < 1e-4
}

fn check_strains(job: Job, strip: Specimen) {
  solved = solve(job, strip)
  drag = job.pin.drag_mn / 1e3
  var in_ceramic = 0.0, in_shim = 0.0
  for is_raised in [true, false] {
    model = Model(job, strip, is_raised)
    for ply in [0, 4] {
      in_ceramic = max(in_ceramic, model.peak_microstrain(ply, drag))
    }

    in_shim = max(in_shim, model.peak_microstrain(2, drag))
  }

  expect (solved.ceramic_strain - in_ceramic).abs() < 0.05
  expect (solved.shim_strain - in_shim).abs() < 0.05
}

// The greatest value from 0 to `end`, found on finer and finer grids.
fn greatest(end: F64, value_at: fn(F64) -> F64) -> F64 {
  var from = 0.0, to = end, best = 0.0
  for _ in 0..3 {
    for along in 0..=20 {
      at = between(from, to, along)
      if value_at(at) > value_at(best) { best = at }
    }

    step = (to - from) / 20.0
    from = max(best - step, 0.0)
    to = min(best + step, end)
  }

  value_at(best)
}

// The rise and the drop are the extremes of every shape that the strip takes.
fn check_travel(job: Job, strip: Specimen) {
  solved = solve(job, strip)
  tip = (strip.value(:reach) + F64(job.cut.overhang_mm) + F64(job.cut.length_tolerance_mm)) / 1e3
  var rise = 0.0, drop = 0.0
  for is_raised in [true, false] {
    model = Model(job, strip, is_raised)
    from_stop = model.balance((height, _) => height > strip.value(:stop_height) / 1e3)
    for newtons in model.loads(job.pin.drag_mn / 1e3) {
      rise = max(rise, greatest(tip, x => model.deflection(x, max(newtons, from_stop))))
      drop = max(drop, greatest(tip, x => -model.deflection(x, max(newtons, from_stop))))
    }
  }

  // No part of a strip can get further from the clamp than the strip is long.
  expect (solved.rise - min(rise, tip) * 1e3).abs() < 1e-4
  expect (solved.drop - min(drop, tip) * 1e3).abs() < 1e-4
}

fn check_against_model(job: Job, design: Design, row: Row, case: Case) {
  strip = Tolerances(job, design, row).specimen(case)
  check_heights_and_forces(job, strip)
  check_strains(job, strip)
  check_travel(job, strip)
}

data Draw { ceramic: Notch, shim: Notch, length: Notch, volts: Notch, press: Notch, case: Case }

test "strips of the sample's materials match the slow model" (draw: Draw) {
  var job = sample_job()
  job.finger.press_mn = between(0.0, 200.0, draw.press)
  design = Design {
    ..sample_design(job),
    ceramic_mm: Mm.units(100 + 15 * draw.ceramic),
    shim_mm: Mm.units(20 + 15 * draw.shim),
    length_mm: Mm(60 - 2 * draw.length),
    volts: 300 - 12 * draw.volts,
  }

  check_against_model(job, design, 0, draw.case)
}

test "strips of any job and row match the slow model" (workshop: Workshop, row: Row, case: Case) {
  job = workshop.job()
  check_against_model(job, workshop.design(job), row, case)
}

test "a sunken rest height, a heavy pin and a soft shim match the slow model" {
  var job = sample_job()
  job.pin.rest_height_mm = each(Mm(0.35), 0, -0.3, -3)
  job.pin.drag_mn = each(0.0, 3.0, 400.0)
  job.shims[0].modulus_gpa = each(105.0, 0.01)
  check_against_model(job, sample_design(job), each(0, 3), each(0, case_count - 1))
}

test "a lopsided strip that's pressed flat sags lowest between its clamp and its pin" {
  var job = sample_job()
  job.ceramics[1].material().thickness_tolerance_mm = 0.14
  job.shims[0].modulus_gpa = 1.0
  job.pin.rest_height_mm = 0.25
  job.pin.drag_mn = 0.0
  only_lower_thick = 16
  design = Design { ..sample_design(job), ceramic_mm: 0.15 }
  check_against_model(job, design, 0, only_lower_thick)
}

test "the field is that of the thinner ceramic" {
  job = sample_job()
  only_upper_thick = 1
  only_lower_thick = 16
  strip = Tolerances(job, sample_design(job), 0).specimen(each(only_upper_thick, only_lower_thick))
  expect solve(job, strip).field == 271.6 / 0.24
}

test "a strip's strains are the highest readings of its gauges" (workshop: Workshop, case: Case) {
  job = workshop.job()
  strip = Tolerances(job, workshop.design(job), 0).specimen(case)
  solved = solve(job, strip)
  for (is_shim, strain) in [(true, solved.shim_strain), (false, solved.ceramic_strain)] {
    on_layer = gauges().filter(gauge => (gauge.layer == shim) == is_shim)
    expect on_layer.map(gauge => gauge.reading(job, strip)).max() == strain
  }
}
