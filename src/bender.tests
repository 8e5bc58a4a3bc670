// Compares `solve` with a slow model that uses no neutral axis and no beam formula. The model
// balances the stresses in each cross-section, adds up the curvature along the strip, and finds
// each contact by bisection.
import ./design { Design }
import ./helpers { Notch, between, sample_design, sample_job }
import ./job { Mm }
import ./tolerance { Case, Tolerances }

// In SI units, so that the model shares no conversion with the code.
data Ply { bottom: F64, top: F64, modulus: F64, free: F64 }
data Model { plies: List<Ply>, width: F64, reach: F64, rest: F64 }

fn Model.new(job: Job, strip: Specimen, is_raised: Bool) -> Model {
  shrink = -strip.value(:d31) * 1e-12 * strip.value(:volts)
  var plies = List<Ply>(), bottom = 0.0
  for (mm, gpa, is_driven) in [
    (strip.value(:lower_ceramic), strip.value(:ceramic_modulus), not is_raised),
    (strip.value(:lower_glue), F64(job.glue.modulus_gpa), false),
    (strip.value(:shim), strip.value(:shim_modulus), false),
    (strip.value(:upper_glue), F64(job.glue.modulus_gpa), false),
    (strip.value(:upper_ceramic), strip.value(:ceramic_modulus), is_raised),
  ] {
    free = if is_driven { shrink / (mm / 1e3) } else { 0.0 }
    plies.push(Ply { bottom, top: bottom + mm / 1e3, modulus: gpa * 1e9, free })
    bottom += mm / 1e3
  }

  Model {
    plies,
    width: strip.value(:width) / 1e3,
    reach: strip.value(:reach) / 1e3,
    rest: strip.value(:rest_height) / 1e3,
  }
}

// The integral of E z^power over a ply's thickness.
fn Ply.moment(self, power: Int) -> F64 {
  @modulus * (@top.powi(power + 1) - @bottom.powi(power + 1)) / F64(power + 1)
}

// The strain at the bottom face and the curvature that leave no net force in the section at x, and
// that balance the pin's moment there.
fn Model.section(self, x: F64, newtons: F64) -> (F64, F64) {
  a = @plies.sum(ply => ply.moment(0))
  b = @plies.sum(ply => ply.moment(1))
  d = @plies.sum(ply => ply.moment(2))
  force = @plies.sum(ply => ply.moment(0) * ply.free)
  moment = @plies.sum(ply => ply.moment(1) * ply.free) + newtons * max(@reach - x, 0.0) / @width
  ((d * force - b * moment) / (a * d - b * b), (b * force - a * moment) / (a * d - b * b))
}

fn Model.deflection(self, x: F64, newtons: F64) -> F64 {
  step = x / 200.0
  var total = 0.0
  for slice in 0..200 {
    middle = (F64(slice) + 0.5) * step
    total += @section(middle, newtons).1 * (x - middle) * step
  }

  total
}

fn Model.dot_height(self, newtons: F64) -> F64 { @rest + @deflection(@reach, newtons) }

// The load at which the pin stops rising, given whether it's still pushed back at a height and
// load.
fn Model.balance(self, is_pushed_back: fn(F64, F64) -> Bool) -> F64 {
  var low = 0.0, high = 10.0
  for _ in 0..30 {
    middle = (low + high) / 2.0
    if is_pushed_back(@dot_height(middle), middle) { low = middle } else { high = middle }
  }

  low
}

// The loads that the strip can meet, from none up to a dot that's pressed flat.
fn Model.loads(self, drag: F64) -> [F64; 3] {
  flat = max(@balance((height, _) => height > 0.0), drag)
  [0.0, flat / 2.0, flat]
}

fn Model.peak_microstrain(self, index: Size, drag: F64) -> F64 {
  ply = @plies[index]
  var peak = 0.0
  for newtons in @loads(drag) {
    for along in 0..=20 {
      (base, curvature) = @section(between(0.0, @reach, along), newtons)
      for up in 0..=20 {
        peak = max(peak, (base - curvature * between(ply.bottom, ply.top, up) - ply.free).abs())
      }
    }
  }

  peak * 1e6
}

data Draw { ceramic: Notch, shim: Notch, length: Notch, volts: Notch, press: Notch, case: Case }

fn Draw.build(self) -> (Job, Specimen) {
  var job = sample_job()
  job.finger.press_mn = between(0.0, 200.0, @press)
  design = Design {
    ..sample_design(job),
    ceramic_mm: Mm.units(100 + 15 * @ceramic),
    shim_mm: Mm.units(20 + 15 * @shim),
    length_mm: Mm(60 - 2 * @length),
    volts: 300 - 12 * @volts,
  }

  strip = Tolerances(job, design, 0).specimen(@case)
  (job, strip)
}

test "heights and forces match the slow model" (draw: Draw) {
  (job, strip) = draw.build()
  solved = solve(job, strip)
  up = Model(job, strip, true)

  press = job.finger.press_mn / 1e3
  reading = up.balance((height, newtons) => {
    height > strip.value(:stop_height) / 1e3
      or newtons < 0.003 + min(200.0 * max(height, 0.0), press)
  })

  holding = max(up.balance((height, _) => height > 0.0005) - 0.003, 0.0)
  expect (solved.dot_height - up.dot_height(reading) * 1e3).abs() < 1e-4
  expect (solved.holding_force - holding * 1e3).abs() < 0.01
  expect (solved.lowered_height - Model(job, strip, false).dot_height(0.0) * 1e3).abs() < 1e-4
}

test "strains match the slow model" (draw: Draw) {
  (job, strip) = draw.build()
  solved = solve(job, strip)
  var in_ceramic = 0.0, in_shim = 0.0
  for is_raised in [true, false] {
    model = Model(job, strip, is_raised)
    for ply in [0, 4] {
      in_ceramic = max(in_ceramic, model.peak_microstrain(ply, 0.003))
    }

    in_shim = max(in_shim, model.peak_microstrain(2, 0.003))
  }

  expect (solved.ceramic_strain - in_ceramic).abs() < 0.05
  expect (solved.shim_strain - in_shim).abs() < 0.05
}

test "the rise and the drop are the extremes of every shape that the strip takes" (draw: Draw) {
  (job, strip) = draw.build()
  solved = solve(job, strip)
  var highest = 0.0, lowest = 0.0
  for is_raised in [true, false] {
    model = Model(job, strip, is_raised)
    from_stop = model.balance((height, _) => height > strip.value(:stop_height) / 1e3)
    for newtons in model.loads(0.003) {
      for along in 0..=20 {
        moved = model.deflection(between(0.0, model.reach + 0.0012, along), max(newtons, from_stop))
        highest = max(highest, moved)
        lowest = min(lowest, moved)
      }
    }
  }

  expect (solved.rise - highest * 1e3).abs() < 1e-4
  expect (solved.drop + lowest * 1e3).abs() < 1e-4
}

test "the field is that of the thinner ceramic" {
  job = sample_job()
  only_upper_thick = 1
  only_lower_thick = 16
  strip = Tolerances(job, sample_design(job), 0).specimen(each(only_upper_thick, only_lower_thick))
  expect solve(job, strip).field == 271.6 / 0.24
}
