// Helpers that several modules' tests share.
import ./design { Design }
import ./input { InvalidInput }
import ./job { Cut, Finger, Glue, Job, Pin, Reading, parse_job }
import ./material { Material }
import ./order { Order, parse_order }
import ./units { Mm }

pub const sample_text: Str = embed "../examples/library.json"

pub fn sample_job() -> Job { parse_job(sample_text) }

pub const sample_order_text: Str = embed "../examples/order.json"

pub fn sample_order() -> Order { parse_order(sample_order_text, sample_job()) }

// Says why some input is refused, or "accepted" if it isn't.
pub fn refusal<T>(read_input: fn() -> T fails InvalidInput) -> Text {
  _ = read_input() catch e { return e.message }
  "accepted"
}

// Whether two numbers are the same but for rounding.
pub fn is_close(actual: F64, expected: F64) -> Bool {
  (actual - expected).abs() <= 1e-9 * expected.abs() + 1e-12
}

// A generated position in a range.
pub type Notch = Int where 0 <= it <= 20

pub fn between(low: F64, high: F64, notch: Notch) -> F64 { low + (high - low) * F64(notch) / 20.0 }

// PZT-5H on brass.
pub fn sample_design(job: Job) -> Design {
  Design {
    ceramic: job.ceramics[1],
    ceramic_mm: 0.25,
    shim: job.shims[0],
    shim_mm: 0.1,
    length_mm: 40,
    volts: 280,
  }
}

// The sample design is strained too far. A longer, stiffer one isn't.
pub fn passing_design(job: Job) -> Design {
  Design { ..sample_design(job), ceramic_mm: 0.3, shim_mm: 0.2, length_mm: 52 }
}

// A job's tolerances. A material's stands for that of every ceramic, or of every shim.
pub type Tolerance =
  | ceramic
  | shim
  | ceramic_modulus
  | shim_modulus
  | d31
  | glue
  | volts
  | width
  | length
  | rest
  | stop

// The sample job, with all its tolerances cleared but these.
pub fn sample_job_varying(kept: [Tolerance]) -> Job {
  var job = sample_job()
  for tolerance in Tolerance.all {
    if kept.has(tolerance) { continue }
    match tolerance {
      :ceramic => for edit ceramic in job.ceramics { ceramic.material().thickness_tolerance_mm = 0 }
      :shim => for edit shim in job.shims { shim.thickness_tolerance_mm = 0 }
      :ceramic_modulus => for edit ceramic in job.ceramics {
        ceramic.material().modulus_tolerance_percent = 0.0
      }
      :shim_modulus => for edit shim in job.shims { shim.modulus_tolerance_percent = 0.0 }
      :d31 => for edit ceramic in job.ceramics { ceramic.d31_tolerance_percent = 0.0 }
      :glue => job.glue.thickness_tolerance_mm = 0
      :volts => job.supply.tolerance_percent = 0.0
      :width => job.cut.width_tolerance_mm = 0
      :length => job.cut.length_tolerance_mm = 0
      :rest => job.pin.rest_tolerance_mm = 0
      :stop => job.pin.stop_tolerance_mm = 0
    }
  }

  job
}

// For a quantity whose range covers several powers of ten.
fn scaled(low: F64, high: F64, notch: Notch) -> F64 {
  low * (high / low).pow(between(0.0, 1.0, notch))
}

// Generated tolerances. Each notch is 4.5% of the thickness or modulus, and less of the others.
pub data Slack {
  ceramic: Notch = 0,
  shim: Notch = 0,
  glue: Notch = 0,
  ceramic_modulus: Notch = 0,
  shim_modulus: Notch = 0,
  d31: Notch = 0,
  volts: Notch = 0,
  width: Notch = 0,
  length: Notch = 0,
  rest: Notch = 0,
  stop: Notch = 0,
}

// A generated job and design, which share none of the sample's materials, pin or finger.
pub data Workshop {
  ceramic: Notch = 0,
  shim: Notch = 0,
  glue: Notch = 0,
  ceramic_modulus: Notch = 0,
  shim_modulus: Notch = 0,
  glue_modulus: Notch = 0,
  d31: Notch = 0,
  volts: Notch = 0,
  width: Notch = 0,
  length: Notch = 0,
  overhang: Notch = 0,
  drag: Notch = 0,
  rest: Notch = 0,
  stop: Notch = 0,
  skin: Notch = 0,
  press: Notch = 0,
  min_height: Notch = 0,
  slack: Slack,
}

fn material(thickness: Mm, slack: Notch, modulus_gpa: F64, modulus_slack: Notch) -> Material {
  Material {
    name: "drawn",
    thicknesses_mm: [thickness],
    thickness_tolerance_mm: Mm.units(thickness.units * slack * 9 / 200),
    modulus_gpa,
    modulus_tolerance_percent: between(0.0, 90.0, modulus_slack),
    max_microstrain: 600.0,
  }
}

pub fn Workshop.job(self) -> Job {
  var job = sample_job()
  var ceramic = job.ceramics[0]
  ceramic.material() = material(
    Mm.units(100 + 20 * @ceramic),
    @slack.ceramic,
    between(30.0, 130.0, @ceramic_modulus),
    @slack.ceramic_modulus,
  )
  ceramic.d31_pm_per_v = between(600.0, 100.0, @d31)
  ceramic.d31_tolerance_percent = between(0.0, 50.0, @slack.d31)
  ceramic.max_field_v_per_mm = 1500.0
  job.ceramics = [ceramic]

  // From rubber to steel.
  shim_gpa = scaled(0.01, 210.0, @shim_modulus)
  job.shims = [material(Mm.units(20 + 25 * @shim), @slack.shim, shim_gpa, @slack.shim_modulus)]
  job.glue = Glue {
    thickness_mm: Mm.units(3 * @glue),
    thickness_tolerance_mm: Mm.units(3 * @glue * @slack.glue / 20),
    modulus_gpa: scaled(0.1, 20.0, @glue_modulus),
  }

  job.supply.tolerance_percent = between(0.0, 30.0, @slack.volts)
  job.cut = Cut {
    ..job.cut,
    width_mm: Mm.units(2400 + 100 * @width),
    width_tolerance_mm: Mm.units(25 * @slack.width),
    length_tolerance_mm: Mm.units(20 * @slack.length),
    overhang_mm: Mm.units(400 + 40 * @overhang),
  }

  job.pin = Pin {
    ..job.pin,
    drag_mn: scaled(1.0, 501.0, @drag) - 1.0,
    rest_height_mm: Mm.units(400 - 50 * @rest),
    rest_tolerance_mm: Mm.units(5 * @slack.rest),
    stop_height_mm: Mm.units(600 + 50 * @stop),
    stop_tolerance_mm: Mm.units(5 * @slack.stop),
  }

  job.finger = Finger {
    stiffness_mn_per_mm: scaled(10.0, 5000.0, @skin),
    press_mn: between(0.0, 200.0, @press),
  }

  job.reading = Reading { ..job.reading, min_height_mm: Mm.units(100 + 35 * @min_height) }
  job
}

// The first laminate in the job's stock.
pub fn first_design(job: Job, length_mm: Mm, volts: Int) -> Design {
  Design {
    ceramic: job.ceramics[0],
    ceramic_mm: job.ceramics[0].material().thicknesses_mm[0],
    shim: job.shims[0],
    shim_mm: job.shims[0].thicknesses_mm[0],
    length_mm,
    volts,
  }
}

pub fn Workshop.design(self, job: Job) -> Design {
  first_design(job, Mm(70 - 3 * @length), 400 - 19 * @volts)
}
