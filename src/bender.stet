// What one strip does to its dot, raised and lowered.
import ./contact { Fingertip, Lift }
import ./job { Job }
import ./laminate { Beam, Layer, Load, site_count }
import ./tolerance { Specimen }

const gigapascal = 1e6  // in mN/mm²
const picometre = 1e-9  // in mm
const microstrain = 1e-6

// Positions in the list of layers.
const lower_ceramic = 0
const shim = 2
const upper_ceramic = 4

// The layers that have a limit on their strain.
const limited_layers = [lower_ceramic, shim, upper_ceramic]

pub data Behavior {
  dot_height: F64,      // in mm, under the reading finger
  holding_force: F64,   // in mN, at the least readable height
  lowered_height: F64,  // in mm, with no finger to help it down
  ceramic_strain: F64,  // in microstrain
  shim_strain: F64,     // in microstrain
  field: F64,           // in V/mm
  volts: F64,
  rise: F64,  // in mm, the most that any part of the strip moves up from straight
  drop: F64,  // the same, downward
}

// The strip's layers, with the voltage across one ceramic, which then tries to shorten.
fn layers(job: Job, strip: Specimen, driven: Size) -> [Layer; 5] {
  (lower, upper) = (strip.value(:lower_modulus), strip.value(:upper_modulus))
  glue = job.glue.modulus_gpa * gigapascal
  var sandwich = [
    Layer { thickness: strip.value(:lower_ceramic), modulus: lower * gigapascal },
    Layer { thickness: strip.value(:lower_glue), modulus: glue },
    Layer { thickness: strip.value(:shim), modulus: strip.value(:shim_modulus) * gigapascal },
    Layer { thickness: strip.value(:upper_glue), modulus: glue },
    Layer { thickness: strip.value(:upper_ceramic), modulus: upper * gigapascal },
  ]

  field = strip.value(:volts) / sandwich[driven].thickness
  sandwich[driven].free_strain = -strip.value(:d31) * picometre * field
  sandwich
}

fn lift(job: Job, strip: Specimen, beam: Beam) -> Lift {
  reach = strip.value(:reach)
  Lift {
    stiffness: beam.stiffness(reach),
    free_height: strip.value(:rest_height) + beam.free_deflection(reach),
    drag: job.pin.drag_mn,
    stop_height: strip.value(:stop_height),
  }
}

// A firm touch presses any dot flat, so that's the heaviest load, however lightly people read.
fn heaviest_load(spring: Lift, reach: F64) -> Load {
  Load { force: max(spring.load_below(0.0), spring.drag), at: reach }
}

// Reads tension or compression at one site in one layer, while one ceramic is driven. A strip's
// strains are the highest of these readings.
pub type Gauge { driven: Size, layer: Size, site: Size, sign: F64 }

pub fn gauges() -> List<Gauge> {
  var found = List<Gauge>()
  for driven in [lower_ceramic, upper_ceramic] {
    for layer in limited_layers {
      for site in 0..site_count {
        for sign in [1.0, -1.0] { found.push(Gauge { driven, layer, site, sign }) }
      }
    }
  }

  found
}

// In microstrain.
pub fn Gauge.reading(self, job: Job, strip: Specimen) -> F64 {
  sandwich = layers(job, strip, @driven)
  beam = Beam(sandwich, strip.value(:width))
  load = heaviest_load(lift(job, strip, beam), strip.value(:reach))
  @sign * beam.strains(@layer, load)[@site] / microstrain
}

// The clamp stays still, so a travel is never negative. A strip that's too limp to carry its pin
// hangs down by its own length, where beam theory would let it sag without limit.
fn travel(moved: F64, length: F64) -> F64 { moved.clamp(0.0, length) }

fn microvolts(strip: Specimen) -> F64 { (strip.value(:volts) * 1e6).round() }

// Dividing whole microvolts by whole nanometres keeps 261.6 V over 0.24 mm at exactly 1090 V/mm,
// which may be the limit.
fn strongest_field(strip: Specimen) -> F64 {
  thinner = min(strip.value(:upper_ceramic), strip.value(:lower_ceramic))
  microvolts(strip) / (thinner * 1e6).round()
}

// It's inline so that a survey's loop can solve several cases at once, which doubles its speed.
pub inline fn solve(job: Job, strip: Specimen) -> Behavior {
  // The dot never passes this strip's own end stop.
  claim not (result.dot_height > strip.value(:stop_height))

  raised_layers = layers(job, strip, upper_ceramic)
  lowered_layers = layers(job, strip, lower_ceramic)
  raised = Beam(raised_layers, strip.value(:width))
  lowered = Beam(lowered_layers, strip.value(:width))
  up = lift(job, strip, raised)
  down = lift(job, strip, lowered)

  reach = strip.value(:reach)
  on_raised = heaviest_load(up, reach)
  on_lowered = heaviest_load(down, reach)
  var strains = [0.0; 5]
  for layer in limited_layers {
    peak = max(raised.peak_strain(layer, on_raised), lowered.peak_strain(layer, on_lowered))
    strains[layer] = peak / microstrain
  }

  tip = reach + F64(job.cut.overhang_mm + job.cut.length_tolerance_mm)
  from_stop = Load { force: up.load_below(up.stop_height), at: reach }
  finger = Fingertip { stiffness: job.finger.stiffness_mn_per_mm, press: job.finger.press_mn }
  Behavior {
    dot_height: up.height_under(finger),
    holding_force: up.holding_force(F64(job.reading.min_height_mm)),
    lowered_height: down.free_height,
    ceramic_strain: max(strains[lower_ceramic], strains[upper_ceramic]),
    shim_strain: strains[shim],
    field: strongest_field(strip),
    volts: microvolts(strip) / 1e6,
    rise: travel(raised.deflection(tip, from_stop), tip),
    drop: travel(max(lowered.sag(tip, on_lowered), raised.sag(tip, on_raised)), tip),
  }
}
