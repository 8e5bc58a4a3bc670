// The job file, which gives the stock, its tolerances and the limits that a design has to meet.
import json { Json }
import ./input { InvalidInput, parse_strictly }
import ./material { Ceramic, Kind, Material }
import ./name { Name, without_direction_marks }
import ./units { Allowance, Force, Length, Mm, Offset, Percent, Positive, Volts }

pub data Glue { thickness_mm: Allowance, thickness_tolerance_mm: Allowance, modulus_gpa: Positive }
  where thickness_tolerance_mm <= thickness_mm, "thickness_tolerance_mm can't exceed thickness_mm"

pub data Supply { max_volts: Volts, step_volts: Volts, tolerance_percent: Percent }
  where step_volts <= max_volts, "step_volts can't exceed max_volts"

// How strips are cut from the laminate.
pub data Cut {
  width_mm: Length,
  width_tolerance_mm: Allowance,
  length_step_mm: Length,
  length_tolerance_mm: Allowance,  // of the clamp's face and of the tip, each measured from the pin
  overhang_mm: Allowance,          // from the pin's centre to the tip
  clamp_mm: Length,                // the part that's held in the clamp
}
  where width_tolerance_mm < width_mm, "width_tolerance_mm must be less than width_mm",
    length_tolerance_mm <= overhang_mm,
    "overhang_mm must be at least length_tolerance_mm, or a pin could miss its strip"

pub data Pin {
  diameter_mm: Length,
  drag_mn: Force,
  rest_height_mm: Offset,  // of the dot, while its strip is straight
  rest_tolerance_mm: Allowance,
  stop_height_mm: Length,  // of the dot, while its pin is against the end stop
  stop_tolerance_mm: Allowance,
}
  where stop_tolerance_mm < stop_height_mm, "stop_tolerance_mm must be less than stop_height_mm",
    rest_height_mm + rest_tolerance_mm <= stop_height_mm - stop_tolerance_mm,
    "the rest height can't be above the end stop, counting both tolerances"

pub fn Pin.radius(self) -> Mm { Mm.units(@diameter_mm.units.ceil_div(2)) }

pub data Finger { stiffness_mn_per_mm: Positive, press_mn: Force }

// What a raised dot has to do to be read.
pub data Reading { min_height_mm: Length, min_holding_force_mn: Positive }

pub data Cell {
  dot_pitch_mm: Length,
  width_mm: Length,  // from one cell to the next along the line
  max_depth_mm: Length,
  max_height_mm: Length,
  clearance_mm: Length,  // the least gap between a strip and any other strip or pin
}

pub data Job {
  ceramics: List<Ceramic>,
  shims: List<Material>,
  glue: Glue,
  supply: Supply,
  cut: Cut,
  pin: Pin,
  finger: Finger,
  reading: Reading,
  cell: Cell,
}
  where ceramics.size > 0 and shims.size > 0, "the stock needs a ceramic and a shim",
    are_distinct(ceramics.map(ceramic => ceramic.material().name)), "two ceramics share a name",
    are_distinct(shims.map(shim => shim.name)), "two shims share a name",
    (cut.overhang_mm + cut.length_tolerance_mm + cell.clearance_mm) * 2 + pin.diameter_mm
      <= cell.dot_pitch_mm * 2,
    "a pin wouldn't clear the tip of the strip above: shorten cut.overhang_mm or use a thinner pin",
    pin.diameter_mm + cell.clearance_mm <= cell.dot_pitch_mm,
    "the pins are too thick for the dot pitch and the clearance",
    cell.dot_pitch_mm + pin.diameter_mm
      <= (cut.width_mm - cut.width_tolerance_mm) * 2 + cell.clearance_mm,
    "the strips are too narrow for the pins to stand on"

Job is Json

fn are_distinct(names: [Name]) -> Bool { Set.of(names).size == names.size }

// The least distance from the clamp to a pin that keeps the two apart.
pub fn Job.min_length(self) -> Mm {
  @cut.length_tolerance_mm + @cell.clearance_mm + @pin.radius()
}

pub fn Job.materials(self, kind: Kind) -> List<read Material> {
  from self

  match kind {
    :ceramic => @ceramics.map(ceramic => ceramic.material())
    :shim => @shims.map(shim => shim)
  }
}

// Where the material with this name is, in the job's list of its kind.
pub fn Job.position_of(self, kind: Kind, given: Str) -> Size {
  name = without_direction_marks(given)
  @materials(kind).find_where(material => Str(material.name) == name)
    else fail InvalidInput { message: "the stock has no {kind.name} named {name}" }
}

pub fn parse_job(text: Str) -> Job { parse_strictly<Job>(text) }
