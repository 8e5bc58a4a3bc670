// What a design is judged on, and the limit that the job sets on each thing.
import ./bender { Behavior }
import ./design { Design }
import ./job { Job, Mm }
import ./stack { Stack }

// Something that a strip has to get right in every tolerance case.
pub table Measure | label: Str       | unit: Str     | is_minimum: Bool {
  dot_height      | "dot height"     | "mm"          | true
  holding_force   | "holding force"  | "mN"          | true
  lowered_height  | "lowered dot"    | "mm"          | false
  ceramic_strain  | "ceramic strain" | "microstrain" | false
  shim_strain     | "shim strain"    | "microstrain" | false
  field           | "field"          | "V/mm"        | false
  volts           | "voltage"        | "V"           | false
}

pub fn Measure.value(self, behavior: Behavior) -> F64 {
  match self {
    :dot_height => behavior.dot_height
    :holding_force => behavior.holding_force
    :lowered_height => behavior.lowered_height
    :ceramic_strain => behavior.ceramic_strain
    :shim_strain => behavior.shim_strain
    :field => behavior.field
    :volts => behavior.volts
  }
}

// The value, signed so that more is worse.
pub fn Measure.badness(self, behavior: Behavior) -> F64 {
  if @is_minimum { -@value(behavior) } else { @value(behavior) }
}

pub fn Measure.limit(self, job: Job, design: Design) -> F64 {
  match self {
    :dot_height => F64(job.reading.min_height_mm)
    :holding_force => job.reading.min_holding_force_mn
    :lowered_height => 0.0
    :ceramic_strain => design.ceramic.sheet.value.max_microstrain
    :shim_strain => design.shim.max_microstrain
    :field => design.ceramic.max_field_v_per_mm
    :volts => F64(job.supply.max_volts)
  }
}

// Whether a value is at least as good as a limit. A NaN never is.
pub fn Measure.meets(self, value: F64, limit: F64) -> Bool {
  if @is_minimum { value >= limit } else { value <= limit }
}

pub type Dimension = depth | width | height

pub fn Dimension.size(self, stack: Stack) -> Mm {
  match self {
    :depth => stack.depth
    :width => stack.width
    :height => stack.height
  }
}

pub fn Dimension.limit(self, job: Job) -> Mm {
  match self {
    :depth => job.cell.max_depth_mm
    :width => job.cell.width_mm
    :height => job.cell.max_height_mm
  }
}
