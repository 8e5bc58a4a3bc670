// What a design is judged on, and the limit that the job sets on each thing.
import ./design { Design }
import ./figure { Figure }
import ./job { Job }
import ./stack { Stack }
import ./units { Mm }

// A figure that has a limit, which every strip has to meet. Rise and drop have none of their own,
// and count toward the stack's height.
pub table Measure | figure: Figure  | label: Str       | unit: Str {
  dot_height      | :dot_height     | "dot height"     | "mm"
  holding_force   | :holding_force  | "holding force"  | "mN"
  lowered_height  | :lowered_height | "lowered dot"    | "mm"
  ceramic_strain  | :ceramic_strain | "ceramic strain" | "microstrain"
  shim_strain     | :shim_strain    | "shim strain"    | "microstrain"
  field           | :field          | "field"          | "V/mm"
  volts           | :volts          | "voltage"        | "V"
}

pub fn Measure.is_minimum(self) -> Bool { @figure.less_is_worse }

pub fn Measure.limit(self, job: Job, design: Design) -> F64 {
  match self {
    :dot_height => F64(job.reading.min_height_mm)
    :holding_force => job.reading.min_holding_force_mn
    :lowered_height => 0.0
    :ceramic_strain => design.ceramic.material().max_microstrain
    :shim_strain => design.shim.max_microstrain
    :field => design.ceramic.max_field_v_per_mm
    :volts => F64(job.supply.max_volts)
  }
}

pub fn Measure.meets(self, value: F64, limit: F64) -> Bool { @figure.is_as_good(value, limit) }

pub type Dimension = depth | width | height

pub fn Dimension.size(self, stack: Stack) -> Mm {
  match self {
    :depth => stack.depth
    :width => stack.width
    :height => stack.height
  }
}

pub fn Dimension.limit(self, job: Job) -> Mm {
  match self {
    :depth => job.cell.max_depth_mm
    :width => job.cell.width_mm
    :height => job.cell.max_height_mm
  }
}
