// The figures that are solved for each strip, and whose worst a survey keeps.
import ./bender { Behavior }

// The voltage and the field only grow toward one end of a tolerance, so they're worst in a case.
// Any figure that depends on how the strip bends can peak between the cases.
pub table Figure | less_is_worse: Bool | can_peak: Bool {
  dot_height     | true                | true
  holding_force  | true                | true
  lowered_height | false               | true
  ceramic_strain | false               | true
  shim_strain    | false               | true
  field          | false               | false
  volts          | false               | false
  rise           | false               | true
  drop           | false               | true
}

pub const figure_count = Figure.all.size

pub fn Figure.value(self, behavior: Behavior) -> F64 {
  match self {
    :dot_height => behavior.dot_height
    :holding_force => behavior.holding_force
    :lowered_height => behavior.lowered_height
    :ceramic_strain => behavior.ceramic_strain
    :shim_strain => behavior.shim_strain
    :field => behavior.field
    :volts => behavior.volts
    :rise => behavior.rise
    :drop => behavior.drop
  }
}

// The value, signed so that more is worse.
pub fn Figure.badness(self, behavior: Behavior) -> F64 {
  if @less_is_worse { -@value(behavior) } else { @value(behavior) }
}

// A NaN is never as good as anything.
pub fn Figure.is_as_good(self, value: F64, other: F64) -> Bool {
  if @less_is_worse { value >= other } else { value <= other }
}
