// Helpers that several modules' tests share.
import ./design { Design }
import ./job { Job, parse_job }

pub const sample_text: Str = embed "../examples/library.json"

pub fn sample_job() -> Job { parse_job(sample_text) }

// Whether two numbers are the same but for rounding.
pub fn is_close(actual: F64, expected: F64) -> Bool {
  (actual - expected).abs() <= 1e-9 * expected.abs() + 1e-12
}

// A generated position in a range.
pub type Notch = Int where 0 <= it <= 20

pub fn between(low: F64, high: F64, notch: Notch) -> F64 { low + (high - low) * F64(notch) / 20.0 }

// PZT-5H on brass.
pub fn sample_design(job: Job) -> Design {
  Design {
    ceramic: job.ceramics[1],
    ceramic_mm: 0.25,
    shim: job.shims[0],
    shim_mm: 0.1,
    length_mm: 40,
    volts: 280,
  }
}

// The sample design is strained too far. A longer, stiffer one isn't.
pub fn passing_design(job: Job) -> Design {
  Design { ..sample_design(job), ceramic_mm: 0.3, shim_mm: 0.2, length_mm: 52 }
}
