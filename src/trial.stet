// Another width or overhang to try, in place of the job's.
import cli
import ./input { InvalidInput }
import ./job { Cut, Job }
import ./units { Allowance, Length, Mm }

pub data Trial {
  width_mm: Length?,        // the strips' width, in place of the job's cut.width_mm
  overhang_mm: Allowance?,  // from the pin's centre to the tip, in place of cut.overhang_mm
}

pub Trial is cli.Cli

// The narrowest strips that the pins can stand on.
fn min_width(job: Job) -> Mm {
  both_piles = job.cell.dot_pitch_mm + job.pin.diameter_mm - job.cell.clearance_mm
  Mm.units(both_piles.units.ceil_div(2)) + job.cut.width_tolerance_mm
}

// The longest overhang that the next row's pins can rise in front of.
fn max_overhang(job: Job) -> Mm {
  job.cell.dot_pitch_mm - job.pin.radius() - job.cell.clearance_mm - job.cut.length_tolerance_mm
}

// Whether one job is another with this trial's figures, and with nothing else changed.
pub spec fn Trial.turns(self, filed: Job, tried: Job) -> Bool {
  tried.cut.width_mm == (@width_mm else filed.cut.width_mm)
    and tried.cut.overhang_mm == (@overhang_mm else filed.cut.overhang_mm)
    and tried.cut.width_tolerance_mm == filed.cut.width_tolerance_mm
    and tried.cut.length_step_mm == filed.cut.length_step_mm
    and tried.cut.length_tolerance_mm == filed.cut.length_tolerance_mm
    and tried.cut.clamp_mm == filed.cut.clamp_mm
    and identical(tried.ceramics, filed.ceramics)
    and identical(tried.shims, filed.shims)
    and identical(tried.glue, filed.glue)
    and identical(tried.supply, filed.supply)
    and identical(tried.pin, filed.pin)
    and identical(tried.finger, filed.finger)
    and identical(tried.reading, filed.reading)
    and identical(tried.cell, filed.cell)
}

// The job as if its file had these figures. Fails if that file would be refused, since the stack
// relies on a job's rules to keep each pin on its own strip and clear of the others.
pub fn Trial.apply(self, job: Job) -> Job {
  claim if succeeds { @turns(job, result) }
  claim if @width_mm is none and @overhang_mm is none { succeeds and identical(result, job) }

  // It never refuses figures that a job could have.
  claim every other: Job {
    if @turns(job, other) { succeeds }
  }

  // Nor does it let through any that a job couldn't, since building that job would panic.
  claim never panics

  width_mm = @width_mm else job.cut.width_mm
  overhang_mm = @overhang_mm else job.cut.overhang_mm
  if width_mm < min_width(job) {
    fail InvalidInput {
      message: "--width-mm must be at least {min_width(job)} for the pins to stand on the strips",
    }
  }

  if overhang_mm < job.cut.length_tolerance_mm {
    fail InvalidInput {
      message: "--overhang-mm must be at least {job.cut.length_tolerance_mm} to reach the pin",
    }
  }

  if overhang_mm > max_overhang(job) {
    fail InvalidInput {
      message: "--overhang-mm must be at most {max_overhang(job)} to clear the next pin",
    }
  }

  Job { ..job, cut: Cut { ..job.cut, width_mm, overhang_mm } }
}
