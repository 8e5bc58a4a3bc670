// A design as someone names it on the command line.
import cli
import ./design { Design }
import ./job { InvalidInput, Job, Length, Sheet, Volts }

pub data Choice {
  ceramic: Text,       // a ceramic in the job's stock
  ceramic_mm: Length,  // the thickness of each ceramic layer
  shim: Text,          // a shim in the job's stock
  shim_mm: Length,     // the shim's thickness
  length_mm: Length,   // from the clamp to the pin, on the shortest strips
  volts: Volts,        // the supply's setting
}

pub Choice is cli.Cli { ceramic as "--ceramic NAME", shim as "--shim NAME" }

fn check_stocked(sheet: Sheet, thickness: Length) {
  if sheet.thicknesses_mm.has(thickness) { return }
  stocked = sheet.thicknesses_mm.map(mm => "{mm}").join(", ")
  fail InvalidInput { message: "{sheet.name} isn't stocked at {thickness} mm, only at {stocked}" }
}

pub fn Choice.design(self, job: Job) -> Design {
  ceramic = job.ceramics.first_where(stocked => stocked.sheet.value.name == @ceramic)
    else fail InvalidInput { message: "the stock has no ceramic named {@ceramic}" }
  shim = job.shims.first_where(stocked => stocked.name == @shim)
    else fail InvalidInput { message: "the stock has no shim named {@shim}" }
  check_stocked(ceramic.sheet.value, @ceramic_mm)
  check_stocked(shim, @shim_mm)
  if @length_mm < job.min_length() {
    fail InvalidInput {
      message: "--length-mm must be at least {job.min_length()} to clear the clamp",
    }
  }

  Design {
    ceramic,
    ceramic_mm: @ceramic_mm,
    shim,
    shim_mm: @shim_mm,
    length_mm: @length_mm,
    volts: @volts,
  }
}
