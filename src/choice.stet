// A design as someone names it on the command line.
import cli
import ./design { Design }
import ./input { InvalidInput }
import ./job { Job }
import ./units { Length, Volts }

pub data Choice {
  ceramic: Text,       // a ceramic in the job's stock
  ceramic_mm: Length,  // the thickness of each ceramic layer
  shim: Text,          // a shim in the job's stock
  shim_mm: Length,     // the shim's thickness
  length_mm: Length,   // from the clamp to the pin, on the shortest strips
  volts: Volts,        // the supply's setting
}

pub Choice is cli.Cli { ceramic as "--ceramic NAME", shim as "--shim NAME" }

pub fn Choice.design(self, job: Job) -> Design {
  ceramic = job.ceramics[job.position_of(:ceramic, @ceramic)]
  shim = job.shims[job.position_of(:shim, @shim)]
  ceramic.material().check_stocked(@ceramic_mm)
  shim.check_stocked(@shim_mm)
  if @length_mm < job.min_length() {
    fail InvalidInput {
      message: "--length-mm must be at least {job.min_length()} to clear the clamp",
    }
  }

  Design {
    ceramic,
    ceramic_mm: @ceramic_mm,
    shim,
    shim_mm: @shim_mm,
    length_mm: @length_mm,
    volts: @volts,
  }
}
