// The choices that make up a design.
import ./job { Job }
import ./material { Ceramic, Kind, Material }
import ./name { Name }
import ./units { Length, Mm, Volts }

// A row of two dots. Row 0 has dots 1 and 4, and is the nearest to the clamp.
pub type Row = Int where 0 <= it < row_count

pub const row_count = 4

// The search may round a Length up by a cutting step, which is another Length.
pub type FreeLength = Mm where 0.001 <= it <= 2000

// All eight strips are cut from one laminate: ceramic, glue, shim, glue and ceramic.
pub data Design {
  ceramic: read Ceramic,
  ceramic_mm: Length,
  shim: read Material,
  shim_mm: Length,
  length_mm: FreeLength,  // from the clamp to the pin, on the shortest strips
  volts: Volts,
}

// The name and thickness of the design's ceramic or shim.
pub fn Design.stock(self, kind: Kind) -> (read Name, Length) {
  from self

  match kind {
    :ceramic => (@ceramic.material().name, @ceramic_mm)
    :shim => (@shim.name, @shim_mm)
  }
}

// The distance from the clamp to a row's pins.
pub fn Design.reach(self, job: Job, row: Row) -> Mm { @length_mm + job.cell.dot_pitch_mm * row }

pub fn Design.cut_length(self, job: Job, row: Row) -> Mm {
  job.cut.clamp_mm + @reach(job, row) + job.cut.overhang_mm
}

pub fn Design.thickness(self, job: Job) -> Mm {
  (@ceramic_mm + job.glue.thickness_mm) * 2 + @shim_mm
}

pub fn Design.thickness_tolerance(self, job: Job) -> Mm {
  each_side = @ceramic.material().thickness_tolerance_mm + job.glue.thickness_tolerance_mm
  each_side * 2 + @shim.thickness_tolerance_mm
}
