// The order file, which gives the display's size, what sawing wastes and the sheets that are sold.
import json { Json }
import ./input { InvalidInput, parse_strictly }
import ./job { Job }
import ./material { Kind }
import ./name { Name }
import ./units { Length, Mm }

pub type Money = Decimal(2)

pub type Cells = Int where 1 <= it <= 1000, "must be 1 to 1000"
pub type SparePercent = Int where 0 <= it <= 100, "must be 0 to 100"
pub type Waste = Mm where 0 <= it <= 50, "must be 0 to 50"
pub type Side = Mm where 0.001 <= it <= 3000, "must be 0.001 to 3000"
pub type Price = Money where 0 <= it <= 1_000_000, "must be 0 to 1000000"
pub type OnHand = Int where 0 <= it <= 100_000, "must be 0 to 100000"

// A size of sheet that can be bought, in one of the job's materials and thicknesses. Several
// entries may list the same sheet.
pub data SheetEntry {
  name: Name,
  thickness_mm: Length,
  length_mm: Side,
  width_mm: Side,
  price: Price,  // of one sheet
  on_hand: OnHand,
}

pub data Order {
  cells: Cells,
  spare_percent: SparePercent,
  kerf_mm: Waste,  // what the saw takes between two pieces or two lanes
  edge_mm: Waste,  // trimmed from each of a sheet's four sides
  ceramics: List<SheetEntry>,
  shims: List<SheetEntry>,
}

Order is Json

pub fn Order.entries(self, kind: Kind) -> [SheetEntry] {
  from self

  match kind {
    :ceramic => @ceramics
    :shim => @shims
  }
}

pub fn parse_order(text: Str, job: Job) -> Order {
  order = parse_strictly<Order>(text)
  for kind in Kind.all {
    materials = job.materials(kind)
    for index, entry in order.entries(kind) {
      materials[job.position_of(kind, Str(entry.name))].check_stocked(entry.thickness_mm) catch e {
        fail InvalidInput { message: "{kind.list_name}[{index}]: {e.message}" }
      }
    }
  }

  order
}
