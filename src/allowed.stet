// Lists the designs that the stock, the length step and the supply's settings allow.
import ./design { Design, FreeLength }
import ./job { Job }
import ./material { Ceramic }
import ./stack { extra_depth }
import ./units { Length, Mm, Volts }

// Whether a length is on the job's step, and keeps the pins clear of the clamp.
pub spec fn is_allowed_length(job: Job, length: Mm) -> Bool {
  length >= job.min_length() and length.units % job.cut.length_step_mm.units == 0
}

pub spec fn is_shallow(job: Job, length: Mm) -> Bool {
  length + extra_depth(job) <= job.cell.max_depth_mm
}

// The lengths that fit the cell's depth. If none does, the shortest is listed, so that there's
// always a design to report on.
pub fn lengths(job: Job) -> List<FreeLength> {
  claim result.size > 0
  claim every length in result { is_allowed_length(job, length) }
  claim every length: FreeLength {
    if is_allowed_length(job, length) and is_shallow(job, length) { result.has(length) }
  }

  claim every length in result {
    is_shallow(job, length) or every other: FreeLength {
      if is_allowed_length(job, other) { length <= other }
    }
  }

  longest = job.cell.max_depth_mm - extra_depth(job)
  step = job.cut.length_step_mm.units
  first = job.min_length().units.round_up(step)
  var found = List<FreeLength>()
  for units in first..=max(first, longest.units) by step { found.push(Mm.units(units)) }
  found
}

pub spec fn is_stocked(job: Job, design: Design) -> Bool {
  (any ceramic in job.ceramics { identical(ceramic, design.ceramic) })
    and design.ceramic.material().thicknesses_mm.has(design.ceramic_mm)
    and has_stocked_shim(job, design)
}

spec fn has_stocked_shim(job: Job, design: Design) -> Bool {
  (any shim in job.shims { identical(shim, design.shim) })
    and design.shim.thicknesses_mm.has(design.shim_mm)
}

pub spec fn is_listed(designs: [Design], design: Design) -> Bool {
  any listed in designs { identical(listed, design) }
}

// A design for each stocked shim, with this ceramic.
fn with_each_shim(
  job: Job,
  ceramic: Ceramic,
  ceramic_mm: Length,
  length_mm: FreeLength,
  volts: Volts,
) -> List<Design> {
  claim every design in result {
    has_stocked_shim(job, design)
      and identical(design.ceramic, ceramic)
      and (design.ceramic_mm, design.length_mm, design.volts) == (ceramic_mm, length_mm, volts)
  }

  claim every design: Design {
    if has_stocked_shim(job, design)
        and identical(design.ceramic, ceramic)
        and (design.ceramic_mm, design.length_mm, design.volts) == (ceramic_mm, length_mm, volts) {
      is_listed(result, design)
    }
  }

  job.shims.flat_map(shim => shim.thicknesses_mm.map(shim_mm => Design {
    ceramic,
    ceramic_mm,
    shim,
    shim_mm,
    length_mm,
    volts,
  }))
}

// A design for each laminate that the stock can make, at one length and voltage.
pub fn laminates(job: Job, length_mm: FreeLength, volts: Volts) -> List<Design> {
  claim every design in result {
    design.length_mm == length_mm and design.volts == volts and is_stocked(job, design)
  }

  claim every design: Design {
    if design.length_mm == length_mm and design.volts == volts and is_stocked(job, design) {
      is_listed(result, design)
    }
  }

  job.ceramics.flat_map(
    ceramic => ceramic.material().thicknesses_mm
      .flat_map(ceramic_mm => with_each_shim(job, ceramic, ceramic_mm, length_mm, volts))
  )
}

pub spec fn can_supply(job: Job, volts: Int) -> Bool {
  volts % job.supply.step_volts == 0 and volts <= job.supply.max_volts
}

pub fn voltages(job: Job) -> List<Volts> {
  claim every volts: Volts { result.has(volts) == can_supply(job, volts) }

  var found = List<Volts>()
  for volts in job.supply.step_volts..=job.supply.max_volts by job.supply.step_volts {
    found.push(volts)
  }

  found
}

// Whether the stock, the supply and the cutting step allow a design.
pub spec fn is_allowed(job: Job, design: Design) -> Bool {
  is_stocked(job, design)
    and can_supply(job, design.volts)
    and is_allowed_length(job, design.length_mm)
}
