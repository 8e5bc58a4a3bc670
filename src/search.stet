// Finds the best design that the stock, the cutting step and the supply's settings allow.
import ./assessment { Assessment, assess, assess_cases }
import ./design { Design, FreeLength, row_count }
import ./job { Job, Mm, Volts }
import ./limits { Dimension, Measure }
import ./stack { extra_depth }
import ./tolerance { Case, all_cases }

// What the best design has the least of.
pub table Goal | label: Str {
  ceramic      | "ceramic"
  depth        | "stack depth"
  height       | "stack height"
  volts        | "voltage"
}

// Whether the strips can be cut to this length, and their pins then clear the clamp.
spec fn can_cut(job: Job, length: Mm) -> Bool {
  length >= job.min_length() and length.units % job.cut.length_step_mm.units == 0
}

spec fn is_shallow(job: Job, length: Mm) -> Bool {
  length + extra_depth(job) <= job.cell.max_depth_mm
}

// The lengths that fit the cell's depth. If none does, the shortest is listed, so that there's
// always a design to report on.
fn lengths(job: Job) -> List<FreeLength> {
  claim result.size > 0
  claim every length in result { can_cut(job, length) }
  claim every length: FreeLength {
    if can_cut(job, length) and is_shallow(job, length) { result.has(length) }
  }

  claim every length in result {
    is_shallow(job, length) or every other: FreeLength {
      if can_cut(job, other) { length <= other }
    }
  }

  longest = job.cell.max_depth_mm - extra_depth(job)
  step = job.cut.length_step_mm.units
  first = job.min_length().units.round_up(step)
  var found = List<FreeLength>()
  for units in first..=max(first, longest.units) by step { found.push(Mm.units(units)) }
  found
}

// A design for each laminate that the stock can make, at one length and voltage.
fn laminates(job: Job, length_mm: FreeLength, volts: Volts) -> List<Design> {
  var designs = List<Design>()
  for ceramic in job.ceramics {
    for ceramic_mm in ceramic.sheet.value.thicknesses_mm {
      for shim in job.shims {
        for shim_mm in shim.thicknesses_mm {
          designs.push(Design { ceramic, ceramic_mm, shim, shim_mm, length_mm, volts })
        }
      }
    }
  }

  designs
}

// Adds up how far each limit is missed, as a share of that limit.
fn shortfall(assessment: Assessment) -> F64 {
  job = assessment.job
  var total = 0.0
  for measure in Measure.all {
    if assessment.meets(measure) { continue }
    limit = measure.limit(job, assessment.design)

    // A lowered dot's limit is 0, so its miss is set against a raised dot's height.
    scale = if measure is :lowered_height { F64(job.reading.min_height_mm) } else { limit }
    total += (assessment.worst(measure).value - limit).abs() / scale
  }

  for dimension in Dimension.all {
    if assessment.fits(dimension) { continue }
    total += F64(dimension.size(assessment.stack)) / F64(dimension.limit(job)) - 1.0
  }

  total
}

// Ranks are compared field by field, and the lower one is better. A design that passes misses no
// limit.
data Rank { misses: Int, shortfall: F64, goal: Int, ceramic: Int, volts: Int, height: Int }

Rank is Ordered

fn rank(assessment: Assessment, goal: Goal) -> Rank {
  design = assessment.design

  // Every design has the same width, so this is in proportion to the ceramic's volume.
  var ceramic = 0
  for row in 0..row_count {
    ceramic += design.ceramic_mm.units * design.cut_length(assessment.job, row).units
  }

  Rank {
    misses: Measure.all.count(measure => not assessment.meets(measure))
      + Dimension.all.count(dimension => not assessment.fits(dimension)),
    shortfall: shortfall(assessment),
    goal: match goal {
      :ceramic => ceramic
      :depth => assessment.stack.depth.units
      :height => assessment.stack.height.units
      :volts => design.volts
    },
    ceramic,
    volts: design.volts,
    height: assessment.stack.height.units,
  }
}

// The few cases that gave this assessment its extremes.
fn deciding_cases(assessment: Assessment) -> List<Case> {
  var cases = List<Case>()
  for row in assessment.rows {
    for case in row.deciding_cases() { cases.push_unique(case) }
  }

  cases
}

// Whether these cases already show that a design is no better than this rank. More cases, and the
// points between them, can only make its own rank worse.
fn is_ruled_out(job: Job, design: Design, goal: Goal, cases: [Case], to_beat: Rank) -> Bool {
  rank(assess_cases(job, design, cases), goal) >= to_beat
}

// The best design so far.
data Leader { design: Design, rank: Rank }

// Puts every design up against the leader. The climb between cases is slow, so it can be left out.
//
// Designs tend to have the same worst cases. So each is first tried in those of the last one that
// was tried in them all, and for most, the first of those is enough.
fn challenge(job: Job, goal: Goal, first: Design, should_climb: Bool) -> Design {
  cases = all_cases()
  opening = if should_climb { assess(job, first) } else { assess_cases(job, first, cases) }
  var leader = Leader { design: first, rank: rank(opening, goal) }
  var suspects = deciding_cases(opening)
  for length in lengths(job) {
    for volts in job.supply.step_volts..=job.supply.max_volts by job.supply.step_volts {
      for design in laminates(job, length, volts) {
        if is_ruled_out(job, design, goal, suspects[..1], leader.rank)
            or is_ruled_out(job, design, goal, suspects, leader.rank) {
          continue
        }

        in_cases = assess_cases(job, design, cases)
        suspects = deciding_cases(in_cases)
        var earned = rank(in_cases, goal)
        if should_climb and earned < leader.rank { earned = rank(assess(job, design), goal) }
        if earned < leader.rank { leader = Leader { design, rank: earned } }
      }
    }
  }

  leader.design
}

// Returns the best design that passes or, if none does, the one that comes nearest among the
// lengths that fit.
pub fn best_design(job: Job, goal: Goal) -> Design {
  // The best in the cases alone is nearly always the best, which leaves few to climb for.
  any_design = laminates(job, lengths(job)[0], job.supply.step_volts)[0]
  challenge(job, goal, challenge(job, goal, any_design, should_climb: false), should_climb: true)
}
