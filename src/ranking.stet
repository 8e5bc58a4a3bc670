// Says which of two assessed designs is the better choice.
import ./assessment { Assessment }
import ./design { Design, row_count }
import ./job { Job }
import ./limits { Dimension, Measure }
import ./order { Money, Order }
import ./quote { quote_for }

// What the best design has the least of.
pub table Goal | label: Str {
  ceramic      | "ceramic"
  depth        | "stack depth"
  height       | "stack height"
  volts        | "voltage"
  cost         | "cost"
}

// What the search looks for. With an order, a design that can be cut beats any that can't.
pub data Aim { goal: Goal, order: read Order? = none }

// What a design's sheets cost, or none if it can't be cut. Without an order every design is free,
// so the least cost is a tie that goes to the least ceramic.
pub fn price_of(job: Job, aim: Aim, design: Design) -> Money? {
  claim if aim.order is some(order) { result == quote_for(job, order, design)?.total() }

  order = aim.order else return Money(0)
  quote_for(job, order, design)?.total()
}

// Adds up how far each limit is missed, as a share of that limit.
fn shortfall(assessment: Assessment) -> F64 {
  claim if assessment.passes() { result == 0.0 }

  job = assessment.job
  var total = 0.0
  for measure in Measure.all {
    if assessment.meets(measure) { continue }
    limit = measure.limit(job, assessment.design)

    // A lowered dot's limit is 0, so its miss is set against a raised dot's height.
    scale = if measure is :lowered_height { F64(job.reading.min_height_mm) } else { limit }
    total += (assessment.worst(measure).value - limit).abs() / scale
  }

  for dimension in Dimension.all {
    if assessment.fits(dimension) { continue }
    total += F64(dimension.size(assessment.stack)) / F64(dimension.limit(job)) - 1.0
  }

  total
}

// Ranks are compared field by field, and the lower one is better. A design that passes misses no
// limit.
pub data Rank {
  misses: Int,
  shortfall: F64,
  is_uncut: Bool,
  goal: Int,
  ceramic: Int,
  volts: Int,
  height: Int,
  length: Int,  // so that a tie doesn't go by the order in which the lengths are tried
}

Rank is Ordered

// The same rank, but ahead of any that differs only in length.
pub fn Rank.winning_ties(self) -> Rank { Rank { ..self, length: 0 } }

// What a design that passes is judged by: whether it can be cut, the goal, and then its ceramic,
// its volts and its height.
pub spec fn costs(assessment: Assessment, goal: Goal, price: Money?) -> (Bool, Int, Int, Int, Int) {
  (job, design, stack) = (assessment.job, assessment.design, assessment.stack)
  four_strips =
    (job.cut.clamp_mm + design.length_mm + job.cut.overhang_mm) * 4 + job.cell.dot_pitch_mm * 6
  ceramic = design.ceramic_mm.units * four_strips.units
  least = match goal {
    :ceramic => ceramic
    :depth => stack.depth.units
    :height => stack.height.units
    :volts => design.volts
    :cost => price?.units else 0
  }

  (price is none, least, ceramic, design.volts, stack.height.units)
}

pub spec fn Rank.costs(self) -> (Bool, Int, Int, Int, Int) {
  (@is_uncut, @goal, @ceramic, @volts, @height)
}

pub spec fn Rank.is_valid(self) -> Bool {
  @misses >= 0 and if @misses == 0 { @shortfall == 0.0 }
}

pub fn rank(assessment: Assessment, goal: Goal, price: Money?) -> Rank {
  claim result.is_valid() and (result.misses == 0) == assessment.passes()
  claim result.costs() == costs(assessment, goal, price)

  design = assessment.design

  // Every design has the same width, so this is in proportion to the ceramic's volume.
  var ceramic = 0
  for row in 0..row_count {
    ceramic += design.ceramic_mm.units * design.cut_length(assessment.job, row).units
  }

  Rank {
    misses: Measure.all.count(measure => not assessment.meets(measure))
      + Dimension.all.count(dimension => not assessment.fits(dimension)),
    shortfall: shortfall(assessment),
    is_uncut: price is none,
    goal: match goal {
      :ceramic => ceramic
      :depth => assessment.stack.depth.units
      :height => assessment.stack.height.units
      :volts => design.volts
      :cost => price?.units else 0  // Designs that can't be cut only tie with each other.
    },
    ceramic,
    volts: design.volts,
    height: assessment.stack.height.units,
    length: design.length_mm.units,
  }
}
