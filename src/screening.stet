// Rules designs out of a search by their tolerance cases alone, which is far quicker than a climb.
import ./assessment { Assessment, allows, assess, assess_cases }
import ./design { Design, Row }
import ./job { Job }
import ./order { Money }
import ./ranking { Aim, Rank, costs, price_of, rank }
import ./stack { Distance }
import ./survey { travel_at }
import ./tolerance { Case, Point, all_cases, case_count }

pub spec fn has_price(job: Job, aim: Aim, design: Design, price: Money?) -> Bool {
  if price_of(job, aim, design) returns found { found == price }
}

// Whether a design either fails, or costs no less than one of this rank, which passes.
pub spec fn is_no_better(job: Job, design: Design, aim: Aim, other: Rank) -> Bool {
  opaque
  if assess(job, design) returns whole {
    if whole.passes() {
      other.misses == 0
        and if price_of(job, aim, design) returns price {
          other.costs() <= costs(whole, aim.goal, price)
        }
    }
  }
}

proof fn rounding_keeps_order(less: Distance, more: Distance) {
  require F64(less - 0.001) < F64(more)

  claim less <= more
}

proof fn row_needs_no_more_room(
  job: Job,
  design: Design,
  whole: Assessment,
  part: Assessment,
  row: Row,
) {
  require part.rows[row].travels_in_cases(job, design, row)
  require every case in 0..case_count {
    allows(whole.travels[row], travel_at(job, design, row, Point { case }))
  }

  claim part.travels[row].rise <= whole.travels[row].rise
    and part.travels[row].drop <= whole.travels[row].drop

  (less, more) = (part.travels[row], whole.travels[row])
  rounding_keeps_order(less.rise, more.rise)
  rounding_keeps_order(less.drop, more.drop)
}

// A design that passes in full passes in any of its cases, in a stack that's no higher.
proof fn some_cases_are_kinder(job: Job, design: Design, cases: [Case]) {
  claim if assess(job, design) returns whole {
    if assess_cases(job, design, cases) returns part {
      part.stack.depth == whole.stack.depth
        and part.stack.height <= whole.stack.height
        and if whole.passes() { part.passes() }
    }
  }

  if assess(job, design) returns whole and assess_cases(job, design, cases) returns part {
    row_needs_no_more_room(job, design, whole, part, 0)
    row_needs_no_more_room(job, design, whole, part, 1)
    row_needs_no_more_room(job, design, whole, part, 2)
    row_needs_no_more_room(job, design, whole, part, 3)
  }
}

// Whether a design is no better than this rank even in these cases. More cases, and the points
// between them, can only make its own rank worse.
fn is_ruled_out(
  job: Job,
  design: Design,
  price: Money?,
  aim: Aim,
  cases: [Case],
  to_beat: Rank,
) -> Bool {
  proved require has_price(job, aim, design, price)

  claim if result and to_beat.is_valid() { is_no_better(job, design, aim, to_beat) }

  proof some_cases_are_kinder(job, design, cases)
  rank(assess_cases(job, design, cases), aim.goal, price) >= to_beat
}

// Designs tend to have the same worst cases. So each is first tried in those of the last one that
// was tried in them all, and for most, the first of those is enough.
pub type Screen { suspects: List<Case> }

// Suspects the few cases that gave this assessment its extremes.
pub fn Screen.new(assessment: Assessment) -> Screen {
  var suspects = List<Case>()
  for row in assessment.rows {
    for case in row.deciding_cases() { suspects.push_unique(case) }
  }

  Screen { suspects }
}

// A design's rank in all its cases, or none if that doesn't beat the given rank.
pub fn Screen.better_rank(
  edit self,
  job: Job,
  aim: Aim,
  design: Design,
  price: Money?,
  to_beat: Rank,
) -> Rank? {
  proved require has_price(job, aim, design, price)

  claim if result is none and to_beat.is_valid() { is_no_better(job, design, aim, to_beat) }

  if is_ruled_out(job, design, price, aim, @suspects[..1], to_beat)
      or is_ruled_out(job, design, price, aim, @suspects, to_beat) {
    return none
  }

  cases = all_cases()
  proof some_cases_are_kinder(job, design, cases)
  in_cases = assess_cases(job, design, cases)
  self = Screen(in_cases)
  earned = rank(in_cases, aim.goal, price)
  if earned < to_beat { earned } else { none }
}
