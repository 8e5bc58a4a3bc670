// Finds the best of the allowed designs.
import random
import ./allowed {
  can_supply, is_allowed, is_allowed_length, is_listed, is_shallow, is_stocked, laminates, lengths,
  voltages,
}
import ./assessment { Assessment, assess, assess_cases, some_cases_are_kinder }
import ./design { Design, FreeLength }
import ./job { Job, Volts }
import ./order { Money, Order }
import ./ranking { Aim, Goal, Rank, costs, price_of, rank }
import ./tolerance { Case, all_cases }

// The few cases that gave this assessment its extremes.
fn deciding_cases(assessment: Assessment) -> List<Case> {
  var cases = List<Case>()
  for row in assessment.rows {
    for case in row.deciding_cases() { cases.push_unique(case) }
  }

  cases
}

spec fn has_price(job: Job, aim: Aim, design: Design, price: Money?) -> Bool {
  if price_of(job, aim, design) returns found { found == price }
}

// Whether a design either fails, or costs no less than one of this rank, which passes.
spec fn is_no_better(job: Job, design: Design, aim: Aim, other: Rank) -> Bool {
  opaque
  if assess(job, design) returns whole {
    if whole.passes() {
      other.misses == 0
        and if price_of(job, aim, design) returns price {
          other.costs() <= costs(whole, aim.goal, price)
        }
    }
  }
}

spec fn has_rank(job: Job, design: Design, aim: Aim, earned: Rank) -> Bool {
  opaque
  if assess(job, design) returns whole {
    (earned.misses == 0) == whole.passes()
      and if price_of(job, aim, design) returns price {
        earned.costs() == costs(whole, aim.goal, price)
      }
  }
}

// Whether a design is no better than this rank even in these cases. More cases, and the points
// between them, can only make its own rank worse.
fn is_ruled_out(
  job: Job,
  design: Design,
  price: Money?,
  aim: Aim,
  cases: [Case],
  to_beat: Rank,
) -> Bool {
  proved require has_price(job, aim, design, price)

  claim if result and to_beat.is_valid() { is_no_better(job, design, aim, to_beat) }

  proof some_cases_are_kinder(job, design, cases)
  rank(assess_cases(job, design, cases), aim.goal, price) >= to_beat
}

// The best design so far, and the cases that are likeliest to rule out the next.
data Leader { design: Design, rank: Rank, suspects: List<Case> }

// Takes the lead with this design, if it's better. The climb between the cases is slow, so it can
// be left out.
//
// Designs tend to have the same worst cases. So each is first tried in those of the last one that
// was tried in them all, and for most, the first of those is enough.
fn Leader.challenge(
  edit self,
  job: Job,
  aim: Aim,
  design: Design,
  price: Money?,
  should_climb: Bool,
) {
  from design

  proved require @rank.is_valid(), has_price(job, aim, design, price)

  claim @rank.is_valid()
  claim if should_climb { is_no_better(job, design, aim, @rank) }
  claim every other: Design {
    if is_no_better(job, other, aim, old @rank) { is_no_better(job, other, aim, @rank) }
  }

  claim (identical(@design, old @design) and identical(@rank, old @rank))
    or (identical(@design, design) and if should_climb { has_rank(job, design, aim, @rank) })

  if is_ruled_out(job, design, price, aim, @suspects[..1], @rank)
      or is_ruled_out(job, design, price, aim, @suspects, @rank) {
    return
  }

  cases = all_cases()
  proof some_cases_are_kinder(job, design, cases)
  in_cases = assess_cases(job, design, cases)
  @suspects = deciding_cases(in_cases)
  var earned = rank(in_cases, aim.goal, price)
  if should_climb and earned < @rank { earned = rank(assess(job, design), aim.goal, price) }
  if earned < @rank { (@design, @rank) = (design, earned) }
}

// A laminate at one length. Its price is the same at any voltage, so it's worked out just once.
data Candidate { design: Design, price: Money? }

fn Candidate.at(self, volts: Volts) -> Design { Design { ..@design, volts } }

fn candidates(job: Job, aim: Aim, length: FreeLength) -> List<Candidate> {
  from job

  claim every candidate in result {
    candidate.design.length_mm == length
      and is_stocked(job, candidate.design)
      and every volts: Volts { has_price(job, aim, candidate.at(volts), candidate.price) }
  }

  claim every design: Design {
    if design.length_mm == length and is_stocked(job, design) {
      any candidate in result { identical(candidate.at(design.volts), design) }
    }
  }

  designs = laminates(job, length, job.supply.step_volts)
  prove every design: Design {
    if design.length_mm == length and is_stocked(job, design) {
      is_listed(designs, Design { ..design, volts: job.supply.step_volts })
    }
  }

  designs.map(design => Candidate { design, price: price_of(job, aim, design) })
}

// A design is tried in all its cases before it takes the lead, which takes thousands of times as
// long as ruling one out. In rising order, step after step can beat the one before. In a random
// order only a few do, however many there are. The order never changes which design is the best.
fn scattered<T: Equal>(take steps: List<T>, seed: Int) -> List<T> {
  claim every step: T { result.has(step) == (old steps).has(step) }

  var rng = random.new(seed)
  rng.shuffle(edit steps)
  steps
}

// Challenges with every laminate and voltage, at one length.
fn Leader.challenge_at(edit self, job: Job, aim: Aim, length: FreeLength, should_climb: Bool) {
  from job
  proved require @rank.is_valid(), is_allowed_length(job, length)

  claim @rank.is_valid()
  claim if is_allowed(job, old @design) { is_allowed(job, @design) }
  claim if should_climb and has_rank(job, old @design, aim, old @rank) {
    has_rank(job, @design, aim, @rank)
  }

  claim every other: Design {
    if is_no_better(job, other, aim, old @rank) { is_no_better(job, other, aim, @rank) }
  }

  claim every design: Design {
    if should_climb and design.length_mm == length and is_allowed(job, design) {
      is_no_better(job, design, aim, @rank)
    }
  }

  (listed, all_volts) = (candidates(job, aim, length), scattered(voltages(job), length.units))
  prove every volts: Volts {
    if can_supply(job, volts) { all_volts.has(volts) }
  }

  for tried, volts in all_volts {
    invariant if should_climb {
      every earlier in all_volts[..tried] {
        every candidate in listed { is_no_better(job, candidate.at(earlier), aim, @rank) }
      }
    }

    for done, candidate in listed {
      invariant if should_climb {
        every earlier in listed[..done] { is_no_better(job, earlier.at(volts), aim, @rank) }
      }

      @challenge(job, aim, candidate.at(volts), candidate.price, should_climb)
    }
  }
}

spec fn Leader.is_sound(self, job: Job, aim: Aim, first: Design, should_climb: Bool) -> Bool {
  @rank.is_valid()
    and (if should_climb { has_rank(job, @design, aim, @rank) })
    and if is_allowed(job, first) { is_allowed(job, @design) }
}

fn best_from(job: Job, aim: Aim, first: Design, should_climb: Bool) -> Design {
  from job, first

  claim if is_allowed(job, first) { is_allowed(job, result) }
  claim if should_climb {
    any earned: Rank {
      has_rank(job, result, aim, earned) and every design: Design {
        if is_allowed(job, design) and is_shallow(job, design.length_mm) {
          is_no_better(job, design, aim, earned)
        }
      }
    }
  }

  opening = if should_climb { assess(job, first) } else { assess_cases(job, first, all_cases()) }
  var leader = Leader {
    design: first,
    // The first design keeps the lead on a tie, even with a shorter one.
    rank: Rank { ..rank(opening, aim.goal, price_of(job, aim, first)), length: 0 },
    suspects: deciding_cases(opening),
  }

  all_lengths = scattered(lengths(job), 0)
  prove every length in all_lengths { is_allowed_length(job, length) }
  prove every length: FreeLength {
    if is_allowed_length(job, length) and is_shallow(job, length) { all_lengths.has(length) }
  }

  for done, length in all_lengths {
    invariant leader.is_sound(job, aim, first, should_climb)
    invariant every design: Design {
      if should_climb and is_allowed(job, design) and all_lengths[..done].has(design.length_mm) {
        is_no_better(job, design, aim, leader.rank)
      }
    }

    leader.challenge_at(job, aim, length, should_climb)
  }

  leader.design
}

// Whether the first design is at least as good a choice as the second, if that one passes.
spec fn is_as_good(job: Job, aim: Aim, found: Assessment, other: Assessment) -> Bool {
  if other.passes() {
    found.passes()
      and if price_of(job, aim, found.design) returns price {
        if price_of(job, aim, other.design) returns other_price {
          costs(found, aim.goal, price) <= costs(other, aim.goal, other_price)
        }
      }
  }
}

// Returns the best design that passes or, if none does, the one that comes nearest among the
// lengths that fit. It only returns one that passes and can't be cut if they're all like that.
fn best_design(job: Job, aim: Aim) -> Design {
  from job

  claim is_allowed(job, result)

  // If any allowed design passes, then so does this one, and it costs no more.
  claim every design: Design {
    if is_allowed(job, design) {
      if assess(job, design) returns other {
        if assess(job, result) returns found { is_as_good(job, aim, found, other) }
      }
    }
  }

  // The best in the cases alone is nearly always the best, which leaves few to climb for.
  any_design = laminates(job, lengths(job)[0], job.supply.step_volts)[0]
  best_from(job, aim, best_from(job, aim, any_design, should_climb: false), should_climb: true)
}

// Assesses the best design or, if none passes, the same nearest miss as without the order.
pub fn assess_best(job: Job, goal: Goal, order: Order?) -> Assessment {
  from job

  claim identical(result.job, job) and is_allowed(job, result.design)
  claim every design: Design {
    if is_allowed(job, design) {
      if assess(job, design) returns other { is_as_good(job, Aim { goal, order }, result, other) }
    }
  }

  // The harm, stated without the tie-breaks. If a design passes and can be cut, then so does the
  // one with the least cost, and it costs no more.
  claim every design: Design {
    if goal is :cost and is_allowed(job, design) {
      if assess(job, design) returns other
          and price_of(job, Aim { goal, order }, design) returns offer {
        if price_of(job, Aim { goal, order }, result.design) returns chosen {
          if other.passes() and offer is some(rival) {
            result.passes() and chosen is some(total) and total <= rival
          }
        }
      }
    }
  }

  best = assess(job, best_design(job, Aim { goal, order }))
  if best.passes() or order is none { return best }

  // The order can sway which of several equal misses is found, so search again without it.
  assess(job, best_design(job, Aim { goal }))
}
