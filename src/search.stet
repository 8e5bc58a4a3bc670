// Finds the best of the allowed designs.
//
// It goes through them twice, since a climb between the tolerance cases is slow. `best_in_cases`
// never climbs, and its design is nearly always the best. `best_from` starts from that one, climbs
// for the few that might beat it, and gives the answer.
import random
import ./allowed {
  can_supply, is_allowed, is_allowed_length, is_listed, is_shallow, is_stocked, laminates, lengths,
  voltages,
}
import ./assessment { Assessment, assess, assess_cases }
import ./design { Design, FreeLength }
import ./job { Job }
import ./order { Money, Order }
import ./ranking { Aim, Goal, Rank, costs, price_of, rank }
import ./screening { Screen, has_price, is_no_better }
import ./tolerance { all_cases }
import ./units { Volts }

// A laminate at one length. Its price is the same at any voltage, so it's worked out just once.
data Candidate { design: Design, price: Money? }

fn Candidate.at(self, volts: Volts) -> Design { Design { ..@design, volts } }

fn candidates(job: Job, aim: Aim, length: FreeLength) -> List<Candidate> {
  from job

  claim every candidate in result {
    candidate.design.length_mm == length
      and is_stocked(job, candidate.design)
      and every volts: Volts { has_price(job, aim, candidate.at(volts), candidate.price) }
  }

  claim every design: Design {
    if design.length_mm == length and is_stocked(job, design) {
      any candidate in result { identical(candidate.at(design.volts), design) }
    }
  }

  designs = laminates(job, length, job.supply.step_volts)
  prove every design: Design {
    if design.length_mm == length and is_stocked(job, design) {
      is_listed(designs, Design { ..design, volts: job.supply.step_volts })
    }
  }

  designs.map(design => Candidate { design, price: price_of(job, aim, design) })
}

// A design is tried in all its cases before it takes the lead, which takes thousands of times as
// long as ruling one out. In rising order, step after step can beat the one before. In a random
// order only a few do, however many there are. The order never changes which design is the best.
fn scattered<T: Equal>(take steps: List<T>, seed: Int) -> List<T> {
  claim every step: T { result.has(step) == (old steps).has(step) }

  var rng = random.new(seed)
  rng.shuffle(edit steps)
  steps
}

fn scattered_lengths(job: Job) -> List<FreeLength> {
  claim every length in result { is_allowed_length(job, length) }
  claim every length: FreeLength {
    if is_allowed_length(job, length) and is_shallow(job, length) { result.has(length) }
  }

  scattered(lengths(job), 0)
}

// Each length has its own order.
fn scattered_voltages(job: Job, length: FreeLength) -> List<Volts> {
  claim every volts: Volts { result.has(volts) == can_supply(job, volts) }

  scattered(voltages(job), length.units)
}

// The best design in the tolerance cases alone. It only gives `best_from` a good start, so all
// that's claimed of it is that it's allowed.
fn best_in_cases(job: Job, aim: Aim) -> Design {
  from job

  claim is_allowed(job, result)

  var best = laminates(job, lengths(job)[0], job.supply.step_volts)[0]
  opening = assess_cases(job, best, all_cases())
  var to_beat = rank(opening, aim.goal, price_of(job, aim, best)), screen = Screen(opening)
  for length in scattered_lengths(job) {
    listed = candidates(job, aim, length)
    for volts in scattered_voltages(job, length) {
      for candidate in listed {
        design = candidate.at(volts)
        to_beat = screen.better_rank(job, aim, design, candidate.price, to_beat) else continue
        best = design
      }
    }
  }

  best
}

spec fn has_rank(job: Job, design: Design, aim: Aim, earned: Rank) -> Bool {
  opaque
  if assess(job, design) returns whole {
    (earned.misses == 0) == whole.passes()
      and if price_of(job, aim, design) returns price {
        earned.costs() == costs(whole, aim.goal, price)
      }
  }
}

// The best design so far, with its rank when it's assessed in full.
data Leader { design: Design, rank: Rank, screen: Screen }

// The first leader is the best in the cases alone. A design can tie with it in full and yet be
// worse in the cases, so it keeps the lead on a tie, and length only decides among the others.
// Nothing that's proved depends on this, but which of two such designs is reported does.
fn Leader.new(job: Job, aim: Aim, first: Design) -> Leader {
  from first

  claim identical(result.design, first) and result.is_sound(job, aim)

  opening = assess(job, first)
  earned = rank(opening, aim.goal, price_of(job, aim, first))
  Leader { design: first, rank: earned.winning_ties(), screen: Screen(opening) }
}

spec fn Leader.is_sound(self, job: Job, aim: Aim) -> Bool {
  @rank.is_valid() and has_rank(job, @design, aim, @rank)
}

// Gives this design the lead, if it's better.
fn Leader.challenge(edit self, job: Job, aim: Aim, design: Design, price: Money?) {
  from design

  proved require @is_sound(job, aim), has_price(job, aim, design, price)

  claim @is_sound(job, aim) and is_no_better(job, design, aim, @rank)
  claim every other: Design {
    if is_no_better(job, other, aim, old @rank) { is_no_better(job, other, aim, @rank) }
  }

  claim (identical(@design, old @design) and identical(@rank, old @rank))
    or identical(@design, design)

  if @screen.better_rank(job, aim, design, price, @rank) is none { return }
  earned = rank(assess(job, design), aim.goal, price)
  if earned < @rank { (@design, @rank) = (design, earned) }
}

// Challenges with every laminate and voltage, at one length.
fn Leader.challenge_at(edit self, job: Job, aim: Aim, length: FreeLength) {
  from job
  proved require @is_sound(job, aim), is_allowed_length(job, length)

  claim @is_sound(job, aim)
  claim if is_allowed(job, old @design) { is_allowed(job, @design) }
  claim every other: Design {
    if is_no_better(job, other, aim, old @rank) { is_no_better(job, other, aim, @rank) }
  }

  claim every design: Design {
    if design.length_mm == length and is_allowed(job, design) {
      is_no_better(job, design, aim, @rank)
    }
  }

  (listed, all_volts) = (candidates(job, aim, length), scattered_voltages(job, length))
  for tried, volts in all_volts {
    invariant every earlier in all_volts[..tried] {
      every candidate in listed { is_no_better(job, candidate.at(earlier), aim, @rank) }
    }

    for candidate in listed { @challenge(job, aim, candidate.at(volts), candidate.price) }
  }

  prove every volts: Volts {
    if can_supply(job, volts) {
      every candidate in listed { is_no_better(job, candidate.at(volts), aim, @rank) }
    }
  }
}

// The best design when each is assessed in full. It's quickest if few are better than the first.
fn best_from(job: Job, aim: Aim, first: Design) -> Design {
  from job, first

  claim if is_allowed(job, first) { is_allowed(job, result) }
  claim any earned: Rank {
    has_rank(job, result, aim, earned) and every design: Design {
      if is_allowed(job, design) and is_shallow(job, design.length_mm) {
        is_no_better(job, design, aim, earned)
      }
    }
  }

  var leader = Leader(job, aim, first)
  all_lengths = scattered_lengths(job)
  for done, length in all_lengths {
    invariant every design: Design {
      if is_allowed(job, design) and all_lengths[..done].has(design.length_mm) {
        is_no_better(job, design, aim, leader.rank)
      }
    }

    leader.challenge_at(job, aim, length)
  }

  leader.design
}

// Whether the first design is at least as good a choice as the second, if that one passes.
spec fn is_as_good(job: Job, aim: Aim, found: Assessment, other: Assessment) -> Bool {
  if other.passes() {
    found.passes()
      and if price_of(job, aim, found.design) returns price {
        if price_of(job, aim, other.design) returns other_price {
          costs(found, aim.goal, price) <= costs(other, aim.goal, other_price)
        }
      }
  }
}

// Returns the best design that passes or, if none does, the one that comes nearest among the
// lengths that fit. It only returns one that passes and can't be cut if they're all like that.
fn best_design(job: Job, aim: Aim) -> Design {
  from job

  claim is_allowed(job, result)

  // If any allowed design passes, then so does this one, and it costs no more.
  claim every design: Design {
    if is_allowed(job, design) {
      if assess(job, design) returns other {
        if assess(job, result) returns found { is_as_good(job, aim, found, other) }
      }
    }
  }

  best_from(job, aim, best_in_cases(job, aim))
}

// Assesses the best design or, if none passes, the same nearest miss as without the order.
pub fn assess_best(job: Job, goal: Goal, order: Order?) -> Assessment {
  from job

  claim identical(result.job, job) and is_allowed(job, result.design)
  claim every design: Design {
    if is_allowed(job, design) {
      if assess(job, design) returns other { is_as_good(job, Aim { goal, order }, result, other) }
    }
  }

  // The harm, stated without the tie-breaks. If a design passes and can be cut, then so does the
  // one with the least cost, and it costs no more.
  claim every design: Design {
    if goal is :cost and is_allowed(job, design) {
      if assess(job, design) returns other
          and price_of(job, Aim { goal, order }, design) returns offer {
        if price_of(job, Aim { goal, order }, result.design) returns chosen {
          if other.passes() and offer is some(rival) {
            result.passes() and chosen is some(total) and total <= rival
          }
        }
      }
    }
  }

  best = assess(job, best_design(job, Aim { goal, order }))
  if best.passes() or order is none { return best }

  // The order can sway which of several equal misses is found, so search again without it.
  assess(job, best_design(job, Aim { goal }))
}
