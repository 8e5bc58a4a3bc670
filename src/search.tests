// Compares the search with a model that assesses every design in full, and then applies the rules
// in NOTES.md one after another.
import ./helpers { Notch, between, is_close, passing_design, sample_job_varying }
import ./material { Material }
import ./order { SheetEntry }
import ./quote { quote_for }
import ./units { Mm }

// Small enough to assess every design. That's quicker without the tolerances that matter least.
fn small_job() -> Job {
  var job = sample_job_varying([:ceramic, :shim, :ceramic_modulus, :d31, :volts, :rest])
  job.ceramics = [job.ceramics[1]]
  job.ceramics[0].material().thicknesses_mm = [0.3, 0.25]
  job.ceramics[0].material().max_microstrain = 650.0
  job.shims[0].thicknesses_mm = [0.2]
  job.shims[1].thicknesses_mm = [0.3, 0.1]
  job.supply.step_volts = 90
  job.cut.length_step_mm = 11
  job
}

fn assess_length(job: Job, length_mm: FreeLength) -> List<Assessment> {
  var assessments = List<Assessment>()
  for ceramic in job.ceramics {
    for ceramic_mm in ceramic.material().thicknesses_mm {
      for shim in job.shims {
        for shim_mm in shim.thicknesses_mm {
          for setting in 1..=job.supply.max_volts / job.supply.step_volts {
            volts = setting * job.supply.step_volts
            assessments.push(assess(job, Design {
              ceramic,
              ceramic_mm,
              shim,
              shim_mm,
              length_mm,
              volts,
            }))
          }
        }
      }
    }
  }

  assessments
}

// Goes on until a stack is found to be too deep, so that it doesn't depend on `lengths`. Every step
// in these tests is long enough to clear the clamp.
fn assess_everything(job: Job) -> List<Assessment> {
  step = job.cut.length_step_mm
  var assessments = assess_length(job, step), length = step * 2
  while assess_cases(job, Design { ..assessments[0].design, length_mm: length }, [0]).fits(:depth) {
    assessments.append(assess_length(job, length))
    length += step
  }

  assessments
}

// How far each broken limit is missed, in proportion.
fn misses(assessment: Assessment) -> List<F64> {
  (job, design, stack) = (assessment.job, assessment.design, assessment.stack)
  readable = F64(job.reading.min_height_mm)
  [
    1.0 - assessment.worst(:dot_height).value / readable,
    1.0 - assessment.worst(:holding_force).value / job.reading.min_holding_force_mn,
    assessment.worst(:lowered_height).value / readable,
    assessment.worst(:ceramic_strain).value / design.ceramic.material().max_microstrain - 1.0,
    assessment.worst(:shim_strain).value / design.shim.max_microstrain - 1.0,
    assessment.worst(:field).value / design.ceramic.max_field_v_per_mm - 1.0,
    assessment.worst(:volts).value / F64(job.supply.max_volts) - 1.0,
    F64(stack.depth) / F64(job.cell.max_depth_mm) - 1.0,
    F64(stack.width) / F64(job.cell.width_mm) - 1.0,
    F64(stack.height) / F64(job.cell.max_height_mm) - 1.0,
  ].filter(miss => miss > 0.0)
}

fn total(assessment: Assessment, order: Order) -> Money? {
  quote_for(assessment.job, order, assessment.design)?.total()
}

fn amount(assessment: Assessment, goal: Goal) -> F64 {
  (job, design) = (assessment.job, assessment.design)
  match goal {
    // Without prices, the least cost stands for the default goal.
    :ceramic | :cost => {
      stagger = 1.5 * F64(job.cell.dot_pitch_mm)
      average_strip = F64(job.cut.clamp_mm + design.length_mm + job.cut.overhang_mm) + stagger
      F64(design.ceramic_mm) * average_strip
    }
    :depth => F64(design.length_mm)
    :height => F64(assessment.stack.height)
    :volts => F64(design.volts)
  }
}

fn keep_least(edit assessments: List<Assessment>, key: fn(Assessment) -> F64) {
  least = assessments.map(key).min() else panic("there's always a design")
  assessments.retain(assessment => is_close(key(assessment), least))
}

fn describe(design: Design) -> Text {
  ceramic = "{design.ceramic_mm} {design.ceramic.material().name}"
  "{ceramic} on {design.shim_mm} {design.shim.name}, {design.length_mm} mm, {design.volts} V"
}

// Returns what the search finds, having checked it against all the designs.
fn checked_best(job: Job, goal: Goal, everything: [Assessment]) -> Assessment {
  var best = copy everything
  keep_least(edit best, assessment => F64(misses(assessment).size))
  keep_least(edit best, assessment => misses(assessment).sum())
  for tie_break in [goal, :ceramic, :volts, :height] {
    keep_least(edit best, assessment => amount(assessment, tie_break))
  }

  found = assess_best(job, goal, none)
  expect best.map(assessment => describe(assessment.design)).has(describe(found.design))
  expect found.passes() == everything.any(assessment => assessment.passes())
  found
}

// Checks the search with an order against all the designs.
fn expect_best_buy(job: Job, goal: Goal, order: Order, everything: [Assessment]) {
  found = assess_best(job, goal, order)
  var best = everything.filter(assessment => assessment.passes())
  if best.is_empty() {
    without = assess_best(job, if goal is :cost { :ceramic } else { goal }, none)
    expect describe(found.design) == describe(without.design)
    return
  }

  expect found.passes()
  best.retain(assessment => total(assessment, order) is not none)
  if best.is_empty() { return }

  if goal is :cost {
    least = best.filter_map(assessment => total(assessment, order)).min()
    best.retain(assessment => total(assessment, order) == least)
  }

  for tie_break in [goal, :ceramic, :volts, :height] {
    keep_least(edit best, assessment => amount(assessment, tie_break))
  }

  expect best.map(assessment => describe(assessment.design)).has(describe(found.design))
}

test "no passing design beats the one that the search finds" {
  set_time_limit(120s)
  var job = small_job()
  (force, height) = each((25.0, Mm(14)), (40.0, Mm(11)))
  job.reading.min_holding_force_mn = force
  job.cell.max_height_mm = height
  job.finger.press_mn = 20.0
  everything = assess_everything(job)
  expect everything.count(assessment => assessment.passes()) >= 3
  for goal in Goal.all { expect checked_best(job, goal, everything).passes() }
}

test "if nothing passes, the search finds the nearest miss" {
  set_time_limit(120s)
  var job = small_job()
  job.reading.min_holding_force_mn = 150.0
  found = checked_best(job, :ceramic, assess_everything(job))
  expect not found.meets(:holding_force) and misses(found).size == 1
}

// A job that has only its shims' thickness tolerances, and that most designs pass.
fn easy_job() -> Job {
  var job = sample_job_varying([:shim])
  for edit ceramic in job.ceramics { ceramic.material().max_microstrain = 2000.0 }
  job.finger.press_mn = 5.0
  job.reading.min_holding_force_mn = 5.0
  job.cell.max_height_mm = 20
  job
}

test "ties go to less ceramic, then fewer volts, then a lower stack" {
  set_time_limit(120s)
  var job = easy_job()
  job.ceramics[0].material().thicknesses_mm = [0.25]
  job.shims = [job.shims[1], job.shims[0]]
  for edit shim in job.shims { shim.thicknesses_mm = [0.1] }
  job.reading.min_holding_force_mn = 20.0
  job.supply.step_volts = 50
  job.cut.length_step_mm = 50  // With one length, every design ties on depth.

  // PZT-5H passes at 150 V, and PZT-5A at 200 V in a lower stack. Brass is lower than glass-epoxy.
  (stronger_mm, expected) = each(
    (Mm(0.3), "0.250 PZT-5A on 0.100 brass, 50.000 mm, 200 V"),
    (Mm(0.25), "0.250 PZT-5H on 0.100 brass, 50.000 mm, 150 V"),
  )

  job.ceramics[1].material().thicknesses_mm = [stronger_mm]
  expect describe(checked_best(job, :depth, assess_everything(job)).design) == expected
}

test "a tie between two lengths goes to the one that led first, or else to the shorter" {
  var job = easy_job()
  job.shims[0].thickness_tolerance_mm = 0

  // These two use as much ceramic, and their stacks are as high.
  worse = passing_design(job)
  short = Design { ..worse, ceramic_mm: 0.255, shim_mm: 0.052, length_mm: 39.25 }
  long = Design { ..worse, ceramic_mm: 0.25, shim_mm: 0.116, length_mm: 40.25 }
  ranks = [short, long].map(design => rank(assess(job, design), :ceramic, Money(0)))
  expect ranks[0].misses == 0 and ranks[0] == Rank { ..ranks[1], length: ranks[0].length }

  (first, challengers, winner) =
    each((worse, [short, long], short), (worse, [long, short], short), (long, [short, worse], long))

  aim = Aim { goal: :ceramic }
  var leader = Leader(job, aim, first)
  for design in challengers { leader.challenge(job, aim, design, Money(0)) }
  expect leader.design.length_mm == winner.length_mm
}

// Its brittle shim passes in every tolerance case, and fails between them.
fn brittle_job() -> Job {
  var job = easy_job()
  job.ceramics = [job.ceramics[1]]
  job.ceramics[0].material().thicknesses_mm = [0.15]
  loose = Material { ..job.shims[1], thicknesses_mm: [0.3], thickness_tolerance_mm: 0.15 }
  job.shims = [
    Material { ..loose, name: "brittle", max_microstrain: 228.0 },
    Material { ..loose, name: "tough", thicknesses_mm: [0.29], thickness_tolerance_mm: 0.16 },
  ]

  job.supply.step_volts = 156
  job.cut.length_step_mm = 61.789
  job.cell.max_depth_mm = 80
  job.cell.max_height_mm = 30
  job
}

test "the search passes over a design that only fails between its tolerance cases" {
  job = brittle_job()
  expect best_in_cases(job, Aim { goal: :height }).shim.name == "brittle"
  found = checked_best(job, :height, assess_everything(job))
  expect found.passes() and found.design.shim.name == "tough"
}

// A large sheet of the material's first thickness.
fn listed(material: Material, price: Money) -> SheetEntry {
  SheetEntry {
    name: material.name,
    thickness_mm: material.thicknesses_mm[0],
    length_mm: 100,
    width_mm: 100,
    price,
    on_hand: 0,
  }
}

fn order_of(ceramics: [SheetEntry], shims: [SheetEntry]) -> Order {
  Order { cells: 10, spare_percent: 5, kerf_mm: 0.2, edge_mm: 1, ceramics, shims }
}

test "a cheaper design isn't bought if it fails between its tolerance cases" {
  job = brittle_job()
  order = order_of(
    [listed(job.ceramics[0].material(), 1)],
    [listed(job.shims[0], 1), listed(job.shims[1], 2)],
  )
  found = assess_best(job, :cost, order)
  expect found.passes() and found.design.shim.name == "tough"
}

test "an order doesn't change which of two equal misses is the nearest" {
  var job = brittle_job()
  job.shims[1] = Material { ..job.shims[0], name: "twin" }
  order = order_of([listed(job.ceramics[0].material(), 1)], [listed(job.shims[1], 1)])
  expect best_design(job, Aim { goal: :cost, order }).shim.name == "twin"
  expect assess_best(job, :cost, order).design.shim.name == "brittle"
  expect assess_best(job, :ceramic, none).design.shim.name == "brittle"
}

type Pick = Int where 0 <= it <= 2

// Each limit is easy to meet at 0, and tightens from there.
data Draw {
  ceramics: [Pick; 2],
  shims: [Pick; 2],
  is_weak_ceramic_first: Bool,
  shim_tolerance: Notch,
  supply_tolerance: Pick,
  step_volts: Pick,
  length_step: Notch,
  overhang: Notch,
  limits: List<(Limit, Notch)>,
}

type Limit = press | force | rest | ceramic_strain | shim_strain | field | depth | width | height

fn Draw.job(self) -> Job {
  var job = easy_job()
  for index, pick in @ceramics {
    job.ceramics[index].material().thicknesses_mm = [Mm.units(200 + 50 * pick)]
  }

  for index, pick in @shims {
    job.shims[index].thicknesses_mm = [Mm.units(300 - 50 * pick)]
  }

  job.shims[1].thickness_tolerance_mm = Mm.units(8 * @shim_tolerance)
  job.supply.tolerance_percent = 3.0 * F64(@supply_tolerance)
  job.supply.step_volts = [150, 140, 100][@step_volts]
  job.cut.length_step_mm = Mm.units(27_000 - 400 * @length_step)
  job.cut.overhang_mm = Mm.units(50 * @overhang)
  for (limit, notch) in @limits {
    match limit {
      :press => job.finger.press_mn = between(5.0, 100.0, notch)
      :force => job.reading.min_holding_force_mn = between(5.0, 150.0, notch)
      :rest => job.pin.rest_height_mm = Mm.units(350 + 20 * notch)
      :ceramic_strain => job.ceramics[1].material().max_microstrain = between(800.0, 100.0, notch)
      :shim_strain => for edit shim in job.shims {
        shim.max_microstrain = between(400.0, 50.0, notch)
      }
      :field => job.ceramics[1].max_field_v_per_mm = between(1500.0, 300.0, notch)
      :depth => job.cell.max_depth_mm = Mm(70 - 2 * notch)
      :width => job.cell.width_mm = Mm.units(6400 - 30 * notch)
      :height => job.cell.max_height_mm = Mm.units(14_000 - 400 * notch)
    }
  }

  if not @is_weak_ceramic_first { job.ceramics = job.ceramics.reversed() }
  job
}

test "the search agrees with the model on any small job" (draw: Draw, goal: Goal) {
  set_time_limit(120s)
  job = draw.job()
  _ = checked_best(job, goal, assess_everything(job))
}

// A sheet that's long enough for only some of a Draw's designs.
data Offer { length: Notch, price: Pick, on_hand: Pick }

fn Offer.entry(self, material: Material) -> SheetEntry {
  SheetEntry {
    ..listed(material, Money(2 - @price)),
    length_mm: Mm(90 - 3 * @length),
    width_mm: 30,
    on_hand: 4 * @on_hand,
  }
}

test "with an order, the search agrees with the model on any small job" (
  draw: Draw,
  offers: [Offer; 4],
) {
  set_time_limit(120s)
  job = draw.job()
  order = order_of(
    [offers[0].entry(job.ceramics[0].material()), offers[1].entry(job.ceramics[1].material())],
    [offers[2].entry(job.shims[0]), offers[3].entry(job.shims[1])],
  )

  everything = assess_everything(job)
  for goal in Goal.all { expect_best_buy(job, goal, order, everything) }
}
