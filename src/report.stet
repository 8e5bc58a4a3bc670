// Words an assessment and its order for the workshop.
import unicode
import ./assessment { Assessment }
import ./cutting { Run }
import ./design { Design, Row, row_count }
import ./job { Job }
import ./limits { Dimension, Measure }
import ./material { Kind }
import ./quote { Purchase, Quote, strips_needed }
import ./stack { Dot }
import ./survey { Extreme }
import ./tolerance { Factor, Specimen, Tolerances, case_count }

fn places(measure: Measure) -> Int {
  if measure is :dot_height | :lowered_height { 3 } else { 1 }
}

// Rounds toward the bad side, so that a figure never flatters a design.
fn figure(measure: Measure, value: F64) -> Text {
  digits = places(measure)
  var shown = value.round_to(digits)
  if not measure.meets(value, shown) {
    step = 0.1.powi(digits)
    shown += if measure.is_minimum() { -step } else { step }
  }

  shown.to_fixed(digits)
}

fn dots_of(row: Row) -> List<Dot> { Dot.all.filter(dot => dot.row == row) }

fn dot_numbers(dots: [Dot]) -> List<Text> { dots.map(dot => "{dot.number}") }

// There are at least two, since the dots of a row have like strips.
fn name_dots(dots: [Dot]) -> Text {
  if dots.size == Dot.all.size { return "all dots" }
  numbers = dot_numbers(dots)
  last = numbers.size - 1
  "dots {numbers[..last].join(", ")} and {numbers[last]}"
}

// A line that fails names every dot that breaks its limit. One that's ok names the worst.
fn place(assessment: Assessment, measure: Measure) -> Text {
  if not assessment.meets(measure) { return name_dots(assessment.failing_dots(measure)) }
  worst = assessment.worst(measure)
  is_everywhere = assessment.rows.all(row => row.worst(measure.figure).value == worst.value)
  name_dots(if is_everywhere { Dot.all } else { dots_of(worst.row) })
}

fn mark(is_met: Bool) -> Text {
  if is_met { "ok" } else { "FAILS" }
}

fn verdict(assessment: Assessment) -> Text {
  if assessment.passes() {
    return "PASS: meets every limit in all {case_count.with_commas()} tolerance cases.\n"
  }

  unmet = Measure.all.filter(measure => not assessment.meets(measure))
  oversize = Dimension.all.filter(dimension => not assessment.fits(dimension))
  names = unmet.map(measure => "{measure.label}") + oversize.map(side => "stack {side.name}")
  "FAIL: {names.join(", ")}.\n"
}

fn summary(assessment: Assessment) -> Text {
  design = assessment.design
  cut = assessment.job.cut
  unicode.format_table(
    [
      ["Ceramic", "{design.ceramic_mm} mm {design.ceramic.material().name}, on each face"],
      ["Shim", "{design.shim_mm} mm {design.shim.name}"],
      ["Strips", "{design.thickness(assessment.job)} mm thick with glue, {cut.width_mm} mm wide"],
      ["Length", "{design.length_mm} mm from clamp to pin, on the shortest"],
      ["Drive", "{design.volts} V"],
    ],
    [],
  )
}

fn checks(assessment: Assessment) -> Text {
  var lines: List<List<Text>> = [["Check", "Worst", "Limit", "Result", "Where"]]
  for measure in Measure.all {
    worst = assessment.worst(measure)
    bound = if measure.is_minimum() { "at least" } else { "at most" }
    limit = "{bound} {measure.limit(assessment.job, assessment.design)} {measure.unit}"
    lines.push([
      measure.label,
      figure(measure, worst.value),
      limit,
      mark(assessment.meets(measure)),
      place(assessment, measure),
    ])
  }

  for dimension in Dimension.all {
    lines.push([
      "stack {dimension.name}",
      "{dimension.size(assessment.stack)}",
      "at most {F64(dimension.limit(assessment.job))} mm",
      mark(assessment.fits(dimension)),
    ])
  }

  unicode.format_table(lines, [:left, :right])
}

fn strips(assessment: Assessment) -> Text {
  var lines: List<List<Text>> = [
    ["Dot", "Pile", "Cut to", "Clamp to pin", "Level", "Rise", "Drop", "Dot height", "Holds"],
  ]

  for strip in assessment.stack.strips.sorted_by(
    strip => (strip.dot.column is :right, strip.level)
  ) {
    survey = assessment.rows[strip.dot.row]
    lines.push([
      "{strip.dot.number}",
      strip.dot.column.name,
      "{assessment.design.cut_length(assessment.job, strip.dot.row)}",
      "{assessment.design.reach(assessment.job, strip.dot.row)}",
      "{strip.level}",
      "{assessment.travels[strip.dot.row].rise}",
      "{assessment.travels[strip.dot.row].drop}",
      figure(:dot_height, survey.worst(:dot_height).value),
      "{figure(:holding_force, survey.worst(:holding_force).value)} mN",
    ])
  }

  "Strips, in mm. A level is from the stack's ceiling down to the strip's top face.\n"
    + unicode.format_table(lines, [
      :left,
      :left,
      :right,
      :right,
      :right,
      :right,
      :right,
      :right,
      :right,
    ])
}

fn side_view(job: Job, design: Design) -> Text {
  first_pin = 24  // in columns
  pitch = 6

  var numbers = " ".repeat(first_pin - 1), surface = "-".repeat(first_pin), pile = ""
  for row in 0..row_count {
    numbers += dot_numbers(dots_of(row)).join(",").pad_end(pitch)
    surface += "o".pad_end(pitch, '-')
    strip = "###".pad_end(first_pin + pitch * row, '=') + "|="
    lower_pins = "| ".pad_start(pitch).repeat(row_count - 1 - row)
    pile += "{strip}{lower_pins}  {design.cut_length(job, row)} mm\n"
  }

  "From the side, not to scale: ### clamp, === strip, | pin, o dot.\n"
    + "{numbers.trim_end()}\n{surface}\n{pile}"
}

fn specimen(assessment: Assessment, extreme: Extreme) -> Specimen {
  Tolerances(assessment.job, assessment.design, extreme.row).specimen_at(extreme.point)
}

fn extreme_cases(assessment: Assessment) -> Text {
  // All the dots that fall short hold nothing, so their heights have to tell them apart.
  least_force = assessment.worst(:holding_force)
  weakest = if least_force.value > 0.0 { least_force } else { assessment.worst(:dot_height) }
  is_shim_at_fault = assessment.meets(:ceramic_strain) and not assessment.meets(:shim_strain)
  strongest = assessment.worst(if is_shim_at_fault { :shim_strain } else { :ceramic_strain })
  (weak, strong) = (specimen(assessment, weakest), specimen(assessment, strongest))

  var lines: List<List<Text>> = [
    ["Tolerance case", "Weakest", "Most strained"],
    ["strips of", name_dots(dots_of(weakest.row)), name_dots(dots_of(strongest.row))],
  ]

  for factor in Factor.all {
    lines.push([
      factor.label,
      weak.value(factor).to_fixed(3),
      strong.value(factor).to_fixed(3),
      factor.unit,
    ])
  }

  unicode.format_table(lines, [:left, :right, :right])
}

pub fn describe(assessment: Assessment) -> Text {
  [
    verdict(assessment),
    summary(assessment),
    checks(assessment),
    strips(assessment),
    side_view(assessment.job, assessment.design),
    extreme_cases(assessment),
  ].join("\n")
}

pub fn stock(design: Design, kind: Kind) -> Text {
  (name, thickness) = design.stock(kind)
  "{thickness} mm {name}"
}

fn lane_contents(job: Job, design: Design, run: Run) -> Text {
  var lengths = List<Text>()
  for row in reverse 0..row_count {
    if run.pieces[row] > 0 {
      lengths.push("{run.pieces[row]} x {design.cut_length(job, row)}")
    }
  }

  lengths.join(", ")
}

fn cutting_plan(job: Job, design: Design, kind: Kind, purchase: Purchase) -> Text {
  plan = purchase.plan
  size = "{plan.entry.length_mm} x {plan.entry.width_mm} mm"
  var text = "{kind.label}: {stock(design, kind)}, sheet {size}\n"
  text += "  sheets {plan.sheets}, lanes per sheet {plan.lanes_per_sheet}, {plan.direction.name}\n"

  var first = 1
  for run in plan.runs {
    lanes = if run.lanes == 1 { "lane {first}" } else { "lanes {first}-{first + run.lanes - 1}" }
    text += "  {lanes}: {lane_contents(job, design, run)}\n"
    first += run.lanes
  }

  text + "  buy {purchase.sheets_to_buy()} at {plan.entry.price}: {purchase.cost()}\n"
}

pub fn describe_order(assessment: Assessment, quote: Quote) -> Text {
  // Nothing is ever ordered for a design that fails.
  proved require assessment.passes(), quote.is_for(assessment.job, assessment.design)

  (job, design, order) = (assessment.job, assessment.design, quote.ceramic.plan.order)
  "Order: cells {order.cells}, strips of each length {strips_needed(order)}\n"
    + cutting_plan(job, design, :ceramic, quote.ceramic)
    + cutting_plan(job, design, :shim, quote.shim)
    + "Total: {quote.total()}, or {quote.total().div(order.cells, :up)} a cell"
}
