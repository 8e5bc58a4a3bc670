// These tests run the real main on a simulated machine. They're grouped by subject, and searches
// that would take too long here are in the scripts in test/.
import server/scenarios { CommandResult, read_file, run_command, write_file }
import ./helpers { sample_order_text, sample_text }
import ./variants { with_field, with_fields, without_field }

const small_job: Str = embed "../test/jobs/small.json"
const light_touch_job: Str = embed "../test/jobs/light_touch.json"

// A soft film on thick, uneven glue. Its dot lowers in every tolerance case, but not on a shim of
// 0.019 mm, which is between them.
const film_job: Str = embed "../test/jobs/film.json"

// With this step, the only length that fits is the best one, which keeps the search short.
const one_length = with_field(sample_text, "cut.length_step_mm", "46.5")

const small_order: Str = embed "../test/orders/cheapest.json"

// The longest piece, and ten lanes, fit the ceramic exactly. Two pieces fit the shim exactly.
const tight_order: Str = embed "../test/orders/tight.json"

// The tight order lists its ceramic both ways round. This changes the long side of each.
fn with_ceramic_side(mm: Str) -> Text {
  with_fields(tight_order, [("ceramics[0].width_mm", mm), ("ceramics[1].length_mm", mm)])
}

const reports = embed "../test/reports/"

// The expected output that's saved in test/reports under this name.
fn saved(name: Str) -> Text {
  (_, bytes) = reports.first_where(((file, _)) => file == "{name}.out")
    else panic("there's no report named {name}")
  bytes.utf8() else panic("a report is text")
}

// A `check` of a design that passes the sample job, but for the options that are given.
fn check_with(
  job: Str = "job",
  ceramic: Str = "PZT-5H",
  ceramic_mm: Str = "0.3",
  shim: Str = "brass",
  shim_mm: Str = "0.2",
  length_mm: Str = "52",
  volts: Str = "280",
) -> Text {
  laminate = "--ceramic {ceramic} --ceramic-mm {ceramic_mm} --shim {shim} --shim-mm {shim_mm}"
  "check {job} {laminate} --length-mm {length_mm} --volts {volts}"
}

const good_check = check_with()
const weak_check = check_with(volts: "200")

// The design that the sample's search finds.
const best_check = check_with(
  ceramic_mm: "0.25",
  shim: "glass-epoxy",
  shim_mm: "0.3",
  length_mm: "46.5",
  volts: "240",
)

fn with_tool(scene: fn()) {
  scenarios.run(
    main,
    autostart: false,
    files: [("job", sample_text), ("order", sample_order_text)],
    scene,
  )
}

fn refused(message: Str) -> CommandResult {
  CommandResult { exit_code: 2, stderr: "benders: {message}\n" }
}

// Designs that pass

test "check prints the report of a design that passes" with scenarios {
  with_tool(() => {
    expect run_command(good_check) == CommandResult { stdout: saved("check") }
    expect run_command(check_with(job: "-"), input: sample_text).stdout == saved("check")
  })
}

// 240 V and 9% more, across 0.24 mm, is 1090 V/mm.
test "check passes a field that the supply's tolerance puts exactly on its limit" with scenarios {
  with_tool(() => {
    loose = [("supply.tolerance_percent", "9"), ("ceramics[1].max_field_v_per_mm", "1090")]
    write_file("job", with_fields(sample_text, loose))
    checked = run_command(check_with(ceramic_mm: "0.25", volts: "240"))
    expect checked.stdout.contains("1090.0  at most 1090 V/mm         ok")
  })
}

test "a stack passes on its limits, and fails a micrometre past them" with scenarios {
  (depth, width, height, expected) = each(
    ("66.9", "6.1", "10.679", CommandResult { stdout: saved("check_stack_on_limits") }),
    (
      "66.899",
      "6.099",
      "10.678",
      CommandResult { exit_code: 1, stdout: saved("check_stack_past_limits") },
    ),
  )

  job = with_fields(light_touch_job, [
    ("cell.max_depth_mm", depth),
    ("cell.width_mm", width),
    ("cell.max_height_mm", height),
  ])

  with_tool(() => {
    write_file("job", job)
    expect run_command(good_check) == expected
  })
}

// Designs that fail

test "check names each limit that a design misses, and exits with 1" with scenarios {
  with_tool(() => {
    weak = run_command(check_with(length_mm: "60", volts: "100"))
    expect weak.exit_code == 1
    expect weak.stdout.starts_with("FAIL: dot height, holding force, lowered dot, stack depth.\n")

    strong = run_command(check_with(volts: "350"))
    expect strong.exit_code == 1
    expect strong.stdout.starts_with("FAIL: ceramic strain, voltage.\n")
  })
}

// With a soft upper ceramic on a stiff lower one, this design is strained to 614.85 microstrain.
test "check fails a design that's overstrained when its two ceramics differ" with scenarios {
  with_tool(() => {
    thin = check_with(ceramic_mm: "0.25", shim: "glass-epoxy", length_mm: "44.5", volts: "260")
    checked = run_command(thin)
    expect checked.stdout.lines()[0] == "FAIL: ceramic strain."
    expect checked.stdout.contains("ceramic strain   614.9")
  })
}

test "check fails a design whose dot only stays up between its tolerance cases" with scenarios {
  film = check_with(job: "-", ceramic: "film", ceramic_mm: "0.015", shim: "steel", shim_mm: "0.035")
  with_tool(() => {
    expect run_command(film, input: film_job)
      == CommandResult { exit_code: 1, stdout: saved("check_film") }
  })
}

test "a line that fails for every dot says so, though one row is the worst" with scenarios {
  with_tool(() => {
    expect run_command(weak_check)
      == CommandResult { exit_code: 1, stdout: saved("check_low_volts") }

    write_file("job", with_field(sample_text, "pin.rest_height_mm", "0.67"))
    expect run_command(best_check)
      == CommandResult { exit_code: 1, stdout: saved("check_high_rest") }
  })
}

test "a failure names each dot that fails, and shows a shim that's overstrained" with scenarios {
  job = with_fields(sample_text, [
    ("shims[0].max_microstrain", "195"),
    ("cut.width_tolerance_mm", "0"),
    ("pin.stop_tolerance_mm", "0"),
    ("reading.min_holding_force_mn", "58.2"),
  ])

  with_tool(() => {
    write_file("job", job)
    expect run_command(good_check)
      == CommandResult { exit_code: 1, stdout: saved("check_brittle_shim") }
  })
}

// The search

test "design reports a design that check agrees with" with scenarios {
  with_tool(() => {
    expect run_command("design -", input: one_length) == CommandResult { stdout: saved("design") }

    checked = run_command(best_check)
    expect saved("design").cut('\n').1 == checked.stdout
  })
}

test "design can aim for something else" with scenarios {
  with_tool(() => {
    output = run_command("design - --least height", input: one_length).stdout
    expect output.starts_with("Of the designs that pass, this has the least stack height.\n")
    expect output.contains("stack height     9.779")
  })
}

test "design passes over a dot that only stays up between its tolerance cases" with scenarios {
  one_design = with_fields(film_job, [("cut.length_step_mm", "52"), ("supply.step_volts", "280")])
  with_tool(() => {
    expect run_command("design -", input: one_design) == CommandResult {
      exit_code: 1,
      stdout: "No design passes. This one comes nearest.\n{saved("check_film")}",
    }

    finer = run_command("design -", input: with_field(one_design, "supply.step_volts", "20"))
    expect finer.exit_code == 0 and finer.stdout.contains("Drive    300 V")
  })
}

test "design says what's in the way when nothing passes" with scenarios {
  with_tool(() => {
    narrow = run_command("design -", input: with_field(one_length, "cell.width_mm", "6"))
    expect narrow.exit_code == 1
    expect narrow.stdout.starts_with(
      "No design passes. This one comes nearest.\nFAIL: stack width.\n"
    )
  })
}

test "the nearest miss fits the depth, though a deeper design breaks fewer limits" with scenarios {
  set_time_limit(120s)
  with_tool(() => {
    // With this step, 30 mm is the last length that fits, and the next is 45 mm.
    shallow = [("cell.max_depth_mm", "45"), ("cut.length_step_mm", "15")]
    write_file("job", with_fields(sample_text, shallow))
    nearest = run_command("design job")
    expect nearest.exit_code == 1
    expect nearest.stdout.lines()[1] == "FAIL: ceramic strain, field."
    expect nearest.stdout.contains("Length   30.000 mm")

    for deeper in [
      check_with(shim: "glass-epoxy", shim_mm: "0.1", length_mm: "43", volts: "290"),
      check_with(shim: "glass-epoxy", shim_mm: "0.2", length_mm: "45", volts: "280"),
    ] {
      expect run_command(deeper).stdout.lines()[0] == "FAIL: stack depth."
    }
  })
}

// Orders

test "check prints the order after a passing design's report" with scenarios {
  with_tool(() => {
    expect run_command("{good_check} --order order")
      == CommandResult { stdout: "{saved("check")}\n{saved("plan_sample_order")}" }
  })
}

test "check plans exact fits, and rounds the spares and a cell's cost up" with scenarios {
  with_tool(() => {
    write_file("order", tight_order)
    expect run_command("{good_check} --order order")
      == CommandResult { stdout: "{saved("check")}\n{saved("plan_tight_order")}" }
  })
}

test "check buys no sheets that are on hand, though they're listed in two entries" with scenarios {
  twice = with_fields(sample_order_text, [
    ("ceramics[7].on_hand", "16"),
    ("ceramics[8].length_mm", "72"),
    ("ceramics[8].width_mm", "72"),
    ("ceramics[8].price", "1900"),
    ("ceramics[8].on_hand", "16"),
  ])

  with_tool(() => {
    write_file("order", twice)
    output = run_command("{good_check} --order order").stdout
    expect output.contains("  buy 0 at 1900.00: 0.00\n")
    expect output.ends_with("Total: 210.00, or 5.25 a cell\n")
  })
}

test "check orders nothing for a design that fails, whether or not it can be cut" with scenarios {
  with_tool(() => {
    without = run_command(weak_check)
    expect without.exit_code == 1
    expect run_command("{weak_check} --order order") == without
    write_file("order", with_ceramic_side("67.699"))
    expect run_command("{weak_check} --order order") == without
  })
}

test "design orders nothing when no design passes, whatever the goal" with scenarios {
  set_time_limit(120s)
  (least, without) = each(("", ""), (" --least cost", ""), (" --least volts", " --least volts"))
  with_tool(() => {
    write_file("job", with_field(one_length, "cell.width_mm", "6"))
    nearest = run_command("design job{without}")
    expect nearest.exit_code == 1
    expect run_command("design job --order order{least}") == nearest
  })
}

// Another width or overhang

test "check judges and prices strips of the width that it's given" with scenarios {
  with_tool(() => {
    write_file("job", small_job)
    write_file("order", small_order)
    expect run_command("{good_check} --width-mm 2.6 --order order")
      == CommandResult { stdout: saved("check_narrower") }
    expect run_command("{good_check} --width-mm 2.1 --order order")
      == CommandResult { exit_code: 1, stdout: saved("check_too_weak") }
    expect read_file("job") == small_job
  })
}

test "a shorter overhang fits a sheet that the job's own doesn't" with scenarios {
  with_tool(() => {
    write_file("job", small_job)
    write_file("order", with_ceramic_side("67.3"))
    expect run_command("{good_check} --overhang-mm 0.6 --order order")
      == CommandResult { stdout: saved("check_shorter") }
    expect run_command("{good_check} --order order")
      == refused("no listed sheet fits the ceramic (0.300 mm PZT-5H)")
  })
}

test "strips that are too wide for the cell fail, and aren't refused" with scenarios {
  with_tool(() => {
    wide = run_command("{good_check} --width-mm 2.951 --order order")
    expect wide.exit_code == 1 and wide.stdout.starts_with("FAIL: stack width.\n")
    expect not wide.stdout.contains("Order:")
  })
}

test "each command's help describes the width and the overhang" with scenarios {
  command = each("design", "check")
  with_tool(() => {
    help = run_command("{command} --help").stdout
    expect help.contains("--width-mm N") and help.contains("cut.width_mm")
    expect help.contains("--overhang-mm N") and help.contains("cut.overhang_mm")
  })
}

// Names

test "a name is the same with a direction mark in the job, order or command" with scenarios {
  copper = "نحاس"
  with_tool(() => {
    with_brass = run_command("{good_check} --order order").stdout
    write_file("job", with_field(sample_text, "shims[0].name", `"نحاس\u200f"`))
    write_file("order", sample_order_text.replace("brass", `\u061cنحاس`))
    expect run_command("{check_with(shim: "\u{200e}{copper}")} --order order")
      == CommandResult { stdout: with_brass.replace("brass", copper) }
  })
}

// Refusals of a job

test "a job that can't be read is refused" with scenarios {
  with_tool(() => {
    expect run_command(check_with(job: "lost")) == refused("lost: no such file or folder")
    write_file("job", with_field(sample_text, "cut.width_mm", "0"))
    expect run_command(good_check) == refused("job: line 47: cut.width_mm: must be 0.001 to 1000")
    write_file("job", [u8(0xff)])
    expect run_command(good_check) == refused("job: isn't UTF-8")
  })
}

test "a name that's refused for a character that can't be seen says which" with scenarios {
  with_tool(() => {
    write_file("job", with_field(sample_text, "shims[0].name", `"\u202bنحاس"`))
    expect run_command("design job") == refused(
      "job: line 28: shims[0].name: can't be blank or hold control characters, but has U+202B"
    )
  })
}

test "an option doesn't excuse a mistake in the job's own figure" with scenarios {
  command = each("design job", good_check)
  job = each(
    without_field(sample_text, "cut.width_mm"),
    without_field(sample_text, "cut.overhang_mm"),
    with_field(sample_text, "cut.width_mm", "1.899"),
    with_field(sample_text, "cut.overhang_mm", "1.401"),
  )

  with_tool(() => {
    write_file("job", job)
    without = run_command(command)
    expect without.exit_code == 2
    expect run_command("{command} --width-mm 2.8 --overhang-mm 1") == without
  })
}

// Refusals of a command line

test "check refuses a design that can't be built" with scenarios {
  with_tool(() => {
    expect run_command(check_with(ceramic: "brass"))
      == refused("the stock has no ceramic named brass")
    expect run_command(check_with(shim: "gold")) == refused("the stock has no shim named gold")
    expect run_command(check_with(ceramic_mm: "0.4"))
      == refused("PZT-5H isn't stocked at 0.400 mm, only at 0.150, 0.200, 0.250, 0.300")
    expect run_command(check_with(shim_mm: "0.3"))
      == refused("brass isn't stocked at 0.300 mm, only at 0.050, 0.100, 0.150, 0.200")
    expect run_command(check_with(length_mm: "1"))
      == refused("--length-mm must be at least 1.100 to clear the clamp")
    expect run_command(check_with(volts: "0")).exit_code == 2
  })
}

test "a width or an overhang that isn't a length in its range is refused" with scenarios {
  not_number = "has to be a number with at most 3 decimal places (see --help)"
  command = each("design job", good_check)
  (option, message) = each(
    ("--width-mm 2.4005", "--width-mm {not_number}"),
    ("--width-mm 0", "--width-mm: must be 0.001 to 1000 (see --help)"),
    ("--width-mm 1000.001", "--width-mm: must be 0.001 to 1000 (see --help)"),
    ("--overhang-mm short", "--overhang-mm {not_number}"),
    ("--overhang-mm -0.001", "--overhang-mm: must be 0 to 1000 (see --help)"),
    ("--overhang-mm 1000.001", "--overhang-mm: must be 0 to 1000 (see --help)"),
  )

  with_tool(() => { expect run_command("{command} {option}") == refused(message) })
}

test "a width or an overhang that leaves no place for a pin is refused" with scenarios {
  too_narrow = "--width-mm must be at least 1.900 for the pins to stand on the strips"
  command = each("design job", good_check)
  (options, message) = each(
    ("--width-mm 1.899", too_narrow),
    ("--overhang-mm 0", "--overhang-mm must be at least 0.200 to reach the pin"),
    ("--overhang-mm 1.401", "--overhang-mm must be at most 1.400 to clear the next pin"),
    ("--overhang-mm 1.401 --width-mm 1.899", too_narrow),
  )

  with_tool(() => {
    expect run_command("{command} {options} --order order") == refused(message)
  })
}

test "a length or an overhang that's a micrometre past its limit is refused" with scenarios {
  with_tool(() => {
    write_file("job", light_touch_job)
    expect run_command(check_with(length_mm: "1.099"))
      == refused("--length-mm must be at least 1.100 to clear the clamp")
    expect run_command("design job --overhang-mm 1.401")
      == refused("--overhang-mm must be at most 1.400 to clear the next pin")
  })
}

test "the least cost needs an order" with scenarios {
  with_tool(() => {
    expect run_command("design job --least cost")
      == refused("--least cost needs --order (see --help)")
  })
}

// Refusals of an order

test "an order that can't be read is refused, even if the design fails" with scenarios {
  with_tool(() => {
    expect run_command("{weak_check} --order lost") == refused("lost: no such file or folder")
    write_file("order", with_field(tight_order, "shims[0].name", `"gold"`))
    expect run_command("{weak_check} --order order")
      == refused("order: shims[0]: the stock has no shim named gold")
    write_file("order", [u8(0xff)])
    expect run_command("{weak_check} --order order") == refused("order: isn't UTF-8")
  })
}

test "check names each material that can't be cut, and prints no report" with scenarios {
  (ceramic, shim) = ("the ceramic (0.300 mm PZT-5H)", "the shim (0.200 mm brass)")
  (order, named) = each(
    (with_ceramic_side("67.699"), "{ceramic}"),
    (with_field(tight_order, "shims[0].name", `"glass-epoxy"`), "{shim}"),
    (with_field(tight_order, "edge_mm", "50"), "{ceramic} or {shim}"),
  )

  with_tool(() => {
    write_file("order", order)
    expect run_command("{good_check} --order order") == refused("no listed sheet fits {named}")
  })
}
