import ./helpers { sample_text }

// Says why the sample is refused once it has this edit.
fn refusal(from: Str, to: Str) -> Text {
  _ = parse_job(sample_text.replace(from, to)) catch e { return e.message }
  "accepted"
}

test "the sample reads" {
  job = parse_job(sample_text)
  expect job.ceramics[1].sheet.value.name == "PZT-5H" and job.ceramics[1].d31_pm_per_v == 320.0
  expect job.shims[1].thicknesses_mm == [0.1, 0.2, 0.3]
  expect refusal("brass", "نحاس أصفر") == "accepted"
}

test "a number out of range is refused, with its place" {
  expect refusal("320", "-320")
    == "line 21: ceramics[1].d31_pm_per_v: must be 0.001 to 10000, without its minus sign"
  expect refusal("2.8", "0") == "line 47: cut.width_mm: must be 0.001 to 1000"
  expect refusal("105", `"NaN"`) == "line 31: shims[0].modulus_gpa: must be 0.001 to 1000000"
}

test "a tolerance can't be misspelled or left out" {
  expect refusal("stop_tolerance_mm", "stop_tolerance").contains("pin.stop_tolerance")
  expect refusal(`"rest_tolerance_mm": 0.05,`, "").ends_with("pin.rest_tolerance_mm: is needed")
  expect refusal(`"name": "PZT-5A",`, `"name": "PZT-5A", "grade": 1,`).contains("grade")
}

test "parts that contradict each other are refused" {
  expect refusal("[0.05,", "[0.005,").ends_with("must be less than every thickness")
  expect refusal("[0.15,", "[0.01,").ends_with("must be less than every thickness")
  expect refusal("[0.1, 0.2, 0.3]", "[]").ends_with("can't be empty")
  expect refusal("PZT-5A", "PZT-5H").ends_with("two ceramics share a name")
  expect refusal("glass-epoxy", "brass").ends_with("two shims share a name")
  expect refusal("0.35", "0.7").contains("above the end stop")
  expect refusal(`"overhang_mm": 1`, `"overhang_mm": 0.1`).ends_with("could miss its strip")
}

test "a name can't send control codes to the terminal" {
  expect refusal("brass", `\u001b[2J`)
    .ends_with("can't be blank or hold control characters, but has U+001B")
}

test "the rules for a name apply to what's left without its direction marks" {
  expect refusal("brass", each(`\u200f`, `\u200e \u061c`))
    == "line 28: shims[0].name: can't be blank or hold control characters"
  expect refusal("PZT-5A", `PZT-5H\u200f`).ends_with("two ceramics share a name")
  expect refusal("glass-epoxy", `\u200ebrass`).ends_with("two shims share a name")
}

test "a cell whose pins can't be placed is refused, and one that just fits isn't" {
  expect refusal(`"overhang_mm": 1`, `"overhang_mm": 1.4`) == "accepted"
  expect refusal(`"overhang_mm": 1`, `"overhang_mm": 1.401`).contains("wouldn't clear the tip")
  expect refusal("2.8", "1.9") == "accepted"
  expect refusal("2.8", "1.899").contains("too narrow")
}
