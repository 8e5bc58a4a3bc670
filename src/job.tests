import ./helpers { refusal, sample_text }
import ./variants { with_extra_field, with_field, without_field }

// Says why the sample is refused with this value in a field.
fn refusal_with(path: Str, value: Str) -> Text {
  refusal(() => parse_job(with_field(sample_text, path, value)))
}

test "the sample reads" {
  job = parse_job(sample_text)
  expect job.ceramics[1].material().name == "PZT-5H" and job.ceramics[1].d31_pm_per_v == 320.0
  expect job.shims[1].thicknesses_mm == [0.1, 0.2, 0.3]
  expect refusal_with("shims[0].name", `"نحاس أصفر"`) == "accepted"
}

test "a number out of range is refused, with its place" {
  expect refusal_with("ceramics[1].d31_pm_per_v", "-320")
    == "line 21: ceramics[1].d31_pm_per_v: must be 0.001 to 10000, without its minus sign"
  expect refusal_with("cut.width_mm", "0") == "line 47: cut.width_mm: must be 0.001 to 1000"
  expect refusal_with("shims[0].modulus_gpa", `"NaN"`)
    == "line 31: shims[0].modulus_gpa: must be 0.001 to 1000000"
}

test "a tolerance can't be misspelled or left out" {
  misspelled = without_field(
    with_extra_field(sample_text, "pin.stop_tolerance_mm", "stop_tolerance", "0.03"),
    "pin.stop_tolerance_mm",
  )
  expect refusal(() => parse_job(misspelled)).contains("pin.stop_tolerance")

  incomplete = without_field(sample_text, "pin.rest_tolerance_mm")
  expect refusal(() => parse_job(incomplete)).ends_with("pin.rest_tolerance_mm: is needed")

  graded = with_extra_field(sample_text, "ceramics[0].thicknesses_mm", "grade", "1")
  expect refusal(() => parse_job(graded)).contains("grade")
}

test "parts that contradict each other are refused" {
  too_thin = "must be less than every thickness"
  expect refusal_with("shims[0].thicknesses_mm", "[0.005, 0.1, 0.15, 0.2]").ends_with(too_thin)
  expect refusal_with("ceramics[0].thicknesses_mm", "[0.01, 0.2, 0.25, 0.3]").ends_with(too_thin)
  expect refusal_with("shims[1].thicknesses_mm", "[]").ends_with("can't be empty")
  expect refusal_with("ceramics[0].name", `"PZT-5H"`).ends_with("two ceramics share a name")
  expect refusal_with("shims[1].name", `"brass"`).ends_with("two shims share a name")
  expect refusal_with("pin.rest_height_mm", "0.7").contains("above the end stop")
  expect refusal_with("cut.overhang_mm", "0.1").ends_with("could miss its strip")
}

test "a name can't send control codes to the terminal" {
  expect refusal_with("shims[0].name", `"\u001b[2J"`)
    .ends_with("can't be blank or hold control characters, but has U+001B")
}

test "the rules for a name apply to what's left without its direction marks" {
  expect refusal_with("shims[0].name", each(`"\u200f"`, `"\u200e \u061c"`))
    == "line 28: shims[0].name: can't be blank or hold control characters"
  expect refusal_with("ceramics[0].name", `"PZT-5H\u200f"`).ends_with("two ceramics share a name")
  expect refusal_with("shims[1].name", `"\u200ebrass"`).ends_with("two shims share a name")
}

test "a cell whose pins can't be placed is refused, and one that just fits isn't" {
  expect refusal_with("cut.overhang_mm", "1.4") == "accepted"
  expect refusal_with("cut.overhang_mm", "1.401").contains("wouldn't clear the tip")
  expect refusal_with("cut.width_mm", "1.9") == "accepted"
  expect refusal_with("cut.width_mm", "1.899").contains("too narrow")
}
