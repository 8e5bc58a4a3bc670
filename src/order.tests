import ./choice { Choice }
import ./helpers { refusal, sample_job, sample_order, sample_order_text, sample_text }
import ./job { parse_job }
import ./variants { with_extra_field, with_field, without_field }

fn refusal_of(order: Str) -> Text { refusal(() => parse_order(order, sample_job())) }

// Says why the sample is refused with this value in a field.
fn refusal_with(path: Str, value: Str) -> Text {
  refusal_of(with_field(sample_order_text, path, value))
}

test "the sample order reads" {
  order = sample_order()
  expect (order.cells, order.spare_percent, order.kerf_mm, order.edge_mm) == (40, 10, 0.2, 1)
  expect order.ceramics[8].price == 2650.5 and order.shims[3].on_hand == 1
}

test "each number may be at either end of its range, and no further" {
  (path, good, bad) = each(
    ("cells", ["1", "1000"], ["0", "1001", "1.5"]),
    ("spare_percent", ["0", "100"], ["-1", "101", "2.5"]),
    ("kerf_mm", ["0", "50"], ["-0.001", "50.001", "0.0005"]),
    ("edge_mm", ["0", "50"], ["-0.001", "50.001", "0.0005"]),
    ("ceramics[8].length_mm", ["0.001", "3000"], ["0", "3000.001", "1.0005"]),
    ("ceramics[8].width_mm", ["0.001", "3000"], ["0", "3000.001", "1.0005"]),
    ("ceramics[8].price", ["0", "1000000"], ["-0.01", "1000000.01", "1.005"]),
    ("shims[3].on_hand", ["0", "100000"], ["-1", "100001", "0.5"]),
  )

  for value in good { expect refusal_with(path, value) == "accepted" }
  for value in bad { expect refusal_with(path, value) != "accepted" }
}

test "a mistake is refused with its place" {
  expect refusal_with("ceramics[8].price", "-1")
    == "line 15: ceramics[8].price: must be 0 to 1000000"
}

test "a field can't be added or left out" {
  expect refusal_of(with_extra_field(sample_order_text, "spare_percent", "currency", `"EGP"`))
    .contains("currency")
  expect refusal_of(with_extra_field(sample_order_text, "shims[5].on_hand", "grade", "1"))
    .contains("shims[5].grade")
  for path in [
    "cells",
    "spare_percent",
    "kerf_mm",
    "edge_mm",
    "ceramics[0].thickness_mm",
    "ceramics[0].length_mm",
    "ceramics[0].width_mm",
    "ceramics[0].price",
    "shims[3].on_hand",
  ] {
    expect refusal_of(without_field(sample_order_text, path)).ends_with("{path}: is needed")
  }
}

test "both lists are required, but may be empty" {
  start = `{"cells": 1, "spare_percent": 0, "kerf_mm": 0, "edge_mm": 0, "ceramics": []`
  expect parse_order(start + "}", sample_job()) fails InvalidInput { .. }
  expect parse_order(start + `, "shims": []}`, sample_job()) succeeds
}

test "a sheet that the job doesn't stock is refused" {
  expect refusal_with("ceramics[4].name", `"brass"`)
    == "ceramics[4]: the stock has no ceramic named brass"
  expect refusal_with("shims[4].name", `"PZT-5A"`) == "shims[4]: the stock has no shim named PZT-5A"
  expect refusal_with("ceramics[2].thickness_mm", "0.26")
    == "ceramics[2]: PZT-5A isn't stocked at 0.260 mm, only at 0.150, 0.200, 0.250, 0.300"
  expect refusal_with("shims[0].thickness_mm", "0.3")
    == "shims[0]: brass isn't stocked at 0.300 mm, only at 0.050, 0.100, 0.150, 0.200"
}

table Mark      | char: Char {
  left_to_right | '\u{200e}'
  right_to_left | '\u{200f}'
  arabic_letter | '\u{61c}'
}

// Puts each mark somewhere in a name.
fn marked(name: Str, marks: [(u8, Mark)]) -> Text {
  var chars = name.char_list()
  for (at, mark) in marks { chars.insert(Int(at) % (chars.size + 1), mark.char) }
  chars.map(char => "{char}").join("")
}

// The sample's two materials, with marks in their names.
data Pasted { ceramic: List<(u8, Mark)>, shim: List<(u8, Mark)> }

fn Pasted.into(self, file: Str) -> Text {
  file.replace("PZT-5H", marked("PZT-5H", @ceramic)).replace("brass", marked("brass", @shim))
}

test "direction marks make no difference, in any name and wherever it's given" (
  in_job: Pasted,
  in_order: Pasted,
  in_command: Pasted,
) {
  job = parse_job(in_job.into(sample_text))
  expect job == sample_job()
  expect parse_order(in_order.into(sample_order_text), job) == sample_order()

  choice = Choice {
    ceramic: in_command.into("PZT-5H"),
    ceramic_mm: 0.3,
    shim: in_command.into("brass"),
    shim_mm: 0.2,
    length_mm: 52,
    volts: 280,
  }

  design = choice.design(job)
  expect design.ceramic == job.ceramics[1] and design.shim == job.shims[0]
}

test "any other character that a name is refused for is given, if it's the first" (
  marks: List<(u8, Mark)>,
) {
  code = each("0000", "0009", "001B", "007F", "0085", "2028", "202A", "202E", "2066", "2069")
  name = "{marked("br", marks)}\\u{code}ass\\u202b"
  expect refusal_with("shims[0].name", "\"{name}\"")
    .ends_with("control characters, but has U+{code}")
}
