import ./choice { Choice }
import ./helpers { sample_job, sample_order, sample_order_text, sample_text }
import ./job { parse_job }

const fields: List<(Text, Text)> = [
  ("cells", "40"),
  ("spare_percent", "10"),
  ("kerf_mm", "0.2"),
  ("edge_mm", "1"),
  ("thickness_mm", "0.15"),
  ("length_mm", "72"),
  ("width_mm", "72"),
  ("price", "2700"),
]

// Says why the sample is refused once it has this edit.
fn refusal(from: Str, to: Str) -> Text {
  _ = parse_order(sample_order_text.replace(from, to), sample_job()) catch e { return e.message }
  "accepted"
}

// Whether the sample is accepted with another value in this field.
fn accepts(field: Str, was: Str, value: Str) -> Bool {
  refusal("\"{field}\": {was}", "\"{field}\": {value}") == "accepted"
}

test "the sample order reads" {
  order = sample_order()
  expect (order.cells, order.spare_percent, order.kerf_mm, order.edge_mm) == (40, 10, 0.2, 1)
  expect order.ceramics[8].price == 2650.5 and order.shims[3].on_hand == 1
}

test "each number may be at either end of its range, and no further" {
  (field, was, good, bad) = each(
    ("cells", "40", ["1", "1000"], ["0", "1001", "1.5"]),
    ("spare_percent", "10", ["0", "100"], ["-1", "101", "2.5"]),
    ("kerf_mm", "0.2", ["0", "50"], ["-0.001", "50.001", "0.0005"]),
    ("edge_mm", "1", ["0", "50"], ["-0.001", "50.001", "0.0005"]),
    ("length_mm", "124", ["0.001", "3000"], ["0", "3000.001", "1.0005"]),
    ("width_mm", "62", ["0.001", "3000"], ["0", "3000.001", "1.0005"]),
    ("price", "2650.5", ["0", "1000000"], ["-0.01", "1000000.01", "1.005"]),
    ("on_hand", "1", ["0", "100000"], ["-1", "100001", "0.5"]),
  )

  for value in good { expect accepts(field, was, value) }
  for value in bad { expect not accepts(field, was, value) }
}

test "a mistake is refused with its place" {
  expect refusal("2650.5", "-1") == "line 15: ceramics[8].price: must be 0 to 1000000"
}

test "a field can't be added or left out" {
  expect refusal(`"cells": 40,`, `"cells": 40, "currency": "EGP",`).contains("currency")
  expect refusal(`"price": 95,`, `"price": 95, "grade": 1,`).contains("shims[5].grade")
  expect refusal(`, "on_hand": 1`, "").ends_with("shims[3].on_hand: is needed")
  for (field, value) in fields {
    expect refusal("\"{field}\": {value},", "").ends_with("{field}: is needed")
  }
}

test "both lists are required, but may be empty" {
  start = `{"cells": 1, "spare_percent": 0, "kerf_mm": 0, "edge_mm": 0, "ceramics": []`
  expect parse_order(start + "}", sample_job()) fails InvalidInput { .. }
  expect parse_order(start + `, "shims": []}`, sample_job()) succeeds
}

test "a sheet that the job doesn't stock is refused" {
  expect refusal("PZT-5H", "brass") == "ceramics[4]: the stock has no ceramic named brass"
  expect refusal("glass-epoxy", "PZT-5A") == "shims[4]: the stock has no shim named PZT-5A"
  expect refusal("0.25", "0.26")
    == "ceramics[2]: PZT-5A isn't stocked at 0.260 mm, only at 0.150, 0.200, 0.250, 0.300"
  expect refusal("0.05", "0.3")
    == "shims[0]: brass isn't stocked at 0.300 mm, only at 0.050, 0.100, 0.150, 0.200"
}

table Mark      | char: Char {
  left_to_right | '\u{200e}'
  right_to_left | '\u{200f}'
  arabic_letter | '\u{61c}'
}

// Puts each mark somewhere in a name.
fn marked(name: Str, marks: [(u8, Mark)]) -> Text {
  var chars = name.char_list()
  for (at, mark) in marks { chars.insert(Int(at) % (chars.size + 1), mark.char) }
  chars.map(char => "{char}").join("")
}

// The sample's two materials, with marks in their names.
data Pasted { ceramic: List<(u8, Mark)>, shim: List<(u8, Mark)> }

fn Pasted.into(self, file: Str) -> Text {
  file.replace("PZT-5H", marked("PZT-5H", @ceramic)).replace("brass", marked("brass", @shim))
}

test "direction marks make no difference, in any name and wherever it's given" (
  in_job: Pasted,
  in_order: Pasted,
  in_command: Pasted,
) {
  job = parse_job(in_job.into(sample_text))
  expect job == sample_job()
  expect parse_order(in_order.into(sample_order_text), job) == sample_order()

  choice = Choice {
    ceramic: in_command.into("PZT-5H"),
    ceramic_mm: 0.3,
    shim: in_command.into("brass"),
    shim_mm: 0.2,
    length_mm: 52,
    volts: 280,
  }

  design = choice.design(job)
  expect design.ceramic == job.ceramics[1] and design.shim == job.shims[0]
}

test "any other character that a name is refused for is given, if it's the first" (
  marks: List<(u8, Mark)>,
) {
  code = each("0000", "0009", "001B", "007F", "0085", "2028", "202A", "202E", "2066", "2069")
  name = "{marked("br", marks)}\\u{code}ass\\u202b"
  expect refusal("brass", name).ends_with("control characters, but has U+{code}")
}
