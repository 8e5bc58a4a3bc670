// Makes variants of a job or an order file, for several modules' tests.
//
// A field is named as a refusal names it, as in `shims[0].name`, and a test panics if the file has
// no such field. The rest of the file is left as it's written, so its line numbers stay the same.
import json

// Where a field's name starts, and where its value starts and ends.
data Span { name: Size, value: Size, end: Size }

fn position_after(file: Str, start: Size, text: Str) -> Size {
  start + (file[start..].find_bytes(text) else panic("the file has no {text}")) + text.size
}

fn find_field(file: Str, path: Str) -> Span {
  document = json.parse(file) catch _ { panic("the file isn't JSON") }
  steps = path.replace("]", "").replace("[", ".")
  var node = document.root(), name = 0, at = 0
  for step in steps.split('.') {
    if step.to_int() is some(index) {
      node = node.item(index)
      for _ in 0..=index { at = position_after(file, at, "\{") }
    } else {
      node = node.at(step)
      label = "\"{step}\": "
      at = position_after(file, at, label)
      name = at - label.size
    }
  }

  value = node.raw() catch _ { panic("the file has no {path}") }
  Span { name, value: at, end: at + value.text().size }
}

// The value is JSON, so a name needs its quotes.
pub fn with_field(file: Str, path: Str, value: Str) -> Text {
  span = find_field(file, path)
  "{file[..span.value]}{value}{file[span.end..]}"
}

pub fn with_fields(file: Str, changes: [(Str, Str)]) -> Text {
  var variant = Text(file)
  for (path, value) in changes { variant = with_field(variant, path, value) }
  variant
}

// Leaves out a field, and the comma that parts it from the next one or else from the last.
pub fn without_field(file: Str, path: Str) -> Text {
  span = find_field(file, path)
  (before, after) = (file[..span.name], file[span.end..])
  if after.strip_prefix(",") is some(rest) { return "{before}{rest}" }
  "{before.trim_end().trim_suffix(",")}{after}"
}

// Puts a new field before the one that's named.
pub fn with_extra_field(file: Str, before: Str, name: Str, value: Str) -> Text {
  at = find_field(file, before).name
  "{file[..at]}\"{name}\": {value}, {file[at..]}"
}

const sample = `{"a": {"x": 1}, "list": [{"x": 1, "y": [2, 3]}, {"x": 1, "y": "z"}]}`

test "a variant changes just the field that's named" {
  expect with_field(sample, "list[1].x", "9")
    == `{"a": {"x": 1}, "list": [{"x": 1, "y": [2, 3]}, {"x": 9, "y": "z"}]}`
  expect with_fields(sample, [("list[0].y", "[]"), ("list[1].y", `"long"`), ("a.x", "0")])
    == `{"a": {"x": 0}, "list": [{"x": 1, "y": []}, {"x": 1, "y": "long"}]}`
}

test "a field can be added, or left out from any place" {
  expect with_extra_field(`{"a": 1}`, "a", "b", "2") == `{"b": 2, "a": 1}`
  expect without_field(`{"a": 1, "b": 2}`, "a") == `{ "b": 2}`
  expect without_field(`{"a": 1, "b": 2}`, "b") == `{"a": 1}`
}
