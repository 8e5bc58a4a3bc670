import ./helpers { refusal, sample_job, sample_text }
import ./job { parse_job }
import ./variants { with_field, with_fields }

fn refusal_of(trial: Trial) -> Text { refusal(() => trial.apply(sample_job())) }

fn width(width_mm: Length) -> Trial { Trial { width_mm, overhang_mm: none } }

fn overhang(overhang_mm: Allowance) -> Trial { Trial { width_mm: none, overhang_mm } }

test "a trial changes only the figures that it gives" {
  job = sample_job()
  narrower = with_field(sample_text, "cut.width_mm", "2.2")
  expect Trial { width_mm: none, overhang_mm: none }.apply(job) == job
  expect width(2.2).apply(job) == parse_job(narrower)
  expect overhang(0.6).apply(job) == parse_job(with_field(sample_text, "cut.overhang_mm", "0.6"))
  expect Trial { width_mm: Mm(2.2), overhang_mm: Mm(0.6) }.apply(job)
    == parse_job(with_field(narrower, "cut.overhang_mm", "0.6"))
}

test "a width that the pins can't stand on is refused, and one that just fits isn't" {
  expect refusal_of(width(each(Mm(0.001), Mm(0.05), Mm(1.899))))
    == "--width-mm must be at least 1.900 for the pins to stand on the strips"
  expect refusal_of(width(1.9)) == "accepted"
  expect refusal_of(width(1000)) == "accepted"
}

test "an overhang that could miss its pin or hit the next is refused, and no other" {
  expect refusal_of(overhang(each(Mm(0), Mm(0.199))))
    == "--overhang-mm must be at least 0.200 to reach the pin"
  expect refusal_of(overhang(each(Mm(1.401), Mm(1000))))
    == "--overhang-mm must be at most 1.400 to clear the next pin"
  expect refusal_of(overhang(0.2)) == "accepted"
  expect refusal_of(overhang(1.4)) == "accepted"
}

// A pin of 1.401 mm puts two of the limits on half a micrometre.
test "near each limit, a trial is refused exactly when the edited job file is" {
  text = with_field(sample_text, "pin.diameter_mm", each("1.4", "1.401"))
  width_mm = Mm.units(each(1899..=1901))
  overhang_mm = Mm.units(each(199, 200, 1399, 1400, 1401))
  edited = with_fields(text, [("cut.width_mm", "{width_mm}"), ("cut.overhang_mm", "{overhang_mm}")])

  job = parse_job(text)
  from_file: Job? = parse_job(edited) catch _ { none }
  tried: Job? = Trial { width_mm, overhang_mm }.apply(job) catch _ { none }
  expect tried == from_file
}
