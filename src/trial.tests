import ./helpers { sample_job, sample_text }
import ./job { parse_job }

fn refusal(trial: Trial) -> Text {
  _ = trial.apply(sample_job()) catch e { return e.message }
  "accepted"
}

fn width(width_mm: Length) -> Trial { Trial { width_mm, overhang_mm: none } }

fn overhang(overhang_mm: Allowance) -> Trial { Trial { width_mm: none, overhang_mm } }

test "a trial changes only the figures that it gives" {
  job = sample_job()
  narrower = sample_text.replace("2.8", "2.2")
  expect Trial { width_mm: none, overhang_mm: none }.apply(job) == job
  expect width(2.2).apply(job) == parse_job(narrower)
  expect overhang(0.6).apply(job)
    == parse_job(sample_text.replace(`"overhang_mm": 1`, `"overhang_mm": 0.6`))
  expect Trial { width_mm: Mm(2.2), overhang_mm: Mm(0.6) }.apply(job)
    == parse_job(narrower.replace(`"overhang_mm": 1`, `"overhang_mm": 0.6`))
}

test "a width that the pins can't stand on is refused, and one that just fits isn't" {
  expect refusal(width(each(Mm(0.001), Mm(0.05), Mm(1.899))))
    == "--width-mm must be at least 1.900 for the pins to stand on the strips"
  expect refusal(width(1.9)) == "accepted"
  expect refusal(width(1000)) == "accepted"
}

test "an overhang that could miss its pin or hit the next is refused, and no other" {
  expect refusal(overhang(each(Mm(0), Mm(0.199))))
    == "--overhang-mm must be at least 0.200 to reach the pin"
  expect refusal(overhang(each(Mm(1.401), Mm(1000))))
    == "--overhang-mm must be at most 1.400 to clear the next pin"
  expect refusal(overhang(0.2)) == "accepted"
  expect refusal(overhang(1.4)) == "accepted"
}

// A pin of 1.401 mm puts two of the limits on half a micrometre.
test "near each limit, a trial is refused exactly when the edited job file is" {
  text = sample_text.replace("1.4", each("1.4", "1.401"))
  width_mm = Mm.units(each(1899..=1901))
  overhang_mm = Mm.units(each(199, 200, 1399, 1400, 1401))
  edited = text
    .replace("2.8", "{width_mm}")
    .replace(`"overhang_mm": 1`, `"overhang_mm": ` + "{overhang_mm}")

  job = parse_job(text)
  from_file: Job? = parse_job(edited) catch _ { none }
  tried: Job? = Trial { width_mm, overhang_mm }.apply(job) catch _ { none }
  expect tried == from_file
}
