import ./helpers { sample_design, sample_job }

test "a figure that just misses its limit isn't rounded onto it" {
  expect figure(:holding_force, 49.99) == "49.9"
  expect figure(:dot_height, 0.4999) == "0.499"
  expect figure(:ceramic_strain, 600.01) == "600.1"
  expect figure(:lowered_height, 0.0001) == "0.001"
}

test "a figure that needs no rounding is left alone, and a zero has no sign" {
  expect figure(:volts, 288.4) == "288.4"
  expect figure(:dot_height, 0.72) == "0.720"
  expect figure(:lowered_height, each(-0.0001, -0.0009)) == "0.000"
}

test "the side view shows each pin rising in front of the strips above" {
  job = sample_job()
  expect side_view(job, sample_design(job)).lines()[1..] == [
    "                       1,4   2,5   3,6   7,8",
    "------------------------o-----o-----o-----o-----",
    "###=====================|=    |     |     |   47.000 mm",
    "###===========================|=    |     |   49.500 mm",
    "###=================================|=    |   52.000 mm",
    "###=======================================|=  54.500 mm",
  ]
}
