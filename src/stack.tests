import ./helpers { sample_design, sample_job }

test "the dots are numbered as braille numbers them" {
  var cell = [[0, 0]; 4]
  for dot in Dot.all {
    cell[dot.row][if dot.column is :left { 0 } else { 1 }] = dot.number
  }

  expect cell == [[1, 4], [2, 5], [3, 6], [7, 8]]
}

test "a stack that was worked out by hand" {
  job = sample_job()
  stack = Stack(job, sample_design(job), [
    Travel { rise: 0.5, drop: 0.7 },
    Travel { rise: 0.5, drop: 0.8 },
    Travel { rise: 0.4, drop: 0.9 },
    Travel { rise: 0.4, drop: 1 },
  ])

  expect (stack.depth, stack.width, stack.height) == (54.9, 6.1, 8.82)
  expect stack.strips.map(strip => strip.level)
    == [0.7, 2.755, 4.81, 0.7, 2.755, 4.81, 6.965, 6.965]

  across = Span { from: 3.05, to: 5.9 }
  expect stack.strips[4] == Strip {
    dot: :five,
    level: 2.755,
    sweep: Space {
      along: Span { from: 0, to: 49.9 },
      across,
      down: Span { from: 2.255, to: 4.21 },
    },
    pin: Space { along: Span { from: 48, to: 49.4 }, across, down: Span { from: 0, to: 4.21 } },
  }
}
