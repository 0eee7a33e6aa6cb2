test "wiggles that fit in the tube are ignored" {
  expect pull_tight([10.0, 9.5, 7.5, 7.5, 6.0], 1.0)
    == [Stretch { from: 0, to: 4, rate: 1.0, bend: :ends }]
}

test "a drop that doesn't fit bends the string twice" {
  expect pull_tight([10.0, 10.0, 10.0, 0.0, 0.0, 0.0], 1.0) == [
    Stretch { from: 0, to: 2, rate: 0.5, bend: :steepens },
    Stretch { from: 2, to: 3, rate: 8.0, bend: :flattens },
    Stretch { from: 3, to: 5, rate: 0.5, bend: :ends },
  ]
}

test "the string stays in the tube, and bends only where the tube makes it" (
  first: u8,
  rest: List<u8>,
  room: u8,
) {
  levels = [F64(first)] + rest.map(level => F64(level))
  slack = F64(room) / 8.0
  stretches = pull_tight(levels, slack)

  var at = 0, height = levels[0]
  for index, stretch in stretches {
    expect stretch.from == at
    while at < stretch.to {
      at += 1
      height -= stretch.rate
      expect (height - levels[at]).abs() <= slack + 1e-6
    }

    // It can only get steeper over the floor, and only flatter under the ceiling.
    match stretch.bend {
      :steepens => {
        expect stretches[index + 1].rate > stretch.rate - 1e-6
        expect height < levels[at] - slack + 1e-6
      }
      :flattens => {
        expect stretches[index + 1].rate < stretch.rate + 1e-6
        expect height > levels[at] + slack - 1e-6
      }
      :ends => { expect index == stretches.size - 1 }
    }
  }

  expect at == levels.size - 1 and (height - levels[at]).abs() < 1e-6
}
