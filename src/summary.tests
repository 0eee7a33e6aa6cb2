import ./steps { Step }

fn losing(step_losses: [Amount], total_loss: Amount) -> PrintedCurve {
  steps = step_losses.map(loss => Step { onset: 300, end: 300, loss })
  PrintedCurve.of(Measured {
    material: "M",
    coolest: 25,
    hottest: 1025,
    starting_mass: 10,
    total_loss,
    largest_gain: 0,
    steps,
  })
}

test "the loss in no step is the printed total less the printed steps" {
  expect losing([1.0009, 2.0009], 3.0018).other_loss == 1
  expect losing([], 3.0018).other_loss == 3001
}

test "an average loss is rounded down" {
  expect Losses.of([1230, 1200, 1220])
    == Losses { average: 1216, median: 1220, least: 1200, most: 1230 }
}

test "the median of an even count is the lower middle value" {
  expect Losses.of([4, 1, 3, 2]).median == 2 and Losses.of([7]).median == 7
}

test "the largest possible loss doesn't overflow" {
  share = share_of(1_000_000_000.000000001, 0.000000001)
  expect Losses.of([share, share]).average == share
}
