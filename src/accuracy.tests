// How close the steps that are found come to the true ones, with noise, drift and any window.
import ./experiments { Experiment, Reaction, Shape, expect_found, oxalate }
import ./steps { Percent, Settings, find, usual }

const decomposition: List<Reaction> = [
  Reaction { peak: 180.0, scale: 12.0, loss: 12.3, shape: :lopsided },
  Reaction { peak: 490.0, scale: 15.0, loss: 19.2, shape: :lopsided },
  Reaction { peak: 780.0, scale: 25.0, loss: 30.1, shape: :lopsided },
]

// Clean curves.

test "calcium oxalate has its three steps, whether readings are dense or sparse" {
  expect_found(Experiment { reactions: oxalate, readings: each(400, 2000, 20_000) }, 0.5, 0.05)
}

test "lopsided steps are measured as well as symmetric ones" {
  expect_found(
    Experiment { reactions: decomposition, readings: each(400, 2000, 20_000) },
    0.5,
    0.05,
  )
}

test "two steps that run together are told apart" {
  reactions: List<Reaction> = [
    Reaction { peak: 300.0, scale: 10.0, loss: 20.0 },
    Reaction { peak: 360.0, scale: 10.0, loss: 20.0 },
  ]
  expect_found(Experiment { reactions }, 1.0, 0.25)
}

test "on a clean curve, a small step is found close to the start or to a large step" {
  reactions: List<Reaction> = [
    Reaction { peak: 55.0, scale: 14.0, loss: 3.0 },
    Reaction { peak: 310.0, scale: 8.0, loss: 2.0 },
    Reaction { peak: 400.0, scale: 12.0, loss: 80.0 },
  ]
  expect find(Experiment { reactions, noise: 0.01 }.curve(), usual).size == 3
}

// Noise and drift.

test "noise and drift move the steps only a little" (seed: u64) {
  expect_found(Experiment { reactions: oxalate, drift: 2.0, noise: 0.05, seed }, 3.0, 0.75)
}

test "noise and drift move lopsided steps only a little" (seed: u64) {
  expect_found(Experiment { reactions: decomposition, drift: 2.0, noise: 0.05, seed }, 3.0, 0.75)
}

test "noise and drift alone make no step" (seed: u64, drift: u8) {
  expect_found(Experiment { reactions: [], drift: F64(drift) / 10.0, noise: 0.15, seed }, 0.0, 0.0)
}

test "a raised window finds the steps of a very noisy run, and no others" (seed: u64) {
  expect_found(Experiment { reactions: decomposition, noise: 1.0, seed }, 10.0, 1.5, window: 40.0)
}

// The window.

test "a window widens a step by up to a quarter of its width each way, and keeps its loss" {
  window = each(0.0, 10.0, 20.0, 40.0, 80.0, 150.0)
  reaction = Reaction {
    peak: 500.0,
    scale: each(1.0, 5.0, 40.0),
    loss: 30.0,
    shape: each(Shape.all),
  }

  [step] = find(Experiment { reactions: [reaction] }.curve(), Settings { ..usual, window })
    else panic("one step")

  // The grid's cells are half a degree wide.
  (onset, end) = reaction.onset_and_end()
  expect -0.5 <= onset - F64(step.onset) <= window / 4.0 + 0.5
  expect -0.5 <= F64(step.end) - end <= window / 4.0 + 0.5
  expect 29.9 < step.loss <= 30
}

test "a window that's narrower than a step hardly moves it" {
  expect_found(Experiment { reactions: decomposition }, 1.5, 0.05, window: 20.0)
}

test "a step near either end of the run stays one step, whatever the window" {
  window = each(10.0, 20.0, 40.0, 80.0, 150.0, 1e9)
  min_loss = each(Percent(1), 0.01)
  (peak, scale) =
    each((45.0, 2.0), (70.0, 0.5), (60.0, 5.0), (950.0, 15.0), (980.0, 5.0), (990.0, 15.0))
  reaction = Reaction { peak, scale, loss: 30.0, shape: :lopsided }
  [step] = find(Experiment { reactions: [reaction] }.curve(), Settings { window, min_loss })
    else panic("one step")
  expect F64(step.onset) < peak < F64(step.end)
  expect (F64(step.loss) - reaction.lost_by(1000.0)).abs() < 0.25
}
