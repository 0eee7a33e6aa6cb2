import random
import ./curve { Point }

const usual = Settings { window: 10.0, min_loss: 1.0 }

// A loss along a logistic curve. Its tangent at the middle crosses the plateaus exactly two scales
// to each side, which gives the true onset and end.
data Reaction { middle: F64, scale: F64, loss: F64 }

// A run of 100 mg from 25 to 1,000 °C. `drift` is the mg that it loses steadily over that range,
// and `noise` is the most that a reading is off by.
data Experiment {
  reactions: List<Reaction>,
  readings: Size = 2000,
  drift: F64 = 0.0,
  noise: F64 = 0.0,
  seed: u64 = 0,
}

fn Experiment.curve(self) -> Curve {
  var rng = random.new(@seed)
  Curve(List.filled_by(@readings, index => {
    along = F64(index) / F64(@readings - 1)
    temperature = 25.0 + 975.0 * along
    lost =
      @reactions.sum(each => each.loss / (1.0 + ((each.middle - temperature) / each.scale).exp()))
    mass = 100.0 - lost - @drift * along + @noise * (2.0 * rng.float() - 1.0)
    Point {
      temperature: Degrees.from_float(temperature, :half_even) else panic("it's in range"),
      mass: Amount.from_float(mass, :half_even) else panic("it's in range"),
    }
  }))
}

fn expect_found(experiment: Experiment, degrees_off: F64, mass_off: F64) {
  found = find(experiment.curve(), usual)
  expect found.size == experiment.reactions.size
  for index, reaction in experiment.reactions {
    step = found[index]
    expect (F64(step.onset) - (reaction.middle - 2.0 * reaction.scale)).abs() <= degrees_off
    expect (F64(step.end) - (reaction.middle + 2.0 * reaction.scale)).abs() <= degrees_off
    expect (F64(step.loss) - reaction.loss).abs() <= mass_off
  }
}

fn through(corners: [(Temperature, Mass)]) -> Curve {
  Curve(corners.map(((temperature, mass)) => Point { temperature, mass }))
}

fn losses(corners: [(Temperature, Mass)]) -> List<Amount> {
  find(through(corners), usual).map(step => step.loss)
}

// Calcium oxalate loses water, then carbon monoxide, and then carbon dioxide.
const oxalate: List<Reaction> = [
  Reaction { middle: 170.0, scale: 10.0, loss: 12.3 },
  Reaction { middle: 480.0, scale: 8.0, loss: 19.2 },
  Reaction { middle: 740.0, scale: 15.0, loss: 30.1 },
]

test "calcium oxalate has its three steps, whether readings are dense or sparse" {
  expect_found(Experiment { reactions: oxalate, readings: each(400, 2000, 20_000) }, 0.5, 0.05)
}

test "noise and drift move the steps only a little" (seed: u64) {
  expect_found(Experiment { reactions: oxalate, drift: 2.0, noise: 0.05, seed }, 3.0, 0.75)
}

test "noise and drift alone make no step" (seed: u64, drift: u8) {
  expect_found(Experiment { reactions: [], drift: F64(drift) / 10.0, noise: 0.15, seed }, 0.0, 0.0)
}

test "two steps that run together are told apart" {
  reactions: List<Reaction> = [
    Reaction { middle: 300.0, scale: 10.0, loss: 20.0 },
    Reaction { middle: 360.0, scale: 10.0, loss: 20.0 },
  ]
  expect_found(Experiment { reactions }, 1.0, 0.25)
}

test "a small step is found beside a large one, unless it's below the minimum" {
  reactions: List<Reaction> = [
    Reaction { middle: 100.0, scale: 10.0, loss: 1.2 },
    Reaction { middle: 400.0, scale: 10.0, loss: 90.0 },
  ]
  experiment = Experiment { reactions }
  expect_found(experiment, 0.5, 0.15)
  expect find(experiment.curve(), Settings { ..usual, min_loss: 1.3 }).size == 1
}

test "on a clean curve, a small step is found close to the start or to a large step" {
  reactions: List<Reaction> = [
    Reaction { middle: 55.0, scale: 14.0, loss: 3.0 },
    Reaction { middle: 310.0, scale: 8.0, loss: 2.0 },
    Reaction { middle: 400.0, scale: 12.0, loss: 80.0 },
  ]
  expect find(Experiment { reactions, noise: 0.01 }.curve(), usual).size == 3
}

test "a straight drop is one step, from corner to corner" {
  [step] = find(through([(0, 10), (400, 10), (500, 6), (1000, 6)]), usual) else panic("one step")
  expect (step.onset - 400).abs() < 0.01 and (step.end - 500).abs() < 0.01 and step.loss == 4
}

test "a loss during a hold is a step at that temperature" {
  [step] = find(through([(0, 10), (500, 10), (500, 6), (1000, 6)]), usual) else panic("one step")
  expect 497 < step.onset < 500 < step.end < 503 and step.loss == 4
}

test "mass that was gained, or that comes back, isn't counted as lost" {
  expect losses([(0, 100), (200, 105), (400, 105), (500, 60), (1000, 60)]) == [40]
  expect losses([(0, 100), (200, 100), (300, 80), (600, 80), (700, 90), (1000, 90)]) == [10]
  expect losses([(0, 100), (200, 100), (300, 80), (600, 80), (700, 120), (1000, 120)]) == []
  expect losses([(0, 100), (99, 100), (200, 80), (400, 90), (500, 90), (600, 50), (1000, 50)]).sum()
    <= 50
}

test "any jagged curve's steps are in order, apart, and within its total loss" (
  moves: List<(u8, u8)>,
  settings: Settings,
) {
  var corners: List<(Temperature, Mass)> = [(0, 255), (1, 255)]
  for (rise, mass) in moves {
    corners.push((corners[corners.size - 1].0 + Degrees(rise), Mass(mass)))
  }

  found = find(through(corners), settings)
  for index, step in found {
    expect step.onset < step.end and step.loss > 0
    expect found[..index].all(earlier => earlier.end <= step.onset)
  }

  expect found.sum(step => step.loss) <= 255 - corners[corners.size - 1].1
}

test "extreme curves and settings are measured without a panic" (
  measured: Curve,
  settings: Settings,
) {
  expect find(measured, settings).sum(step => step.loss) <= measured.total_loss()
}
