// What counts as a step, and the rules that every curve's steps keep. See also accuracy.tests,
// plateaus.tests, min_loss.tests and rebounds.tests.
import ./experiments { Experiment, Reaction }
import ./sample_curves { point_at, through }

pub const usual = Settings { window: 10.0, min_loss: 1 }

pub fn losses(corners: [(Temperature, Mass)]) -> List<Amount> {
  find(through(corners), usual).map(step => step.loss)
}

// What is one step.

test "a straight drop is one step, from corner to corner" {
  [step] = find(through([(0, 10), (400, 10), (500, 6), (1000, 6)]), usual) else panic("one step")
  expect (step.onset - 400).abs() < 0.01 and (step.end - 500).abs() < 0.01 and step.loss == 4
}

test "a shoulder with no dip of its own is part of its neighbor" {
  [loss] = losses([(0, 10), (300, 10), (400, 9), (450, 5), (1000, 5)]) else panic("one step")
  expect (loss - 5).abs() < 0.0001
}

test "a slow wobble, which doesn't show as scatter, doesn't split a steady loss into steps" {
  wobbly = Curve(List.filled_by(2001, index => {
    point_at(F64(index) / 2.0, 100.0 - F64(index) / 100.0 + 0.02 * (F64(index) / 40.0).sin())
  }))

  expect find(wobbly, usual) == []
}

type Inside = Int where 2 <= it <= 998

test "one straight drop is one step, wherever it is and whatever the window" (
  a: Inside,
  b: Inside,
  window: u8,
) {
  (from, to) = (min(a, b), max(a, b))
  drop = through([(0, 100), (Temperature(from), 100), (Temperature(to), 10), (1000, 10)])
  found = find(drop, Settings { ..usual, window: F64(window) })

  // A plateau that's too short for the drop to have lost 1% in it can pass for noise.
  may_be_missed = 90 * min(from, 1000 - to) < to - from
  expect found.size == 1 or (may_be_missed and found.is_empty())
}

// Holds, and the ends of a run.

test "a loss during a hold is a step at that temperature" {
  [step] = find(through([(0, 10), (500, 10), (500, 6), (1000, 6)]), usual) else panic("one step")
  expect 497 < step.onset < 500 < step.end < 503 and step.loss == 4
}

test "a loss during a hold that starts or ends the run is only in the total" {
  held = through([(0, 10), (0, 9), (400, 9), (500, 7), (1000, 7), (1000, 4)])
  expect find(held, usual).map(step => step.loss) == [2] and held.total_loss() == 6
}

test "a loss that's fastest at the start or the end makes no step, whatever the window" {
  settings = Settings { ..usual, window: each(0.0, 10.0, 40.0, 80.0, 150.0, 1e9) }
  width = each(Temperature(1), 10, 100)
  expect find(through([(0, 10), (width, 5), (1000, 5)]), settings) == []
  expect find(through([(0, 10), (1000 - width, 10), (1000, 5)]), settings) == []
}

test "a step that the run cuts off after its peak counts what it had lost by then" {
  // The rate peaks from 900 to 950 °C, and is still half as high when the run ends.
  [step] = find(through([(0, 10), (900, 10), (950, 6), (1000, 4)]), usual) else panic("one step")
  expect (step.onset - 900).abs() < 0.01 and (step.end - 975).abs() < 0.2

  // The last cell's mass is the one at its middle, a quarter of a degree before the end.
  expect step.loss == 5.99
}

test "a reaction that's cut off is a step only if it got past its peak" {
  finished = Reaction { peak: 300.0, scale: 10.0, loss: 20.0 }

  // At 5 °C past its peak it has hardly slowed, which only shows with the smaller allowance for
  // noise that a lower minimum brings.
  (past_peak, min_loss) = each((-20.0, Percent(1)), (-5.0, 0.1), (5.0, 0.1), (10.0, 1), (20.0, 1))
  cut_off = Reaction { peak: 1000.0 - past_peak, scale: 10.0, loss: 30.0 }
  found =
    find(Experiment { reactions: [finished, cut_off] }.curve(), Settings { ..usual, min_loss })
  expect found.size == if past_peak > 0.0 { 2 } else { 1 }
  expect (found[0].loss - 20).abs() < 0.05
  if found.get(1) is some(step) {
    expect (F64(step.onset) - (cut_off.peak - 20.0)).abs() < 0.5
    expect (F64(step.loss) - cut_off.lost_by(1000.0)).abs() < 0.25
  }
}

// How much a step loses.

test "mass that was gained, or that comes back, isn't counted as lost" {
  expect losses([(0, 100), (200, 105), (400, 105), (500, 60), (1000, 60)]) == [40]
  expect losses([(0, 100), (200, 100), (300, 80), (600, 80), (700, 90), (1000, 90)]) == [10]
  expect losses([(0, 100), (200, 100), (300, 80), (600, 80), (700, 120), (1000, 120)]) == []
  expect losses([(0, 100), (99, 100), (200, 80), (400, 90), (500, 90), (600, 50), (1000, 50)]).sum()
    <= 50
}

type Counts = Int where 1000 <= it <= 30_000
type Power = Int where 0 <= it <= 13
type Midway = Int where 100 <= it <= 850

test "the losses between flat plateaus are exact in any unit" (
  counts: (Counts, Counts, Counts),
  at: Midway,
  power: Power,
) {
  unit = Amount.units(Int(10).pow(power))
  (a, b, c) = (unit * counts.0, unit * counts.1, unit * counts.2)
  middle = Temperature(at)
  drops = through([
    (0, a + b + c),
    (50, a + b + c),
    (60, b + c),
    (middle, b + c),
    (middle + 50, c),
    (940, c),
    (950, 0),
    (1000, 0),
  ])

  // With a window, the faintest ends of a smoothed step are trimmed off.
  expect find(drops, Settings { ..usual, window: 0.0 }).map(step => step.loss) == [a, b, c]
}

// Any curve at all.

test "any jagged curve's steps are in order, apart, and within its total loss" (
  moves: List<(u8, u8)>,
  settings: Settings,
) {
  var corners: List<(Temperature, Mass)> = [(0, 255), (1, 255)]
  for (rise, mass) in moves {
    corners.push((corners[corners.size - 1].0 + Degrees(rise), Mass(mass)))
  }

  found = find(through(corners), settings)
  for index, step in found {
    expect step.onset < step.end and step.loss > 0
    expect found[..index].all(earlier => earlier.end <= step.onset)
  }

  expect found.sum(step => step.loss) <= 255 - corners[corners.size - 1].1
}

test "extreme curves and settings are measured without a panic" (
  measured: Curve,
  settings: Settings,
) {
  expect find(measured, settings).sum(step => step.loss) <= measured.total_loss()
}
