import random
import ./curve { Point }
import ./experiments { Experiment, Reaction, oxalate }
import ./sample_curves { point_at, through }

pub const usual = Settings { window: 10.0, min_loss: 1 }

pub fn losses(corners: [(Temperature, Mass)]) -> List<Amount> {
  find(through(corners), usual).map(step => step.loss)
}

type Inside = Int where 2 <= it <= 998

test "one straight drop is one step, wherever it is and whatever the window" (
  a: Inside,
  b: Inside,
  window: u8,
) {
  (from, to) = (min(a, b), max(a, b))
  drop = through([(0, 100), (Temperature(from), 100), (Temperature(to), 10), (1000, 10)])
  found = find(drop, Settings { ..usual, window: F64(window) })

  // A plateau that's too short for the drop to have lost 1% in it can pass for noise.
  may_be_missed = 90 * min(from, 1000 - to) < to - from
  expect found.size == 1 or (may_be_missed and found.is_empty())
}

test "a loss that's fastest at the start or the end makes no step, whatever the window" {
  settings = Settings { ..usual, window: each(0.0, 10.0, 40.0, 80.0, 150.0, 1e9) }
  width = each(Temperature(1), 10, 100)
  expect find(through([(0, 10), (width, 5), (1000, 5)]), settings) == []
  expect find(through([(0, 10), (1000 - width, 10), (1000, 5)]), settings) == []
}

type Counts = Int where 1000 <= it <= 30_000
type Power = Int where 0 <= it <= 13
type Midway = Int where 100 <= it <= 850

test "the losses between flat plateaus are exact in any unit" (
  counts: (Counts, Counts, Counts),
  at: Midway,
  power: Power,
) {
  unit = Amount.units(Int(10).pow(power))
  (a, b, c) = (unit * counts.0, unit * counts.1, unit * counts.2)
  middle = Temperature(at)
  drops = through([
    (0, a + b + c),
    (50, a + b + c),
    (60, b + c),
    (middle, b + c),
    (middle + 50, c),
    (940, c),
    (950, 0),
    (1000, 0),
  ])

  // With a window, the faintest ends of a smoothed step are trimmed off.
  expect find(drops, Settings { ..usual, window: 0.0 }).map(step => step.loss) == [a, b, c]
}

test "a slow wobble, which doesn't show as scatter, doesn't split a steady loss into steps" {
  wobbly = Curve(List.filled_by(2001, index => {
    point_at(F64(index) / 2.0, 100.0 - F64(index) / 100.0 + 0.02 * (F64(index) / 40.0).sin())
  }))

  expect find(wobbly, usual) == []
}

test "a straight drop is one step, from corner to corner" {
  [step] = find(through([(0, 10), (400, 10), (500, 6), (1000, 6)]), usual) else panic("one step")
  expect (step.onset - 400).abs() < 0.01 and (step.end - 500).abs() < 0.01 and step.loss == 4
}

test "a loss during a hold is a step at that temperature" {
  [step] = find(through([(0, 10), (500, 10), (500, 6), (1000, 6)]), usual) else panic("one step")
  expect 497 < step.onset < 500 < step.end < 503 and step.loss == 4
}

test "a step that the run cuts off after its peak counts what it had lost by then" {
  // The rate peaks from 900 to 950 °C, and is still half as high when the run ends.
  [step] = find(through([(0, 10), (900, 10), (950, 6), (1000, 4)]), usual) else panic("one step")
  expect (step.onset - 900).abs() < 0.01 and (step.end - 975).abs() < 0.2

  // The last cell's mass is the one at its middle, a quarter of a degree before the end.
  expect step.loss == 5.99
}

test "a reaction that's cut off is a step only if it got past its peak" {
  finished = Reaction { peak: 300.0, scale: 10.0, loss: 20.0 }

  // At 5 °C past its peak it has hardly slowed, which only shows with the smaller allowance for
  // noise that a lower minimum brings.
  (past_peak, min_loss) = each((-20.0, Percent(1)), (-5.0, 0.1), (5.0, 0.1), (10.0, 1), (20.0, 1))
  cut_off = Reaction { peak: 1000.0 - past_peak, scale: 10.0, loss: 30.0 }
  found =
    find(Experiment { reactions: [finished, cut_off] }.curve(), Settings { ..usual, min_loss })
  expect found.size == if past_peak > 0.0 { 2 } else { 1 }
  expect (found[0].loss - 20).abs() < 0.05
  if found.get(1) is some(step) {
    expect (F64(step.onset) - (cut_off.peak - 20.0)).abs() < 0.5
    expect (F64(step.loss) - cut_off.lost_by(1000.0)).abs() < 0.25
  }
}

test "a loss during a hold that starts or ends the run is only in the total" {
  held = through([(0, 10), (0, 9), (400, 9), (500, 7), (1000, 7), (1000, 4)])
  expect find(held, usual).map(step => step.loss) == [2] and held.total_loss() == 6
}

test "a shoulder with no dip of its own is part of its neighbor" {
  [loss] = losses([(0, 10), (300, 10), (400, 9), (450, 5), (1000, 5)]) else panic("one step")
  expect (loss - 5).abs() < 0.0001
}

test "mass that was gained, or that comes back, isn't counted as lost" {
  expect losses([(0, 100), (200, 105), (400, 105), (500, 60), (1000, 60)]) == [40]
  expect losses([(0, 100), (200, 100), (300, 80), (600, 80), (700, 90), (1000, 90)]) == [10]
  expect losses([(0, 100), (200, 100), (300, 80), (600, 80), (700, 120), (1000, 120)]) == []
  expect losses([(0, 100), (99, 100), (200, 80), (400, 90), (500, 90), (600, 50), (1000, 50)]).sum()
    <= 50
}

fn with_reading(curve: Curve, index: Size, mass: Mass) -> Curve {
  var points = curve.points
  points[index].mass = mass
  Curve(points)
}

test "a reading that drops out to zero isn't a step, and doesn't hide the real ones" {
  // This is at 343 °C, between the first step and the second.
  dropped_out = with_reading(Experiment { reactions: oxalate, readings: 200 }.curve(), 65, 0)
  expect find(dropped_out, usual).map(step => F64(step.loss).round()) == [12.0, 19.0, 30.0]
}

// Whether a reading here is smoothed together with some of the reaction's loss.
fn Reaction.is_near(self, temperature: F64) -> Bool {
  (temperature - @peak).abs() < 7.0 * @scale + 20.0
}

type Readings = Int where 100 <= it <= 2000

test "one bad reading makes no step on a plateau, and leaves the other reactions' steps" (
  readings: Readings,
  place: u16,
  mass: u8,
) {
  // It isn't the first or the last, since those define the total loss.
  index = 1 + Int(place) % (readings - 2)
  clean = Experiment { reactions: oxalate, readings }.curve()
  bad_at = F64(clean.points[index].temperature)
  found = find(with_reading(clean, index, Mass(mass)), usual)

  expect found.all(step => oxalate.any(reaction => reaction.is_near(F64(step.onset))))
  for order, expected in find(clean, usual) {
    reaction = oxalate[order]
    if reaction.is_near(bad_at) { continue }

    [step] = found.filter(step => reaction.is_near(F64(step.onset))) else panic("one step")

    // What fits in the noise allowance, at most 0.25 mg each way, can pass for a part of the step.
    // So can the 0.05 mg in its tails. The slowest of the steps loses that much in under 2 °C.
    expect (step.loss - expected.loss).abs() < 0.55 and (step.onset - expected.onset).abs() < 2
  }
}

// A run of 100 mg from 0 to 1,000 °C, with a reading every `gap` °C or a little less. It may dry by
// 100 °C, and has a step from 400 to 440 °C. The plateaus beside that lose `slopes` µg per °C. Each
// reading is off by up to `noise` µg.
data Plateaus {
  gap: Gap,
  is_uneven: Bool,
  drying: Drying,
  loss: StepLoss,
  slopes: (SteepSlope, SteepSlope),
  noise: FaintNoise,
  seed: u64,
}

type Gap = Int where 1 <= it <= 10
type Drying = Int where 0 <= it <= 5
type StepLoss = Int where 2 <= it <= 30
type SteepSlope = Int where 0 <= it <= 70
type FaintNoise = Int where 0 <= it <= 50

fn Plateaus.curve(self) -> Curve {
  var rng = random.new(@seed), points = List<Point>(), temperature = 0.0
  while temperature <= 1000.0 {
    past = (
      (temperature - 50.0).clamp(0.0, 50.0),
      (temperature - 100.0).clamp(0.0, 300.0),
      (temperature - 400.0).clamp(0.0, 40.0),
      max(temperature - 440.0, 0.0),
    )
    lost = F64(@drying) * past.0 / 50.0
      + F64(@loss) * past.2 / 40.0
      + (F64(@slopes.0) * past.1 + F64(@slopes.1) * past.3) / 1000.0
    points.push(point_at(temperature, 100.0 - lost + F64(@noise) * (rng.float() - 0.5) / 500.0))
    temperature += F64(@gap) * if @is_uneven { 1.0 - rng.float() / 2.0 } else { 1.0 }
  }

  Curve(points)
}

// This is in hundredths of a mg.
type SlightError = Int where 50 <= it.abs() <= 200
type NarrowWindow = Int where 0 <= it <= 20

test "a run with a slightly wrong reading on a plateau has the steps that it has without it" (
  plateaus: Plateaus,
  place: u16,
  error: SlightError,
  window: NarrowWindow,
) {
  expect_passed_over(plateaus, place, error, window)
}

test "noise doesn't make a small step's corner pass for a wrong reading" {
  plateaus = Plateaus {
    gap: 10,
    is_uneven: false,
    drying: 1,
    loss: 2,
    slopes: (1, 0),
    noise: 43,
    seed: 6,
  }

  expect_passed_over(plateaus, 16, 50, 0)
}

fn expect_passed_over(plateaus: Plateaus, place: u16, error: SlightError, window: NarrowWindow) {
  points = plateaus.curve().points
  on_plateau = List.filled_by(points.size - 2, at => at + 1).filter(at => {
    130 <= points[at].temperature <= 370 or points[at].temperature >= 470
  })

  at = on_plateau[Int(place) % on_plateau.size]
  faulty = with_reading(Curve(points), at, points[at].mass + Amount(0.01) * error)
  settings = Settings { ..usual, window: F64(window) }
  found = find(faulty.without_spikes(), settings)
  expected = find(Curve(points[..at] + points[at + 1..]), settings)

  expect found.size == expected.size
  for index, step in found {
    expect (step.onset - expected[index].onset).abs() <= 1
    expect (step.end - expected[index].end).abs() <= 1
    expect (step.loss - expected[index].loss).abs() <= 0.2
  }
}

test "a dip is a step only if it outlasts the window plus 20 °C" {
  (window, back_at, count) = each((10.0, Temperature(215), 1), (10.0, 240, 2), (80.0, 240, 1))
  dip = through([
    (0, 100),
    (200, 100),
    (201, 80),
    (back_at, 80),
    (back_at + 1, 100),
    (600, 100),
    (700, 60),
    (1000, 60),
  ])
  found = find(dip, Settings { ..usual, window })
  expect found.size == count and (found.sum(step => step.loss) - 40).abs() < 0.01
}

test "a loss that's regained only much later is a step in full" {
  // Coal in air dries, takes up oxygen, and then burns.
  expect losses([
    (0, 100),
    (50, 100),
    (100, 98),
    (150, 98),
    (250, 99),
    (500, 99),
    (600, 30),
    (1000, 30),
  ]) == [2, 68]
}

test "any jagged curve's steps are in order, apart, and within its total loss" (
  moves: List<(u8, u8)>,
  settings: Settings,
) {
  var corners: List<(Temperature, Mass)> = [(0, 255), (1, 255)]
  for (rise, mass) in moves {
    corners.push((corners[corners.size - 1].0 + Degrees(rise), Mass(mass)))
  }

  found = find(through(corners), settings)
  for index, step in found {
    expect step.onset < step.end and step.loss > 0
    expect found[..index].all(earlier => earlier.end <= step.onset)
  }

  expect found.sum(step => step.loss) <= 255 - corners[corners.size - 1].1
}

test "extreme curves and settings are measured without a panic" (
  measured: Curve,
  settings: Settings,
) {
  expect find(measured, settings).sum(step => step.loss) <= measured.total_loss()
}
