import random
import ./curve { Point }
import ./experiments { Experiment, Reaction, Shape, expect_found, oxalate }
import ./sample_curves { point_at, through }

pub const usual = Settings { window: 10.0, min_loss: 1 }

fn losses(corners: [(Temperature, Mass)]) -> List<Amount> {
  find(through(corners), usual).map(step => step.loss)
}

// With these seeds, the noise makes the drift look slower than it is.
test "a plateau's drift isn't counted in the step beside it" {
  seed = each(u64(7245125265302227829), 17179869184005)
  expect_found(Experiment { reactions: oxalate, drift: 2.0, noise: 0.05, seed }, 3.0, 0.75)
}

// Returns the curve with `gain` mg more, which it puts on over the first `span` °C.
fn lifted(curve: Curve, gain: F64, span: F64) -> Curve {
  Curve(curve.points.map(point => {
    lift = gain * min(F64(point.temperature - curve.first().temperature) / span, 1.0)
    Point {
      ..point,
      mass: point.mass + (Amount.from_float(lift, :half_even) else panic("it's small")),
    }
  }))
}

test "buoyancy at the start of a run doesn't put its drift into a step" {
  reaction = Reaction { peak: 500.0, scale: 15.0, loss: 3.0 }
  plain = Experiment { reactions: [reaction], drift: 2.0 }.curve()
  [step] = find(lifted(plain, 0.2, 20.0), usual) else panic("one step")

  // The step has the drift of its own 250 °C or so, and not that of the whole run.
  expect 3 < step.loss < 3.5 and (step.onset - 470).abs() < 4
}

// Each of these gains lifts the run above its start, in spite of the drift. Each is gone again
// before the step, whose loss could otherwise be more than the total.
type GainMicrograms = Int where 150 <= it <= 600
type GainSpan = Int where 1 <= it <= 50
type StepScale = Int where 2 <= it <= 15

test "a gain at the start of a drifting run doesn't change its step" (
  gain: GainMicrograms,
  span: GainSpan,
  scale: StepScale,
  shape: Shape,
) {
  reaction = Reaction { peak: 500.0, scale: F64(scale), loss: 3.0, shape }
  plain = Experiment { reactions: [reaction], drift: 2.0 }.curve()
  [expected] = find(plain, usual) else panic("one step")
  [step] = find(lifted(plain, F64(gain) / 1000.0, F64(span)), usual) else panic("one step")
  expect (step.loss - expected.loss).abs() < 0.05
  expect (step.onset - expected.onset).abs() < 0.5 and (step.end - expected.end).abs() < 0.5
}

test "a char's slow loss isn't put into the step before it" {
  char = through([(25, 10), (300, 10), (320, 4), (900, 3)])
  [step] = find(char, Settings { ..usual, window: each(0.0, 10.0) }) else panic("one step")
  expect 5.95 <= step.loss <= 6.1 and (step.end - 320).abs() < 0.5 and char.total_loss() == 7
}

test "the drift that follows buoyancy and a flat stretch isn't put into a step" {
  drifting = through([(25, 10), (75, 10.02), (150, 10.02), (420, 9.96), (460, 9.65), (900, 9.55)])
  [step] = find(drifting, Settings { ..usual, window: each(0.0, 10.0) }) else panic("one step")
  expect 0.3 <= step.loss <= 0.35 and (step.onset - 420).abs() <= 3
}

test "gradual buoyancy doesn't put a run's drift into a step" {
  reaction = Reaction { peak: 500.0, scale: 15.0, loss: 3.0 }
  gradual = Experiment { reactions: [reaction], drift: 2.0, buoyancy: 0.4, settling: 100.0 }
  [step] = find(gradual.curve(), usual) else panic("one step")
  expect 3 < step.loss < 3.5 and (step.onset - 470).abs() < 3
}

// This is in µg per °C, in a run of 100 mg.
type Slope = Int where 0 <= it <= 30
type Onset = Int where 300 <= it <= 800
type Width = Int where 5 <= it <= 60
type Loss = Int where 20 <= it <= 60

test "a step ends at its own plateaus, however each of them slopes" (
  slopes: (Slope, Slope),
  onset: Onset,
  width: Width,
  loss: Loss,
) {
  end = onset + width
  above = 100 - Amount(0.001) * slopes.0 * (onset - 100)
  last = above - Amount(loss) - Amount(0.001) * slopes.1 * (1000 - end)
  sloping = through([
    (0, 100),
    (100, 100),
    (Temperature(onset), above),
    (Temperature(end), above - Amount(loss)),
    (1000, last),
  ])
  [step] = find(sloping, Settings { ..usual, window: 0.0 }) else panic("one step")

  // Up to 0.25 mg on each side is within the noise allowance, and takes under 0.8 °C to lose.
  expect -0.01 < step.loss - Amount(loss) < 0.5
  expect (step.onset - Degrees(onset)).abs() < 0.8 and (step.end - Degrees(end)).abs() < 0.8
}

test "a slow loss between two steps is in neither" {
  found = losses([(25, 100), (300, 100), (320, 60), (400, 59), (420, 30), (900, 30)])
  expect found.map(loss => F64(loss).round()) == [40.0, 29.0]
}

// Whether a step of 40 mg over `width` °C takes in a loss that follows it at `share` of its rate.
// That lasts for `length` °C, and the run then stays flat for `flat` °C.
fn is_tail(width: Int, share: Amount, length: Int, flat: Int) -> Bool {
  last = 60 - (share * 40 * length).div(width, :down)
  corners: List<(Temperature, Mass)> = [
    (0, 100),
    (100, 100),
    (Temperature(100 + width), 60),
    (Temperature(100 + width + length), last),
    (Temperature(100 + width + length + flat), last),
  ]

  // A window would widen the step by a few degrees, and so give it a little of any slope.
  [step] = find(through(corners), Settings { ..usual, window: 0.0 }) else panic("one step")
  expect (step.loss - 40).abs() < 0.1 or (step.loss - (100 - last)).abs() < 0.1
  step.loss > 40.5
}

// These are the limits that README.md gives.
test is_tail {
  40, 0.18, 200, 0    => false
  40, 0.22, 200, 0    => true
  20, 0.02, 70, 0     => false
  20, 0.02, 50, 0     => true
  20, 0.02, 190, 300  => false
  20, 0.02, 150, 300  => true
  200, 0.05, 220, 0   => false
  200, 0.05, 180, 0   => true
  200, 0.05, 620, 200 => false
  200, 0.05, 500, 200 => true
}

test "a slow loss that fades is a tail only if it halves within a span" {
  (halving, is_kept) = each((50.0, true), (80.0, false))
  fading = Curve(List.filled_by(1001, degrees => {
    past = max(F64(degrees) - 320.0, 0.0)
    mass = 100.0
      - 3.0 * (F64(degrees) - 300.0).clamp(0.0, 20.0)
      - 10.0 * (1.0 - F64(0.5).pow(past / halving))
    point_at(F64(degrees), mass)
  }))

  [step] = find(fading, usual) else panic("one step")
  expect if is_kept { step.loss > 69 } else { step.loss < 61.5 }
}

type Settling = Int where 1 <= it <= 300

test "buoyancy doesn't put a run's drift into its step, however gradual it is" (
  gain: GainMicrograms,
  settling: Settling,
  scale: StepScale,
  shape: Shape,
) {
  reaction = Reaction { peak: 500.0, scale: F64(scale), loss: 3.0, shape }
  plain = Experiment { reactions: [reaction], drift: 2.0 }
  gradual = Experiment { ..plain, buoyancy: F64(gain) / 1000.0, settling: F64(settling) }
  [step] = find(gradual.curve(), usual) else panic("one step")
  expect 2.95 < step.loss < 3.5 and (F64(step.onset) - reaction.onset_and_end().0).abs() < 3.0
}

// Returns the onset and end of a curve's one step, and the percentage that it loses.
fn only_step(curve: Curve) -> (F64, F64, F64) {
  [step] = find(curve, usual) else panic("one step")
  (F64(step.onset), F64(step.end), 100.0 * F64(step.loss) / F64(curve.first().mass))
}

fn expect_close(found: (F64, F64, F64), expected: (F64, F64, F64)) {
  expect (found.0 - expected.0).abs() <= 0.5 and (found.1 - expected.1).abs() <= 0.5
  expect (found.2 - expected.2).abs() <= 0.1
}

// Labs compare new runs with their old results, which the numbers in these two tests are.
test "a smooth step between flat plateaus keeps its tails, however broad it is" {
  (shape, scale, expected) = each(
    (Shape.symmetric, 2.0, (495.0, 505.0, 29.97)),
    (:symmetric, 20.0, (459.9, 540.1, 29.96)),
    (:symmetric, 40.0, (420.0, 580.0, 29.96)),
    (:symmetric, 70.0, (360.6, 639.5, 29.88)),
    (:lopsided, 2.0, (495.0, 503.2, 29.98)),
    (:lopsided, 20.0, (465.5, 520.1, 29.97)),
    (:lopsided, 40.0, (431.2, 540.1, 29.97)),
    (:lopsided, 70.0, (379.9, 570.0, 29.97)),
  )
  reaction = Reaction { peak: 500.0, scale, loss: 30.0, shape }
  expect_close(only_step(Experiment { reactions: [reaction] }.curve()), expected)
}

test "a step of straight lines between flat plateaus keeps its tails too" {
  expect_close(only_step(through([(0, 10), (50, 10), (950, 4), (1000, 4)])), (50.0, 950.0, 60.0))

  short_tail = through([(25, 10), (300, 10), (320, 5), (400, 4), (900, 4)])
  expect_close(only_step(short_tail), (300.0, 324.0, 59.99))

  long_tails = through([(25, 10), (100, 10), (300, 9.5), (500, 5), (700, 4.5), (760, 4.5)])
  expect_close(only_step(long_tails), (277.8, 522.2, 54.99))
}

test "a steady loss after a late gain isn't taken for the drift of the whole run" {
  expect losses([(0, 100), (50, 100), (100, 98), (200, 98), (300, 101), (1000, 30)]) == [2]
}

type Inside = Int where 2 <= it <= 998

test "one straight drop is one step, wherever it is and whatever the window" (
  a: Inside,
  b: Inside,
  window: u8,
) {
  (from, to) = (min(a, b), max(a, b))
  drop = through([(0, 100), (Temperature(from), 100), (Temperature(to), 10), (1000, 10)])
  found = find(drop, Settings { ..usual, window: F64(window) })

  // A plateau that's too short for the drop to have lost 1% in it can pass for noise.
  may_be_missed = 90 * min(from, 1000 - to) < to - from
  expect found.size == 1 or (may_be_missed and found.is_empty())
}

test "a loss that's fastest at the start or the end makes no step, whatever the window" {
  settings = Settings { ..usual, window: each(0.0, 10.0, 40.0, 80.0, 150.0, 1e9) }
  width = each(Temperature(1), 10, 100)
  expect find(through([(0, 10), (width, 5), (1000, 5)]), settings) == []
  expect find(through([(0, 10), (1000 - width, 10), (1000, 5)]), settings) == []
}

test "a high minimum doesn't merge or hide steps that lose more than it" {
  high = Settings { ..usual, min_loss: 10 }
  close: List<Reaction> = [
    Reaction { peak: 300.0, scale: 12.0, loss: 22.0 },
    Reaction { peak: 350.0, scale: 12.0, loss: 22.0 },
  ]
  expect find(Experiment { reactions: close }.curve(), high).size == 2

  cut_off = Reaction { peak: 990.0, scale: 10.0, loss: 30.0 }
  expect find(Experiment { reactions: [cut_off] }.curve(), high).size == 1
}

type Small = Int where 2 <= it <= 30
type Drawn = List<(u8, Small, Small)> where it.size <= 3

test "on a clean curve, raising the minimum only drops the steps that are below it" (
  drawn: Drawn,
  minimum: Small,
) {
  reactions = drawn.map(((place, scale, loss)) => {
    Reaction { peak: 4.0 * F64(place), scale: F64(scale), loss: F64(loss) }
  })

  clean = Experiment { reactions }.curve()
  expect_only_smaller_dropped(clean, Settings { ..usual, min_loss: Percent(minimum) })
}

// After a flat `plateau` of so many °C, the mass changes by `loss` mg over `width` °C.
data Piece { plateau: Short, width: Short, loss: PieceLoss, is_rounded: Bool, is_gain: Bool }
type Short = Int where 0 <= it <= 40
type PieceLoss = Int where 1 <= it <= 12
type Pieces = List<Piece> where it.size <= 6
type Quarters = Int where 1 <= it <= 8

fn lost_in(pieces: [Piece], temperature: F64) -> F64 {
  var lost = 0.0, start = 50.0
  for index, piece in pieces {
    start += F64(piece.plateau)
    along = ((temperature - start) / max(F64(piece.width), 0.001)).clamp(0.0, 1.0)
    done = if piece.is_rounded { along * along * (3.0 - 2.0 * along) } else { along }

    // The sizes differ, since a curve that only has equal sudden drops is a coarse balance's.
    size = F64(piece.loss) * (1.0 + F64(index) / 16.0)
    lost += done * if piece.is_gain { -size / 4.0 } else { size }
    start += F64(piece.width)
  }

  lost
}

fn expect_only_smaller_dropped(clean: Curve, settings: Settings) {
  steps = find(clean, Settings { ..settings, min_loss: 1 })
  expect find(clean, settings) == steps.filter(
    step => Percent(100).units * i128(step.loss.units)
      >= i128(settings.min_loss.units) * clean.first().mass.units
  )
}

test "whatever a clean, dense curve's shape, raising the minimum only drops the smaller steps" (
  pieces: Pieces,
  gap: Quarters,
  is_uneven: Bool,
  window: NarrowWindow,
  minimum: Small,
) {
  clean = Curve(List.filled_by(2400 / gap, at => {
    temperature = (F64(at) + if is_uneven { F64(at % 3) / 4.0 } else { 0.0 }) * F64(gap) / 4.0
    point_at(temperature, 100.0 - lost_in(pieces, temperature))
  }))

  expect_only_smaller_dropped(clean, Settings { window: F64(window), min_loss: Percent(minimum) })
}

test "equal sudden drops stay apart if each is as large as the minimum" {
  (count, loss, min_loss) = each((4, 10.0, Percent(9)), (12, 6.0, 5), (30, 3.0, 2.9))
  stairs = Curve(List.filled_by(600, degrees => {
    point_at(F64(degrees), 100.0 - loss * F64(((degrees - 50) / 8).clamp(0, count)))
  }))

  expect find(stairs, Settings { window: 0.0, min_loss }).size == count
  expect_only_smaller_dropped(stairs, Settings { ..usual, min_loss })
}

// This is in tenths of a mg.
type Tick = Int where 2 <= it <= 20

test "on a coarse balance, raising the minimum keeps its ticks from splitting a step" (
  tick: Tick,
  loss: Loss,
  scale: Width,
  gap: Quarters,
) {
  reaction = Reaction { peak: 500.0, scale: F64(scale), loss: F64(loss) }
  resolution = F64(tick) / 10.0
  coarse = Curve(List.filled_by(4000 / gap, at => {
    temperature = F64(at * gap) / 4.0
    point_at(temperature, 100.0 - (reaction.lost_by(temperature) / resolution).round() * resolution)
  }))

  [step] = find(coarse, Settings { ..usual, min_loss: 5 }) else panic("one step")
  expect (F64(step.loss) - reaction.loss).abs() <= 3.0 * resolution
}

test "on a noisy curve, raising the minimum keeps the noise from splitting a step" {
  reaction = Reaction { peak: 500.0, scale: 60.0, loss: 30.0 }
  noisy = Experiment { reactions: [reaction], readings: 400, noise: 2.0 }.curve()
  expect find(noisy, usual).size > 1
  [step] = find(noisy, Settings { ..usual, min_loss: 10 }) else panic("one step")
  expect (step.loss - 30).abs() < 4
}

test "a small step is found beside a large one, unless it's below the minimum" {
  reactions: List<Reaction> = [
    Reaction { peak: 100.0, scale: 10.0, loss: 1.2 },
    Reaction { peak: 400.0, scale: 10.0, loss: 90.0 },
  ]
  experiment = Experiment { reactions }
  expect_found(experiment, 0.5, 0.15)
  expect find(experiment.curve(), Settings { ..usual, min_loss: 1.3 }).size == 1
}

test "the minimum is a share of the starting mass, however little of that remains" {
  // The second drop is 0.9% of the starting mass, but 9% of what's left.
  expect losses([(0, 100), (200, 100), (300, 10), (600, 10), (610, 9.1), (1000, 9.1)]) == [90]

  // This one is 1.5% of the starting mass, and follows a loss of nearly all of it.
  expect losses([(0, 100), (200, 100), (300, 2), (600, 2), (610, 0.5), (1000, 0.5)]) == [98, 1.5]

  // This is 1.5% too, but under 1% of the mass after a gain.
  expect losses([(0, 100), (200, 200), (400, 200), (500, 98.5), (1000, 98.5)]) == [1.5]
}

test "the minimum doesn't depend on the unit of mass" {
  unit = each(Amount(0.00001), 1, 1_000_000)
  corners: List<(Temperature, Int)> = [
    (0, 1000),
    (200, 1000),
    (210, 991),
    (600, 991),
    (610, 980),
    (1000, 980),
  ]
  [loss] =
    losses(corners.map(((temperature, mass)) => (temperature, unit * mass))) else panic("one step")
  expect (F64(loss) / F64(unit) - 11.0).abs() < 1e-9
}

test "a step of exactly the minimum counts in a run that's weighed in micrograms" {
  corners: List<(Temperature, Mass)> = [
    (0, 10_000),
    (50, 10_000),
    (60, 7000),
    (400, 7000),
    (450, 6900),
    (940, 6900),
    (950, 5000),
    (1000, 5000),
  ]
  expect losses(corners) == [3000, 100, 1900]
}

type Counts = Int where 1000 <= it <= 30_000
type Power = Int where 0 <= it <= 13
type Midway = Int where 100 <= it <= 850

test "the losses between flat plateaus are exact in any unit" (
  counts: (Counts, Counts, Counts),
  at: Midway,
  power: Power,
) {
  unit = Amount.units(Int(10).pow(power))
  (a, b, c) = (unit * counts.0, unit * counts.1, unit * counts.2)
  middle = Temperature(at)
  drops = through([
    (0, a + b + c),
    (50, a + b + c),
    (60, b + c),
    (middle, b + c),
    (middle + 50, c),
    (940, c),
    (950, 0),
    (1000, 0),
  ])

  // With a window, the faintest ends of a smoothed step are trimmed off.
  expect find(drops, Settings { ..usual, window: 0.0 }).map(step => step.loss) == [a, b, c]
}

test "a slow wobble, which doesn't show as scatter, doesn't split a steady loss into steps" {
  wobbly = Curve(List.filled_by(2001, index => {
    point_at(F64(index) / 2.0, 100.0 - F64(index) / 100.0 + 0.02 * (F64(index) / 40.0).sin())
  }))

  expect find(wobbly, usual) == []
}

test "a straight drop is one step, from corner to corner" {
  [step] = find(through([(0, 10), (400, 10), (500, 6), (1000, 6)]), usual) else panic("one step")
  expect (step.onset - 400).abs() < 0.01 and (step.end - 500).abs() < 0.01 and step.loss == 4
}

test "a loss during a hold is a step at that temperature" {
  [step] = find(through([(0, 10), (500, 10), (500, 6), (1000, 6)]), usual) else panic("one step")
  expect 497 < step.onset < 500 < step.end < 503 and step.loss == 4
}

test "a step that the run cuts off after its peak counts what it had lost by then" {
  // The rate peaks from 900 to 950 °C, and is still half as high when the run ends.
  [step] = find(through([(0, 10), (900, 10), (950, 6), (1000, 4)]), usual) else panic("one step")
  expect (step.onset - 900).abs() < 0.01 and (step.end - 975).abs() < 0.2

  // The last cell's mass is the one at its middle, a quarter of a degree before the end.
  expect step.loss == 5.99
}

test "a reaction that's cut off is a step only if it got past its peak" {
  finished = Reaction { peak: 300.0, scale: 10.0, loss: 20.0 }

  // At 5 °C past its peak it has hardly slowed, which only shows with the smaller allowance for
  // noise that a lower minimum brings.
  (past_peak, min_loss) = each((-20.0, Percent(1)), (-5.0, 0.1), (5.0, 0.1), (10.0, 1), (20.0, 1))
  cut_off = Reaction { peak: 1000.0 - past_peak, scale: 10.0, loss: 30.0 }
  found =
    find(Experiment { reactions: [finished, cut_off] }.curve(), Settings { ..usual, min_loss })
  expect found.size == if past_peak > 0.0 { 2 } else { 1 }
  expect (found[0].loss - 20).abs() < 0.05
  if found.get(1) is some(step) {
    expect (F64(step.onset) - (cut_off.peak - 20.0)).abs() < 0.5
    expect (F64(step.loss) - cut_off.lost_by(1000.0)).abs() < 0.25
  }
}

test "a loss during a hold that starts or ends the run is only in the total" {
  held = through([(0, 10), (0, 9), (400, 9), (500, 7), (1000, 7), (1000, 4)])
  expect find(held, usual).map(step => step.loss) == [2] and held.total_loss() == 6
}

test "a shoulder with no dip of its own is part of its neighbor" {
  [loss] = losses([(0, 10), (300, 10), (400, 9), (450, 5), (1000, 5)]) else panic("one step")
  expect (loss - 5).abs() < 0.0001
}

test "mass that was gained, or that comes back, isn't counted as lost" {
  expect losses([(0, 100), (200, 105), (400, 105), (500, 60), (1000, 60)]) == [40]
  expect losses([(0, 100), (200, 100), (300, 80), (600, 80), (700, 90), (1000, 90)]) == [10]
  expect losses([(0, 100), (200, 100), (300, 80), (600, 80), (700, 120), (1000, 120)]) == []
  expect losses([(0, 100), (99, 100), (200, 80), (400, 90), (500, 90), (600, 50), (1000, 50)]).sum()
    <= 50
}

fn with_reading(curve: Curve, index: Size, mass: Mass) -> Curve {
  var points = curve.points
  points[index].mass = mass
  Curve(points)
}

test "a reading that drops out to zero isn't a step, and doesn't hide the real ones" {
  // This is at 343 °C, between the first step and the second.
  dropped_out = with_reading(Experiment { reactions: oxalate, readings: 200 }.curve(), 65, 0)
  expect find(dropped_out, usual).map(step => F64(step.loss).round()) == [12.0, 19.0, 30.0]
}

// Whether a reading here is smoothed together with some of the reaction's loss.
fn Reaction.is_near(self, temperature: F64) -> Bool {
  (temperature - @peak).abs() < 7.0 * @scale + 20.0
}

type Readings = Int where 100 <= it <= 2000

test "one bad reading makes no step on a plateau, and leaves the other reactions' steps" (
  readings: Readings,
  place: u16,
  mass: u8,
) {
  // It isn't the first or the last, since those define the total loss.
  index = 1 + Int(place) % (readings - 2)
  clean = Experiment { reactions: oxalate, readings }.curve()
  bad_at = F64(clean.points[index].temperature)
  found = find(with_reading(clean, index, Mass(mass)), usual)

  expect found.all(step => oxalate.any(reaction => reaction.is_near(F64(step.onset))))
  for order, expected in find(clean, usual) {
    reaction = oxalate[order]
    if reaction.is_near(bad_at) { continue }

    [step] = found.filter(step => reaction.is_near(F64(step.onset))) else panic("one step")

    // What fits in the noise allowance, at most 0.25 mg each way, can pass for a part of the step.
    // So can the 0.05 mg in its tails. The slowest of the steps loses that much in under 2 °C.
    expect (step.loss - expected.loss).abs() < 0.55 and (step.onset - expected.onset).abs() < 2
  }
}

// A run of 100 mg from 0 to 1,000 °C, with a reading every `gap` °C or a little less. It may dry by
// 100 °C, and has a step from 400 to 440 °C. The plateaus beside that lose `slopes` µg per °C. Each
// reading is off by up to `noise` µg.
data Plateaus {
  gap: Gap,
  is_uneven: Bool,
  drying: Drying,
  loss: Small,
  slopes: (SteepSlope, SteepSlope),
  noise: FaintNoise,
  seed: u64,
}

type Gap = Int where 1 <= it <= 10
type Drying = Int where 0 <= it <= 5
type SteepSlope = Int where 0 <= it <= 70
type FaintNoise = Int where 0 <= it <= 50

fn Plateaus.curve(self) -> Curve {
  var rng = random.new(@seed), points = List<Point>(), temperature = 0.0
  while temperature <= 1000.0 {
    past = (
      (temperature - 50.0).clamp(0.0, 50.0),
      (temperature - 100.0).clamp(0.0, 300.0),
      (temperature - 400.0).clamp(0.0, 40.0),
      max(temperature - 440.0, 0.0),
    )
    lost = F64(@drying) * past.0 / 50.0
      + F64(@loss) * past.2 / 40.0
      + (F64(@slopes.0) * past.1 + F64(@slopes.1) * past.3) / 1000.0
    points.push(point_at(temperature, 100.0 - lost + F64(@noise) * (rng.float() - 0.5) / 500.0))
    temperature += F64(@gap) * if @is_uneven { 1.0 - rng.float() / 2.0 } else { 1.0 }
  }

  Curve(points)
}

// This is in hundredths of a mg.
type SlightError = Int where 50 <= it.abs() <= 200
type NarrowWindow = Int where 0 <= it <= 20

test "a run with a slightly wrong reading on a plateau has the steps that it has without it" (
  plateaus: Plateaus,
  place: u16,
  error: SlightError,
  window: NarrowWindow,
) {
  expect_passed_over(plateaus, place, error, window)
}

test "noise doesn't make a small step's corner pass for a wrong reading" {
  plateaus = Plateaus {
    gap: 10,
    is_uneven: false,
    drying: 1,
    loss: 2,
    slopes: (1, 0),
    noise: 43,
    seed: 6,
  }

  expect_passed_over(plateaus, 16, 50, 0)
}

fn expect_passed_over(plateaus: Plateaus, place: u16, error: SlightError, window: NarrowWindow) {
  points = plateaus.curve().points
  on_plateau = List.filled_by(points.size - 2, at => at + 1).filter(at => {
    130 <= points[at].temperature <= 370 or points[at].temperature >= 470
  })

  at = on_plateau[Int(place) % on_plateau.size]
  faulty = with_reading(Curve(points), at, points[at].mass + Amount(0.01) * error)
  settings = Settings { ..usual, window: F64(window) }
  found = find(faulty.without_spikes(), settings)
  expected = find(Curve(points[..at] + points[at + 1..]), settings)

  expect found.size == expected.size
  for index, step in found {
    expect (step.onset - expected[index].onset).abs() <= 1
    expect (step.end - expected[index].end).abs() <= 1
    expect (step.loss - expected[index].loss).abs() <= 0.2
  }
}

test "a dip is a step only if it outlasts the window plus 20 °C" {
  (window, back_at, count) = each((10.0, Temperature(215), 1), (10.0, 240, 2), (80.0, 240, 1))
  dip = through([
    (0, 100),
    (200, 100),
    (201, 80),
    (back_at, 80),
    (back_at + 1, 100),
    (600, 100),
    (700, 60),
    (1000, 60),
  ])
  found = find(dip, Settings { ..usual, window })
  expect found.size == count and (found.sum(step => step.loss) - 40).abs() < 0.01
}

test "a loss that's regained only much later is a step in full" {
  // Coal in air dries, takes up oxygen, and then burns.
  expect losses([
    (0, 100),
    (50, 100),
    (100, 98),
    (150, 98),
    (250, 99),
    (500, 99),
    (600, 30),
    (1000, 30),
  ]) == [2, 68]
}

test "any jagged curve's steps are in order, apart, and within its total loss" (
  moves: List<(u8, u8)>,
  settings: Settings,
) {
  var corners: List<(Temperature, Mass)> = [(0, 255), (1, 255)]
  for (rise, mass) in moves {
    corners.push((corners[corners.size - 1].0 + Degrees(rise), Mass(mass)))
  }

  found = find(through(corners), settings)
  for index, step in found {
    expect step.onset < step.end and step.loss > 0
    expect found[..index].all(earlier => earlier.end <= step.onset)
  }

  expect found.sum(step => step.loss) <= 255 - corners[corners.size - 1].1
}

test "extreme curves and settings are measured without a panic" (
  measured: Curve,
  settings: Settings,
) {
  expect find(measured, settings).sum(step => step.loss) <= measured.total_loss()
}
