// A step ends at its own plateaus, so it takes in its tails, and not the drift beyond them.
import ./curve { Amount, Curve, Degrees, Mass, Point, Temperature }
import ./experiments { Experiment, Reaction, Shape, expect_found, oxalate }
import ./sample_curves { point_at, through }
import ./steps { Settings, find, losses, usual }

// Plateaus that slope.

test "a char's slow loss isn't put into the step before it" {
  char = through([(25, 10), (300, 10), (320, 4), (900, 3)])
  [step] = find(char, Settings { ..usual, window: each(0.0, 10.0) }) else panic("one step")
  expect 5.95 <= step.loss <= 6.1 and (step.end - 320).abs() < 0.5 and char.total_loss() == 7
}

test "a slow loss between two steps is in neither" {
  found = losses([(25, 100), (300, 100), (320, 60), (400, 59), (420, 30), (900, 30)])
  expect found.map(loss => F64(loss).round()) == [40.0, 29.0]
}

// With these seeds, the noise makes the drift look slower than it is.
test "a plateau's drift isn't counted in the step beside it" {
  seed = each(u64(7245125265302227829), 17179869184005)
  expect_found(Experiment { reactions: oxalate, drift: 2.0, noise: 0.05, seed }, 3.0, 0.75)
}

// This is in µg per °C, in a run of 100 mg.
type Slope = Int where 0 <= it <= 30
type Onset = Int where 300 <= it <= 800
type Width = Int where 5 <= it <= 60
type Loss = Int where 20 <= it <= 60

test "a step ends at its own plateaus, however each of them slopes" (
  slopes: (Slope, Slope),
  onset: Onset,
  width: Width,
  loss: Loss,
) {
  end = onset + width
  above = 100 - Amount(0.001) * slopes.0 * (onset - 100)
  last = above - Amount(loss) - Amount(0.001) * slopes.1 * (1000 - end)
  sloping = through([
    (0, 100),
    (100, 100),
    (Temperature(onset), above),
    (Temperature(end), above - Amount(loss)),
    (1000, last),
  ])
  [step] = find(sloping, Settings { ..usual, window: 0.0 }) else panic("one step")

  // Up to 0.25 mg on each side is within the noise allowance, and takes under 0.8 °C to lose.
  expect -0.01 < step.loss - Amount(loss) < 0.5
  expect (step.onset - Degrees(onset)).abs() < 0.8 and (step.end - Degrees(end)).abs() < 0.8
}

// Tails, which stay in the step.

// Whether a step of 40 mg over `width` °C takes in a loss that follows it at `share` of its rate.
// That lasts for `length` °C, and the run then stays flat for `flat` °C.
fn is_tail(width: Int, share: Amount, length: Int, flat: Int) -> Bool {
  last = 60 - (share * 40 * length).div(width, :down)
  corners: List<(Temperature, Mass)> = [
    (0, 100),
    (100, 100),
    (Temperature(100 + width), 60),
    (Temperature(100 + width + length), last),
    (Temperature(100 + width + length + flat), last),
  ]

  // A window would widen the step by a few degrees, and so give it a little of any slope.
  [step] = find(through(corners), Settings { ..usual, window: 0.0 }) else panic("one step")
  expect (step.loss - 40).abs() < 0.1 or (step.loss - (100 - last)).abs() < 0.1
  step.loss > 40.5
}

// These are the limits that README.md gives.
test is_tail {
  40, 0.18, 200, 0    => false
  40, 0.22, 200, 0    => true
  20, 0.02, 70, 0     => false
  20, 0.02, 50, 0     => true
  20, 0.02, 190, 300  => false
  20, 0.02, 150, 300  => true
  200, 0.05, 220, 0   => false
  200, 0.05, 180, 0   => true
  200, 0.05, 620, 200 => false
  200, 0.05, 500, 200 => true
}

test "a slow loss that fades is a tail only if it halves within a span" {
  (halving, is_kept) = each((50.0, true), (80.0, false))
  fading = Curve(List.filled_by(1001, degrees => {
    past = max(F64(degrees) - 320.0, 0.0)
    mass = 100.0
      - 3.0 * (F64(degrees) - 300.0).clamp(0.0, 20.0)
      - 10.0 * (1.0 - F64(0.5).pow(past / halving))
    point_at(F64(degrees), mass)
  }))

  [step] = find(fading, usual) else panic("one step")
  expect if is_kept { step.loss > 69 } else { step.loss < 61.5 }
}

// Returns the onset and end of a curve's one step, and the percentage that it loses.
fn only_step(curve: Curve) -> (F64, F64, F64) {
  [step] = find(curve, usual) else panic("one step")
  (F64(step.onset), F64(step.end), 100.0 * F64(step.loss) / F64(curve.first().mass))
}

fn expect_close(found: (F64, F64, F64), expected: (F64, F64, F64)) {
  expect (found.0 - expected.0).abs() <= 0.5 and (found.1 - expected.1).abs() <= 0.5
  expect (found.2 - expected.2).abs() <= 0.1
}

// Labs compare new runs with their old results, which the numbers in these two tests are.
test "a smooth step between flat plateaus keeps its tails, however broad it is" {
  (shape, scale, expected) = each(
    (Shape.symmetric, 2.0, (495.0, 505.0, 29.97)),
    (:symmetric, 20.0, (459.9, 540.1, 29.96)),
    (:symmetric, 40.0, (420.0, 580.0, 29.96)),
    (:symmetric, 70.0, (360.6, 639.5, 29.88)),
    (:lopsided, 2.0, (495.0, 503.2, 29.98)),
    (:lopsided, 20.0, (465.5, 520.1, 29.97)),
    (:lopsided, 40.0, (431.2, 540.1, 29.97)),
    (:lopsided, 70.0, (379.9, 570.0, 29.97)),
  )
  reaction = Reaction { peak: 500.0, scale, loss: 30.0, shape }
  expect_close(only_step(Experiment { reactions: [reaction] }.curve()), expected)
}

test "a step of straight lines between flat plateaus keeps its tails too" {
  expect_close(only_step(through([(0, 10), (50, 10), (950, 4), (1000, 4)])), (50.0, 950.0, 60.0))

  short_tail = through([(25, 10), (300, 10), (320, 5), (400, 4), (900, 4)])
  expect_close(only_step(short_tail), (300.0, 324.0, 59.99))

  long_tails = through([(25, 10), (100, 10), (300, 9.5), (500, 5), (700, 4.5), (760, 4.5)])
  expect_close(only_step(long_tails), (277.8, 522.2, 54.99))
}

// Buoyancy and other gains, which are quieter than any plateau.

// Returns the curve with `gain` mg more, which it puts on over the first `span` °C.
fn lifted(curve: Curve, gain: F64, span: F64) -> Curve {
  Curve(curve.points.map(point => {
    lift = gain * min(F64(point.temperature - curve.first().temperature) / span, 1.0)
    Point {
      ..point,
      mass: point.mass + (Amount.from_float(lift, :half_even) else panic("it's small")),
    }
  }))
}

test "buoyancy at the start of a run doesn't put its drift into a step" {
  reaction = Reaction { peak: 500.0, scale: 15.0, loss: 3.0 }
  plain = Experiment { reactions: [reaction], drift: 2.0 }.curve()
  [step] = find(lifted(plain, 0.2, 20.0), usual) else panic("one step")

  // The step has the drift of its own 250 °C or so, and not that of the whole run.
  expect 3 < step.loss < 3.5 and (step.onset - 470).abs() < 4
}

test "the drift that follows buoyancy and a flat stretch isn't put into a step" {
  drifting = through([(25, 10), (75, 10.02), (150, 10.02), (420, 9.96), (460, 9.65), (900, 9.55)])
  [step] = find(drifting, Settings { ..usual, window: each(0.0, 10.0) }) else panic("one step")
  expect 0.3 <= step.loss <= 0.35 and (step.onset - 420).abs() <= 3
}

test "gradual buoyancy doesn't put a run's drift into a step" {
  reaction = Reaction { peak: 500.0, scale: 15.0, loss: 3.0 }
  gradual = Experiment { reactions: [reaction], drift: 2.0, buoyancy: 0.4, settling: 100.0 }
  [step] = find(gradual.curve(), usual) else panic("one step")
  expect 3 < step.loss < 3.5 and (step.onset - 470).abs() < 3
}

test "a steady loss after a late gain isn't taken for the drift of the whole run" {
  expect losses([(0, 100), (50, 100), (100, 98), (200, 98), (300, 101), (1000, 30)]) == [2]
}

// Each of these gains lifts the run above its start, in spite of the drift. Each is gone again
// before the step, whose loss could otherwise be more than the total.
type GainMicrograms = Int where 150 <= it <= 600
type GainSpan = Int where 1 <= it <= 50
type StepScale = Int where 2 <= it <= 15

test "a gain at the start of a drifting run doesn't change its step" (
  gain: GainMicrograms,
  span: GainSpan,
  scale: StepScale,
  shape: Shape,
) {
  reaction = Reaction { peak: 500.0, scale: F64(scale), loss: 3.0, shape }
  plain = Experiment { reactions: [reaction], drift: 2.0 }.curve()
  [expected] = find(plain, usual) else panic("one step")
  [step] = find(lifted(plain, F64(gain) / 1000.0, F64(span)), usual) else panic("one step")
  expect (step.loss - expected.loss).abs() < 0.05
  expect (step.onset - expected.onset).abs() < 0.5 and (step.end - expected.end).abs() < 0.5
}

type Settling = Int where 1 <= it <= 300

test "buoyancy doesn't put a run's drift into its step, however gradual it is" (
  gain: GainMicrograms,
  settling: Settling,
  scale: StepScale,
  shape: Shape,
) {
  reaction = Reaction { peak: 500.0, scale: F64(scale), loss: 3.0, shape }
  plain = Experiment { reactions: [reaction], drift: 2.0 }
  gradual = Experiment { ..plain, buoyancy: F64(gain) / 1000.0, settling: F64(settling) }
  [step] = find(gradual.curve(), usual) else panic("one step")
  expect 2.95 < step.loss < 3.5 and (F64(step.onset) - reaction.onset_and_end().0).abs() < 3.0
}
