// Mass that comes straight back was never lost. These tests leave no spikes out, so their faults
// reach the search, as one does that's neither a spike nor a blip.
import ./curve { Mass, Temperature }
import ./experiments { Experiment, Reaction, oxalate }
import ./sample_curves { through, with_reading }
import ./steps { Settings, find, losses, usual }

test "a dip is a step only if it outlasts the window plus 20 °C" {
  (window, back_at, count) = each((10.0, Temperature(215), 1), (10.0, 240, 2), (80.0, 240, 1))
  dip = through([
    (0, 100),
    (200, 100),
    (201, 80),
    (back_at, 80),
    (back_at + 1, 100),
    (600, 100),
    (700, 60),
    (1000, 60),
  ])
  found = find(dip, Settings { ..usual, window })
  expect found.size == count and (found.sum(step => step.loss) - 40).abs() < 0.01
}

test "a loss that's regained only much later is a step in full" {
  // Coal in air dries, takes up oxygen, and then burns.
  expect losses([
    (0, 100),
    (50, 100),
    (100, 98),
    (150, 98),
    (250, 99),
    (500, 99),
    (600, 30),
    (1000, 30),
  ]) == [2, 68]
}

test "a reading that drops out to zero isn't a step, and doesn't hide the real ones" {
  // This is at 343 °C, between the first step and the second.
  dropped_out = with_reading(Experiment { reactions: oxalate, readings: 200 }.curve(), 65, 0)
  expect find(dropped_out, usual).map(step => F64(step.loss).round()) == [12.0, 19.0, 30.0]
}

// Whether a reading here is smoothed together with some of the reaction's loss.
fn Reaction.is_near(self, temperature: F64) -> Bool {
  (temperature - @peak).abs() < 7.0 * @scale + 20.0
}

type Readings = Int where 100 <= it <= 2000

test "one bad reading makes no step on a plateau, and leaves the other reactions' steps" (
  readings: Readings,
  place: u16,
  mass: u8,
) {
  // It isn't the first or the last, since those define the total loss.
  index = 1 + Int(place) % (readings - 2)
  clean = Experiment { reactions: oxalate, readings }.curve()
  bad_at = F64(clean.points[index].temperature)
  found = find(with_reading(clean, index, Mass(mass)), usual)

  expect found.all(step => oxalate.any(reaction => reaction.is_near(F64(step.onset))))
  for order, expected in find(clean, usual) {
    reaction = oxalate[order]
    if reaction.is_near(bad_at) { continue }

    [step] = found.filter(step => reaction.is_near(F64(step.onset))) else panic("one step")

    // What fits in the noise allowance, at most 0.25 mg each way, can pass for a part of the step.
    // So can the 0.05 mg in its tails. The slowest of the steps loses that much in under 2 °C.
    expect (step.loss - expected.loss).abs() < 0.55 and (step.onset - expected.onset).abs() < 2
  }
}
