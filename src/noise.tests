import random
import ./curve { Mass, Temperature }
import ./sample_curves { evenly_spaced, through }

// Returns the jog size of readings that are a degree apart.
fn jog_size_of(masses: [Mass]) -> F64 { jog_size(evenly_spaced(masses, 1)) }

// Each mass is read three times, so each change is a sudden drop.
fn jog_size_of_drops(masses: [Mass]) -> F64 {
  jog_size_of(masses.flat_map(mass => [mass, mass, mass]))
}

test "random noise has jogs of about one and a half standard deviations" (seed: u64) {
  var rng = random.new(seed)
  masses = List.filled_by(2000, _ => 100 + Amount(0.001) * (rng.below(1001) - 500))

  // The standard deviation is 0.29% of the mass.
  expect 0.0035 < jog_size_of(masses.map(mass => Mass(mass))) < 0.0055
}

test "a coarse balance's jog size is one tick, even in another unit" {
  expect jog_size_of_drops([100, 99, 98, 97, 95, 94]) == 0.01
  expect (jog_size_of_drops([100, 98.987, 97.974, 96.96, 95.947]) - 0.01013).abs() < 1e-9
}

test "a few sudden drops aren't noise, unless they could be a balance's ticks" {
  expect jog_size_of_drops([100, 99, 98, 97]) == 0.0
  expect jog_size_of_drops([100, 98, 96, 94, 92, 87]) == 0.0
}

test "corners and a few bad readings aren't noise" {
  expect jog_size_of([100, 100, 100, 99, 98, 97, 97, 97, 96, 95, 94, 94, 94]) == 0.0
  expect jog_size_of([100, 100, 101, 100, 100, 99, 100, 100, 101, 100, 100]) == 0.0
}

test "uneven spacing isn't noise" {
  degrees = List.filled_by(200, at => 2 * at + at % 2)
  line = degrees.map(at => Point { temperature: Temperature(at), mass: Mass(500 - at) })
  expect jog_size(Curve(line)) == 0.0
}

test "a curve is clean only if it's dense enough to show its noise" {
  (readings, gap, expected) = each((40, 5, true), (39, 5, false), (100, 6, false))
  expect is_clean(evenly_spaced(List.filled(readings, Mass(100)), gap), 0.05) == expected
}

test "scatter sees a balance's rounding, and nothing in a straight line" {
  expect scatter(through([(0, 8), (1, 8), (2, 8), (3, 8), (4, 7), (5, 7), (6, 7), (7, 7)]))
    == 0.0625
  expect scatter(through([(0, 8), (1, 7), (2, 6), (3, 5)])) == 0.0
  expect scatter(through([(0, 8), (1, 7), (3, 5), (4, 4)])) == 0.0
}
