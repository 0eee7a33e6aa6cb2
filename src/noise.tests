import random
import ./curve { Mass, Temperature }
import ./sample_curves { evenly_spaced }

// Returns the noise of readings that are a degree apart.
fn level_of(masses: [Mass]) -> F64 { level(evenly_spaced(masses, 1)) }

// Each mass is read three times, so each change is a sudden drop.
fn level_of_drops(masses: [Mass]) -> F64 { level_of(masses.flat_map(mass => [mass, mass, mass])) }

test "random noise has a level of about one and a half standard deviations" (seed: u64) {
  var rng = random.new(seed)
  masses = List.filled_by(2000, _ => 100 + Amount(0.001) * (rng.below(1001) - 500))

  // The standard deviation is 0.29% of the mass.
  expect 0.0035 < level_of(masses.map(mass => Mass(mass))) < 0.0055
}

test "a coarse balance's level is one tick, even in another unit" {
  expect level_of_drops([100, 99, 98, 97, 95, 94]) == 0.01
  expect (level_of_drops([100, 98.987, 97.974, 96.96, 95.947]) - 0.01013).abs() < 1e-9
}

test "a few sudden drops aren't noise, unless they could be a balance's ticks" {
  expect level_of_drops([100, 99, 98, 97]) == 0.0
  expect level_of_drops([100, 98, 96, 94, 92, 87]) == 0.0
}

test "corners and a few bad readings aren't noise" {
  expect level_of([100, 100, 100, 99, 98, 97, 97, 97, 96, 95, 94, 94, 94]) == 0.0
  expect level_of([100, 100, 101, 100, 100, 99, 100, 100, 101, 100, 100]) == 0.0
}

test "uneven spacing isn't noise" {
  degrees = List.filled_by(200, at => 2 * at + at % 2)
  line = degrees.map(at => Point { temperature: Temperature(at), mass: Mass(500 - at) })
  expect level(Curve(line)) == 0.0
}

test "a curve is clean only if it's dense enough to show its noise" {
  (readings, gap, expected) = each((40, 5, true), (39, 5, false), (100, 6, false))
  expect is_clean(evenly_spaced(List.filled(readings, Mass(100)), gap), 0.05) == expected
}
