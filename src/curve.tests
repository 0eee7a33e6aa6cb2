import ./sample_curves { readings_at }

fn from_mass_to(first: Mass, last: Mass) -> Curve {
  Curve([Point { temperature: 20, mass: first }, Point { temperature: 30, mass: last }])
}

test "a curve that cools is rejected at its first fault" {
  expect Curve(readings_at([20, 19])) fails :cools(1)
  expect Curve(readings_at([20, 30, 30, 29, 40, 10])) fails :cools(3)
  expect Curve(readings_at([20, 30, 29.999999999])) fails :cools(2)
}

test "a curve may hold its temperature for a while" {
  expect Curve(readings_at([20, 20, 30, 30])).points.size == 4
}

test "a curve has to heat up" {
  expect Curve(readings_at([])) fails :never_heats
  expect Curve(readings_at([20])) fails :never_heats
  expect Curve(readings_at([20, 20, 20])) fails :never_heats
}

test "a curve has to start with some mass" {
  expect from_mass_to(each(0, -1), 5) fails :no_starting_mass
}

test "the total loss is the first mass less the last, and never negative" {
  expect from_mass_to(10, 7.5).total_loss() == 2.5
  expect from_mass_to(10, -0.1).total_loss() == 10.1
  expect from_mass_to(10, 12).total_loss() == 0
}

test "the largest gain is from any reading to any later one" (measured: Curve) {
  masses = measured.points.map(point => point.mass)
  var largest = Amount(0)
  for at, later in masses {
    for earlier in masses[..at] { largest = max(largest, later - earlier) }
  }

  expect measured.largest_gain() == largest
}
