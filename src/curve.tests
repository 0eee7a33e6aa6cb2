fn at(temperatures: [Temperature]) -> List<Point> {
  temperatures.map(temperature => Point { temperature, mass: 10 })
}

fn from_mass_to(first: Mass, last: Mass) -> Curve {
  Curve([Point { temperature: 20, mass: first }, Point { temperature: 30, mass: last }])
}

test "a curve that cools is rejected at its first fault" {
  expect Curve(at([20, 19])) fails :cools(1)
  expect Curve(at([20, 30, 30, 29, 40, 10])) fails :cools(3)
  expect Curve(at([20, 30, 29.999999999])) fails :cools(2)
}

test "a curve may hold its temperature for a while" {
  expect Curve(at([20, 20, 30, 30])).points.size == 4
}

test "a curve has to heat up" {
  expect Curve(at([])) fails :never_heats
  expect Curve(at([20])) fails :never_heats
  expect Curve(at([20, 20, 20])) fails :never_heats
}

test "a curve has to start with some mass" {
  expect from_mass_to(each(0, -1), 5) fails :no_starting_mass
}

test "a range keeps the last reading at its start, all those at its end, and none beyond them" {
  points = at([19.999999999, 20, 20, 25, 30, 30, 30.000000001])
  expect Curve(points, Range { from: 20, to: 30 }).points == at([20, 25, 30, 30])
  expect Curve(at([-273.15, 0, 1_000_000])).points.size == 3
}

test "a hold at absolute zero counts whole, unless the range is told to start there" {
  points = at([-273.15, -273.15, 0])
  expect Curve(points).points == points
  expect Curve(points, Range { from: -273.15 }).points == points[1..]
}

test "a range needs two different temperatures, of a run that heats" {
  range = Range { from: 20, to: 30 }
  expect Curve(at([10, 40]), range) fails :too_few_in_range
  expect Curve(at([10, 20, 40]), range) fails :too_few_in_range
  expect Curve(at([10, 25, 25, 40]), range) fails :too_few_in_range
  expect Curve(at([10, 10]), range) fails :never_heats
}

test "the total loss is the first mass less the last, and never negative" {
  expect from_mass_to(10, 7.5).total_loss() == 2.5
  expect from_mass_to(10, -0.1).total_loss() == 10.1
  expect from_mass_to(10, 12).total_loss() == 0
}

test "the largest gain is from any reading to any later one" (measured: Curve) {
  masses = measured.points.map(point => point.mass)
  var largest = Amount(0)
  for at, later in masses {
    for earlier in masses[..at] { largest = max(largest, later - earlier) }
  }

  expect measured.largest_gain() == largest
}
