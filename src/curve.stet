// A TGA curve: the mass that remains of a sample, as its temperature rises.

// Temperatures and masses are exact, so that the rules about them can be proved. Their upper limits
// are far beyond any instrument's, and only keep the arithmetic within 64 bits.
pub type Degrees = Decimal(9)
pub type Temperature = Degrees where -273.15 <= it <= 1_000_000

// This is in whatever unit the run uses. A balance that drifts can read a little below zero.
pub type Amount = Decimal(9)
pub type Mass = Amount where -1_000_000_000 <= it <= 1_000_000_000

pub data Point { temperature: Temperature, mass: Mass }

// A reading is only judged against a neighbor that's this close.
const max_neighbor_degrees = 10

pub fn Point.is_close_to(self, other: Point) -> Bool {
  (@temperature - other.temperature).abs() <= max_neighbor_degrees
}

// Returns how far the mass is from the straight line through two points, or from their average if
// they're at one temperature.
pub fn Point.distance_from_line(self, from: Point, to: Point) -> F64 {
  span = to.temperature - from.temperature
  along = if span == 0 { 0.5 } else { F64(@temperature - from.temperature) / F64(span) }
  (F64(@mass - from.mass) - along * F64(to.mass - from.mass)).abs()
}

// Why some points aren't a curve. `cools` has the index of a point that's colder than the last.
pub type Fault = cools(Size) | never_heats | no_starting_mass

pub type Curve { pub readonly points: List<Point> }
  claim never_cools(@points)
  claim heats(@points)
  claim @points[0].mass > 0

pub spec fn never_cools(points: [Point]) -> Bool {
  every i in 1..points.size { points[i - 1].temperature <= points[i].temperature }
}

pub spec fn heats(points: [Point]) -> Bool {
  points.size >= 2 and points[0].temperature < points[points.size - 1].temperature
}

pub spec fn first_cools_at(points: [Point], index: Int) -> Bool {
  1 <= index < points.size
    and points[index].temperature < points[index - 1].temperature
    and never_cools(points[..index])
}

pub fn Curve.new(points: [Point]) -> Curve {
  claim if not never_cools(points) { fails Fault.cools(index) and first_cools_at(points, index) }

  // Good points are never rejected, and none is dropped or changed.
  claim succeeds == (never_cools(points) and heats(points) and points[0].mass > 0)
  claim if succeeds { result.points == points }

  check_heating(points)
  if points[0].mass <= 0 { fail Fault.no_starting_mass }
  Curve { points }
}

// Fails unless the temperature never falls, and ends above where it began.
pub fn check_heating(points: [Point]) {
  for index in 1..points.size {
    if points[index].temperature < points[index - 1].temperature { fail Fault.cools(index) }
  }

  if points.size < 2 or points[0].temperature >= points[points.size - 1].temperature {
    fail Fault.never_heats
  }
}

pub fn Curve.first(self) -> Point { @points[0] }

pub fn Curve.last(self) -> Point { @points[@points.size - 1] }

// A curve that ends heavier than it began has lost nothing.
pub fn Curve.total_loss(self) -> Amount {
  claim result == max(@points[0].mass - @points[@points.size - 1].mass, 0)

  max(@first().mass - @last().mass, 0)
}

// Returns the largest rise in mass from one reading to any later one, or 0 if it never rises.
pub fn Curve.largest_gain(self) -> Amount {
  claim every j in 0..@points.size {
    every i in 0..=j { @points[j].mass - @points[i].mass <= result }
  }

  claim any j in 0..@points.size {
    any i in 0..=j { @points[j].mass - @points[i].mass == result }
  }

  var lightest = @first().mass, largest = Amount(0)
  for at, point in @points {
    invariant every i in 0..at { lightest <= @points[i].mass }
    invariant any i in 0..max(at, 1) { lightest == @points[i].mass }

    lightest = min(lightest, point.mass)
    largest = max(largest, point.mass - lightest)
  }

  largest
}

// Leaves out the readings whose indexes are bad, but never the first or the last.
pub fn Curve.without(self, is_bad: fn(Size) -> Bool) -> Curve {
  claim result.first() == @first() and result.last() == @last()

  var kept = List<Point>()
  for at, point in @points {
    invariant if at > 0 {
      kept.size > 0
        and kept[0] == @points[0]
        and kept[kept.size - 1].temperature <= @points[at - 1].temperature
    }

    if at == 0 or at == @points.size - 1 or not is_bad(at) { kept.push(point) }
  }

  Curve { points: kept }
}
