// A TGA curve: the mass that remains of a sample, as its temperature rises.

// Temperatures and masses are exact, so that the rules about them can be proved. Their upper limits
// are far beyond any instrument's, and only keep the arithmetic within 64 bits.
pub type Degrees = Decimal(9)
pub type Temperature = Degrees where -273.15 <= it <= 1_000_000

// This is in whatever unit the run uses. A balance that drifts can read a little below zero.
pub type Amount = Decimal(9)
pub type Mass = Amount where -1_000_000_000 <= it <= 1_000_000_000

pub data Point { temperature: Temperature, mass: Mass }

// Why some points aren't a curve. `cools` has the index of a point that's colder than the last.
pub type Fault = cools(Size) | never_heats | no_starting_mass

pub type Curve { pub readonly points: List<Point> }
  claim never_cools(@points)
  claim heats(@points)
  claim @points[0].mass > 0

spec fn never_cools(points: [Point]) -> Bool {
  every i in 1..points.size { points[i - 1].temperature <= points[i].temperature }
}

spec fn heats(points: [Point]) -> Bool {
  points.size >= 2 and points[0].temperature < points[points.size - 1].temperature
}

spec fn first_cools_at(points: [Point], index: Int) -> Bool {
  1 <= index < points.size
    and points[index].temperature < points[index - 1].temperature
    and never_cools(points[..index])
}

pub fn Curve.new(points: [Point]) -> Curve {
  // Points that ever cool are rejected for that, with the index of the first fault.
  claim if not never_cools(points) { fails Fault.cools(index) and first_cools_at(points, index) }

  // Good points are never rejected, and none of them is dropped or changed.
  claim succeeds == (never_cools(points) and heats(points) and points[0].mass > 0)
  claim if succeeds { result.points == points }

  for index in 1..points.size {
    if points[index].temperature < points[index - 1].temperature { fail Fault.cools(index) }
  }

  if points.size < 2 or points[0].temperature >= points[points.size - 1].temperature {
    fail Fault.never_heats
  }

  if points[0].mass <= 0 { fail Fault.no_starting_mass }
  Curve { points }
}

pub fn Curve.first(self) -> Point { @points[0] }

pub fn Curve.last(self) -> Point { @points[@points.size - 1] }

// A curve that ends heavier than it began has lost nothing.
pub fn Curve.total_loss(self) -> Amount {
  claim result == max(@points[0].mass - @points[@points.size - 1].mass, 0)

  max(@first().mass - @last().mass, 0)
}
