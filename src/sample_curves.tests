// Curves for other tests to measure.
import ./curve { Amount, Curve, Degrees, Mass, Point, Temperature }

pub fn through(corners: [(Temperature, Mass)]) -> Curve {
  Curve(corners.map(((temperature, mass)) => Point { temperature, mass }))
}

// Returns a curve that starts at 0 °C, and has a reading every `gap` °C.
pub fn evenly_spaced(masses: [Mass], gap: Int) -> Curve {
  through(List.filled_by(masses.size, at => (Temperature(gap * at), masses[at])))
}

// Returns readings of 10 mg at these temperatures, which needn't make a curve.
pub fn readings_at(temperatures: [Temperature]) -> List<Point> {
  temperatures.map(temperature => Point { temperature, mass: 10 })
}

pub fn point_at(temperature: F64, mass: F64) -> Point {
  Point {
    temperature: Degrees.from_float(temperature, :half_even) else panic("it's in range"),
    mass: Amount.from_float(mass, :half_even) else panic("it's in range"),
  }
}

pub fn with_reading(curve: Curve, index: Size, mass: Mass) -> Curve {
  var points = curve.points
  points[index].mass = mass
  Curve(points)
}
