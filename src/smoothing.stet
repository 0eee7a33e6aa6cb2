// Smooths a curve onto an even grid of temperatures, so that what follows doesn't depend on how
// often or how evenly the instrument took its readings.
import ./curve { Curve, Point, Temperature }

// The grid splits the run's range into this many cells. Over 1,000 °C, each is half a degree wide.
pub const cell_count = 2000

pub type Cell = Int where 0 <= it < cell_count

// An average reaches its full radius this many radii from each end of the run. Fewer can split a
// sharp step there, and more leave more of the noise.
const taper_radii = 3

// Any wider, and the tapers from the two ends would meet.
const max_radius = cell_count / (2 * taper_radii)

// The width in °C of the range that each smoothed value is averaged over.
pub type Window = F64 where 0.0 <= it, "can't be negative"

// Returns the smoothed mass in each cell, as a fraction of the starting mass.
pub fn smooth(curve: Curve, window: Window) -> List<F64> {
  claim result.size == cell_count

  // Two passes, each half as wide as the window, give a triangle of weights. The slope of that is
  // far less noisy than a single moving average's.
  radius = (window / 4.0 / cell_width(curve)).round().to_int_clamped(0, max_radius)
  moving_average(moving_average(resample(curve), radius), radius)
}

pub fn cell_width(curve: Curve) -> F64 {
  F64(curve.last().temperature - curve.first().temperature) / F64(cell_count)
}

// Returns the temperature in the middle of a cell.
pub fn temperature_at(curve: Curve, cell: Cell) -> Temperature {
  low = curve.first().temperature
  low + ((curve.last().temperature - low) * (2 * cell + 1)).div(2 * cell_count, :down)
}

// Joins the points with straight lines, and returns the average height of that over each cell.
// Mass that's lost while the temperature is held becomes a sudden drop.
fn resample(curve: Curve) -> List<F64> {
  var levels = List.filled(cell_count, 0.0)
  for index in 1..curve.points.size {
    (start, start_level) = place_on_grid(curve, curve.points[index - 1])
    (end, end_level) = place_on_grid(curve, curve.points[index])
    if start == end { continue }

    slope = (end_level - start_level) / (end - start)
    first_cell = start.floor().to_int() else panic("a point is on the grid")
    end_cell = end.ceil().to_int() else panic("a point is on the grid")
    for cell in first_cell..end_cell {
      left = max(start, F64(cell))
      right = min(end, F64(cell + 1))
      levels[cell] += (right - left) * (start_level + slope * ((left + right) / 2.0 - start))
    }
  }

  levels
}

// Returns the point's position, from 0 to `cell_count`, and its fraction of the starting mass.
fn place_on_grid(curve: Curve, point: Point) -> (F64, F64) {
  first = curve.first()
  along =
    F64(point.temperature - first.temperature) / F64(curve.last().temperature - first.temperature)
  (along * F64(cell_count), F64(point.mass) / F64(first.mass))
}

// The window narrows near each end so that it stays centered. A lopsided one would bend a straight
// line there, which would look like a change in the rate of loss.
fn moving_average(levels: [F64], radius: Size) -> List<F64> {
  var sums: List<F64> = [0.0]
  for index, level in levels { sums.push(sums[index] + level) }

  List.filled_by(levels.size, index => {
    reach = tapered_radius(radius, min(index, levels.size - 1 - index))
    whole = reach.floor().to_int() else panic("it's no more than the radius")
    var sum = sums[index + whole + 1] - sums[index - whole]

    // The next cell on each side counts in part.
    part = reach - F64(whole)
    if part > 0.0 {
      sum += part * (levels[index - whole - 1] + levels[index + whole + 1])
    }

    sum / (2.0 * reach + 1.0)
  })
}

// Returns how far an average reaches, `to_end` cells from the nearer end. It narrows gradually and
// with no corner, since a sudden change shows as a jump in the rate of loss, which can split a step
// in two or make a false one.
fn tapered_radius(radius: Size, to_end: Size) -> F64 {
  taper = taper_radii * radius
  if to_end >= taper { return F64(radius) }
  F64(radius) * (1.0 - (F64(taper - to_end) / F64(taper)).powi(2))
}
