// Leaves out spikes, which are single readings that are far heavier than both their neighbors, or
// far lighter.
import ./curve { Curve, Mass, Point }

// A reading may differ from a close neighbor by this share of the starting mass.
const max_jump_percent = 2

// This takes a Curve and not just points, so a spike's temperature has already been checked. Each
// reading is judged by its neighbors in the whole curve, even those that are spikes themselves.
pub fn leave_out(curve: Curve) -> Curve {
  claim result.points == range_list(0, curve.points.size)
    .filter(at => not is_spike(curve, at))
    .map(at => curve.points[at])

  // The starting mass and the total loss stay as they were read.
  claim result.first() == curve.first() and result.last() == curve.last()
  claim result.total_loss() == curve.total_loss()

  // However suddenly a sample loses mass, no reading is left out unless the mass also rises.
  claim if never_gains(curve.points) { result.points == curve.points }

  curve.without(at => is_spike(curve, at))
}

spec fn never_gains(points: [Point]) -> Bool {
  every i in 1..points.size { points[i].mass <= points[i - 1].mass }
}

fn is_spike(curve: Curve, at: Size) -> Bool {
  if at == 0 or at >= curve.points.size - 1 { return false }

  (reading, start) = (curve.points[at], curve.first().mass)
  neighbors = [curve.points[at - 1], curve.points[at + 1]]
  is_too_heavy(reading, neighbors, start) or is_too_light(reading, neighbors, start)
}

// Whether a reading is far heavier than each of these neighbors, and close beside them.
pub fn is_too_heavy(reading: Point, neighbors: [Point], starting_mass: Mass) -> Bool {
  not neighbors.is_empty()
    and neighbors.all(neighbor => jumps_above(reading, neighbor, starting_mass))
}

// Whether a reading is far lighter than each of these neighbors, and close beside them.
pub fn is_too_light(reading: Point, neighbors: [Point], starting_mass: Mass) -> Bool {
  not neighbors.is_empty()
    and neighbors.all(neighbor => jumps_above(neighbor, reading, starting_mass))
}

fn jumps_above(high: Point, low: Point, starting_mass: Mass) -> Bool {
  claim result
    == ((high.temperature - low.temperature).abs() <= 10
      and (high.mass.units - low.mass.units) * 50 > starting_mass.units)

  high.is_close_to(low)
    and i128((high.mass - low.mass).units) * 100 > i128(starting_mass.units) * max_jump_percent
}
