// Passes over blips, which are single readings that are off a plateau by too little to be spikes.
// The fall back from one would be a peak in the rate of loss, and that peak would take in the real
// loss on the plateau around it.
import ./curve { Curve, Degrees, Point }
import ./noise

// A blip is off by at least this share of the starting mass, and by this many times the noise.
const min_share = 0.003
const min_times_noise = 3.5

// A plateau has the same slope whether it's measured over the first of these °C or the others.
const reaches: List<Degrees> = [10, 20, 40]

pub fn pass_over(curve: Curve) -> Curve {
  // The starting mass and the total loss stay as they were read.
  claim result.first() == curve.first() and result.last() == curve.last()
  claim result.total_loss() == curve.total_loss()

  start = F64(curve.first().mass)
  offsets = List.filled_by(curve.points.size, at => offset(curve.points, at))
  if offsets.all(off => off < min_share * start) { return curve }

  by_chance = min_times_noise * noise.jog_size(curve) * start
  curve.without(at => {
    offsets[at] >= max(min_share * start, by_chance)
      and is_on_plateau(curve.points, at, offsets[at], by_chance)
  })
}

// Returns how far a reading's mass is from the line between its neighbors, or 0 if it doesn't have
// two that are close enough to judge it by.
fn offset(points: [Point], at: Size) -> F64 {
  if at == 0 or at == points.size - 1 { return 0.0 }

  (before, point, after) = (points[at - 1], points[at], points[at + 1])
  if not (point.is_close_to(before) and point.is_close_to(after)) { return 0.0 }
  point.distance_from_line(before, after)
}

// Whether the curve runs straight past a reading that's `off` from its line. It doesn't at a
// step's corner, or where the reading is only off because its neighbor is a blip.
fn is_on_plateau(points: [Point], at: Size, off: F64, by_chance: F64) -> Bool {
  slack = off / 2.0 + by_chance
  sides = [side_of(points, at, -1), side_of(points, at, 1)].filter_map(side => side)

  // No real loss puts a reading above both its neighbors or below both, so one side is enough.
  (before, mass, after) = (points[at - 1].mass, points[at].mass, points[at + 1].mass)
  if F64(max(mass - max(before, after), min(before, after) - mass)) > by_chance {
    return sides.any(side => side.misses[0] <= slack)
  }

  // On a steep plateau the mass needn't rise, but nor does it between two steps that are close.
  sides.all(side => side.misses[0] <= slack)
    and sides.any(side => side.is_long and side.misses.all(miss => miss <= slack))
}

// The curve on one side of a reading. Carried on past it in a straight line, that misses the next
// reading by `misses`, which has an amount for each reach. It's long if the run has room for all.
data Side { misses: List<F64>, is_long: Bool }

// `outward` is -1 for the cooler side, and 1 for the hotter. Returns none if the run ends too soon
// to have a slope there.
fn side_of(points: [Point], at: Size, outward: Int) -> Side? {
  (near, across) = (points[at + outward], points[at - outward])
  end = if outward < 0 { points[0] } else { points[points.size - 1] }
  room = (end.temperature - near.temperature).abs()
  if room == 0 { return none }

  misses = reaches.map(reach => {
    far = if room < reach {
      end
    } else if outward < 0 {
      points[points.partition_point(point => point.temperature <= near.temperature - reach) - 1]
    } else {
      points[points.partition_point(point => point.temperature < near.temperature + reach)]
    }

    across.distance_from_line(near, far)
  })

  Side { misses, is_long: reaches.all(reach => reach <= room) }
}
