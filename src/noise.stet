// Tells how noisy a curve's readings are. There are two measures, both fractions of the starting
// mass, and neither can do the other's job:
//
// - The *scatter* is the typical bend at a reading. It sees noise in even a few readings, so it
//   says how large a wiggle the search for steps should ignore. But where there's no noise, the
//   only bends are a step's corners or a bad reading, and it takes those for noise.
// - The *jog size* is the typical jog. That's a change in mass, from one reading to the next,
//   that's larger than the changes on both sides of it, or smaller than both. A corner makes none,
//   and a sudden drop just one, so it tells whether there's any noise at all: whether a curve is
//   clean, and whether a blip stands out. But it's 0 until there are enough jogs to be sure of.
import ./curve { Amount, Curve, Point }

// The largest wiggle that's ignored in a curve with no scatter, as a fraction of the starting mass.
const max_wobble = 0.0005

// This many jogs are noise. So are a few, if they're a coarse balance's ticks.
const many_jogs = 20
const few_ticks = 4

// A tick may be off by this share, since masses can be converted to another unit and rounded.
const tick_error = 0.02

// A dense curve has this many readings or more, at most this many °C apart on average. With fewer,
// a coarse balance or a noisy one can make too few jogs to tell.
const min_dense_readings = 40
const max_dense_degrees = 5

// Jogs up to this size are within what's allowed for by default.
const max_clean_jog = 0.001

// Drops up to this size are ticks, if there are enough of them, even where they could be steps.
const max_usual_tick = 0.025

// Returns how large a wiggle the search for steps should ignore. Spikes and blips are gone by then,
// so this is for the noise that's all along a curve, and a coarse balance's rounding. Too much
// would hide a small step beside a large one, so it follows the curve's own scatter, between two
// limits.
//
// `min_fraction` is the smallest loss that's searched for. On a clean, dense curve that's never
// above the default, so the limits only rise with `--min-loss` on a noisy, coarse or sparse one.
pub fn allowance(curve: Curve, min_fraction: F64) -> F64 {
  // This is for noise that scatter misses, such as a slow wobble. It stops rising at `max_wobble`,
  // or a high minimum would blur a curve that has little scatter, but isn't judged clean and dense.
  least = min(min_fraction / 20.0, max_wobble)

  // This is for sparse curves and sharp corners, whose real bends look like scatter.
  most = min_fraction / 4.0

  (5.0 * scatter(curve)).clamp(least, most)
}

// Returns how far a typical reading is from the average of its neighbors, as a fraction of the
// starting mass. For random noise, that's close to its standard deviation.
fn scatter(curve: Curve) -> F64 {
  points = curve.points
  var gaps = List<F64>()
  for at in 1..points.size - 1 {
    bend = (points[at + 1].mass - points[at].mass) - (points[at].mass - points[at - 1].mass)

    // A coarse balance repeats most of its readings, and its rounding only shows in the others.
    if bend == 0 or is_straight(points[at - 1], points[at], points[at + 1]) { continue }
    gaps.push(F64(bend.abs()) / 2.0 / F64(curve.first().mass))
  }

  if gaps.is_empty() { 0.0 } else { gaps.sorted_by(gap => gap)[gaps.size / 2] }
}

// Whether three readings are on one sloping line. The gap that a bad reading leaves in such a line
// mustn't change the scatter.
fn is_straight(a: Point, b: Point, c: Point) -> Bool {
  a.temperature < b.temperature < c.temperature
    and i128((b.mass - a.mass).units) * (c.temperature - b.temperature).units
      == i128((c.mass - b.mass).units) * (b.temperature - a.temperature).units
}

// Whether a curve is clean and dense. If its mass never rises, sudden drops of at least
// `min_fraction` of the starting mass are steps, however many there are.
pub fn is_clean(curve: Curve, min_fraction: F64) -> Bool {
  (readings, span) = (curve.points.size, curve.last().temperature - curve.first().temperature)
  if readings < min_dense_readings or F64(span) > F64(max_dense_degrees * readings) { return false }

  found = jog_size(curve)
  found <= max_clean_jog
    or (found > max_usual_tick and found >= min_fraction and curve.largest_gain() == 0)
}

// Returns the size of a typical jog as a fraction of the starting mass, or 0 if they aren't noise.
// That's about one and a half standard deviations of random noise, or one tick of a coarse balance.
pub fn jog_size(curve: Curve) -> F64 {
  jogs = List.filled_by(curve.points.size, at => jog(curve.points, at))
  sizes = jogs.filter(size => size > 0).sorted()
  typical = sizes.get(sizes.size / 2) else return 0.0
  if sizes.size < many_jogs and not moves_in_ticks(curve.points, jogs, typical) { return 0.0 }
  F64(typical) / F64(curve.first().mass)
}

// Returns the size of the jog between a reading and the next, or 0 if there's none.
fn jog(points: [Point], at: Size) -> Amount {
  if at < 1 or at + 2 >= points.size { return 0 }

  (before, change, after) =
    (change_at(points, at - 1), change_at(points, at), change_at(points, at + 1))
  size = max(change - max(before, after), min(before, after) - change)
  if size <= 0 { return 0 }

  // Where readings are unevenly spaced, even a smooth loss makes uneven changes.
  (left, middle, right) = (gap_at(points, at - 1), gap_at(points, at), gap_at(points, at + 1))
  if left == 0.0 or middle == 0.0 or right == 0.0 { return size }
  (a, b) = (F64(before) * middle / left, F64(after) * middle / right)
  if max(F64(change) - max(a, b), min(a, b) - F64(change)) > F64(size) / 2.0 { size } else { 0 }
}

// Whether the mass only ever changes by whole ticks, and a few of its jogs are single ones. Those
// at a rise don't count, or a bad reading could pass for a balance's flicker.
fn moves_in_ticks(points: [Point], jogs: [Amount], tick: Amount) -> Bool {
  var singles = 0
  for at in 0..points.size - 1 {
    ticks = F64(change_at(points, at)) / F64(tick)
    if (ticks - ticks.round()).abs() > tick_error * ticks.abs() { return false }

    is_single = (F64(jogs[at]) / F64(tick) - 1.0).abs() <= tick_error
    if is_single and [at - 1, at, at + 1].all(near => change_at(points, near) <= 0) { singles += 1 }
  }

  singles >= few_ticks
}

fn change_at(points: [Point], at: Size) -> Amount { points[at + 1].mass - points[at].mass }

fn gap_at(points: [Point], at: Size) -> F64 {
  F64(points[at + 1].temperature - points[at].temperature)
}
