// Tells how noisy a curve's readings are, without taking its steps or one bad reading for noise.
//
// This goes by jogs. A jog is a change in mass, from one reading to the next, that's larger than
// the changes on both sides of it, or smaller than both. Noise makes them all along a curve, and so
// does a coarse balance's rounding. A corner makes none, and a sudden drop just one.
import ./curve { Amount, Curve, Point }

// This many jogs are noise. So are a few, if they're a coarse balance's ticks.
const many_jogs = 20
const few_ticks = 4

// A tick may be off by this share, since masses can be converted to another unit and rounded.
const tick_error = 0.02

// A dense curve has this many readings or more, at most this many °C apart on average. With fewer,
// a coarse balance or a noisy one can make too few jogs to tell.
const min_dense_readings = 40
const max_dense_degrees = 5

// Noise up to this level is within what's allowed for by default.
const max_clean_level = 0.001

// Drops up to this size are ticks, if there are enough of them, even where they could be steps.
const max_usual_tick = 0.025

// Whether a curve is clean and dense. If its mass never rises, sudden drops of at least
// `min_fraction` of the starting mass are steps, however many there are.
pub fn is_clean(curve: Curve, min_fraction: F64) -> Bool {
  (readings, span) = (curve.points.size, curve.last().temperature - curve.first().temperature)
  if readings < min_dense_readings or F64(span) > F64(max_dense_degrees * readings) { return false }

  found = level(curve)
  found <= max_clean_level
    or (found > max_usual_tick and found >= min_fraction and curve.largest_gain() == 0)
}

// Returns the size of a typical jog as a fraction of the starting mass, or 0 if they aren't noise.
// That's about one and a half standard deviations of random noise, or one tick of a coarse balance.
pub fn level(curve: Curve) -> F64 {
  jogs = List.filled_by(curve.points.size, at => jog(curve.points, at))
  sizes = jogs.filter(size => size > 0).sorted()
  typical = sizes.get(sizes.size / 2) else return 0.0
  if sizes.size < many_jogs and not moves_in_ticks(curve.points, jogs, typical) { return 0.0 }
  F64(typical) / F64(curve.first().mass)
}

// Returns the size of the jog between a reading and the next, or 0 if there's none.
fn jog(points: [Point], at: Size) -> Amount {
  if at < 1 or at + 2 >= points.size { return 0 }

  (before, change, after) =
    (change_at(points, at - 1), change_at(points, at), change_at(points, at + 1))
  size = max(change - max(before, after), min(before, after) - change)
  if size <= 0 { return 0 }

  // Where readings are unevenly spaced, even a smooth loss makes uneven changes.
  (left, middle, right) = (gap_at(points, at - 1), gap_at(points, at), gap_at(points, at + 1))
  if left == 0.0 or middle == 0.0 or right == 0.0 { return size }
  (a, b) = (F64(before) * middle / left, F64(after) * middle / right)
  if max(F64(change) - max(a, b), min(a, b) - F64(change)) > F64(size) / 2.0 { size } else { 0 }
}

// Whether the mass only ever changes by whole ticks, and a few of its jogs are single ones. Those
// at a rise don't count, or a bad reading could pass for a balance's flicker.
fn moves_in_ticks(points: [Point], jogs: [Amount], tick: Amount) -> Bool {
  var singles = 0
  for at in 0..points.size - 1 {
    ticks = F64(change_at(points, at)) / F64(tick)
    if (ticks - ticks.round()).abs() > tick_error * ticks.abs() { return false }

    is_single = (F64(jogs[at]) / F64(tick) - 1.0).abs() <= tick_error
    if is_single and [at - 1, at, at + 1].all(near => change_at(points, near) <= 0) { singles += 1 }
  }

  singles >= few_ticks
}

fn change_at(points: [Point], at: Size) -> Amount { points[at + 1].mass - points[at].mass }

fn gap_at(points: [Point], at: Size) -> F64 {
  F64(points[at + 1].temperature - points[at].temperature)
}
