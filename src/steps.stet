// Turns the peaks in a curve's rate of loss into steps, each with an onset, an end and a mass lost.
import ./blips
import ./curve { Amount, Curve, Degrees, Mass, Temperature }
import ./noise
import ./peaks { Peak }
import ./plateaus
import ./smoothing { Window }

pub data Step { onset: Temperature, end: Temperature, loss: Amount }

// This is exact, so that a step that loses just the minimum isn't dropped by rounding.
pub type Percent = Decimal(9) where 0 < it <= 100, "must be above 0, and at most 100"

// `min_loss` is the smallest loss that counts as a step, as a percentage of the starting mass.
pub data Settings { window: Window, min_loss: Percent }

pub const default_min_loss: Percent = 1

// Mass that's back this many °C after a drop's steepest point, plus the window, was never lost.
// Spikes and blips are gone before the search, so this is for the dips that are neither: those that
// last for several readings, have no close neighbors, or are beside a step.
const rebound_degrees = 20.0

// A smoothed mass is good to this many digits of the starting mass.
const level_digits = 11

pub fn find(curve: Curve, settings: Settings) -> List<Step> {
  // The steps are ordered by temperature, and never overlap.
  claim every step in result { step.onset <= step.end }
  claim every j in 0..result.size {
    every i in 0..j { result[i].end <= result[j].onset }
  }

  // Their losses add up to no more than the curve's total loss.
  claim result.sum(step => step.loss)
    <= max(curve.points[0].mass - curve.points[curve.points.size - 1].mass, 0)

  // No step is at a temperature that the run never reached.
  claim every step in result {
    curve.first().temperature <= step.onset and step.end <= curve.last().temperature
  }

  // Each one loses at least the minimum, as a share of the starting mass. Both are above zero.
  claim every step in result {
    step.loss.units * Percent(100).units >= settings.min_loss.units * curve.points[0].mass.units
  }

  steady = blips.pass_over(curve)
  search(steady, settings.window, minimum_to_search(steady, settings.min_loss))
    .filter(step => is_at_least(step.loss, settings.min_loss, curve.first().mass))
}

// Returns the smallest loss to search a curve for. A higher minimum allows for more noise, which
// would only blur a clean curve, and gives the mass of the steps that it drops to later ones. So a
// clean, dense curve is searched as it is by default, and its smaller steps are dropped afterward.
fn minimum_to_search(curve: Curve, min_loss: Percent) -> Percent {
  if min_loss > default_min_loss and noise.is_clean(curve, fraction_of(min_loss)) {
    default_min_loss
  } else {
    min_loss
  }
}

// On a clean, dense curve, raising the minimum above the default only drops the smaller steps.
pub proof fn raising_only_drops(curve: Curve, window: Window, min_loss: Percent) {
  require min_loss >= default_min_loss
  require noise.is_clean(blips.pass_over(curve), fraction_of(min_loss))
  claim find(curve, Settings { window, min_loss })
    == find(curve, Settings { window, min_loss: default_min_loss }).filter(step => {
      step.loss.units * Percent(100).units >= min_loss.units * curve.points[0].mass.units
    })
}

fn search(curve: Curve, window: Window, min_loss: Percent) -> List<Step> {
  claim result.sum(step => step.loss) <= curve.total_loss()
  claim every step in result {
    curve.first().temperature <= step.onset <= step.end <= curve.last().temperature
      and is_at_least(step.loss, min_loss, curve.first().mass)
  }

  claim every j in 0..result.size {
    every i in 0..j { result[i].end <= result[j].onset }
  }

  levels = smoothing.smooth(curve, window)
  min_span = cells_in(curve, plateaus.min_span_degrees)
  found = peaks.find(levels, noise.allowance(curve, fraction_of(min_loss)), min_span)

  // If a curve also gains mass, its drops add up to more than its total loss. So a step only counts
  // mass that's still gone at the end of the run, and that no earlier step has counted.
  final_mass = min(curve.last().mass, curve.first().mass)
  var steps = List<Step>(), uncounted_from = curve.first().mass
  for index, peak in found {
    invariant steps.sum(step => step.loss) <= curve.first().mass - uncounted_from
    invariant every step in steps {
      index > 0 and step.end <= smoothing.temperature_at(curve, found[index - 1].to)
    }

    before = mass_between(curve, levels[peak.from], final_mass, uncounted_from)
    settled = level_after_rebound(curve, levels, peak, window)
    after = mass_between(curve, settled, final_mass, before)
    if not is_at_least(before - after, min_loss, curve.first().mass) { continue }

    (onset, end) = extrapolate(curve, levels, peak)
    steps.push(Step { onset, end, loss: before - after })
    uncounted_from = after
  }

  steps
}

// Returns the level where a peak ends, or the highest that it comes straight back to. A dip, as
// from a knock, would otherwise count as a step, and use up the mass that the real ones go on to
// lose.
fn level_after_rebound(curve: Curve, levels: [F64], peak: Peak, window: Window) -> F64 {
  reach = cells_in(curve, window + rebound_degrees)
  var highest = levels[peak.to]
  for at in peak.to..min(peak.top + reach, levels.size) { highest = max(highest, levels[at]) }
  highest
}

// Returns how many cells there are in a range of temperature, up to the whole run's.
fn cells_in(curve: Curve, degrees: F64) -> Size {
  (degrees / smoothing.cell_width(curve)).to_int_clamped(0, smoothing.cell_count)
}

fn fraction_of(share: Percent) -> F64 { F64(share) / 100.0 }

fn is_at_least(loss: Amount, share: Percent, whole: Mass) -> Bool {
  i128(loss.units) * Percent(100).units >= i128(share.units) * whole.units
}

// Returns the mass at a level, or the nearer of `low` and `high` if it's outside them.
fn mass_between(curve: Curve, level: F64, low: Mass, high: Mass) -> Mass {
  require low <= high
  claim low <= result <= high

  // Digits past `level_digits` are only the floats' rounding, so they're rounded away.
  start = curve.first().mass.units
  grain = Int(10).pow(max("{start}".size - level_digits, 0))
  grains = (level * F64(start) / F64(grain)).round()
  units = grains.to_int_clamped(low.units / grain - 1, high.units / grain + 1) * grain
  Amount.units(units.clamp(low.units, high.units))
}

// Returns the extrapolated onset and end. They're where the tangent at the steepest point crosses
// the mass before the step, and the mass after it.
fn extrapolate(curve: Curve, levels: [F64], peak: Peak) -> (Temperature, Temperature) {
  claim smoothing.temperature_at(curve, peak.from) <= result.0 <= result.1
  claim result.1 <= smoothing.temperature_at(curve, peak.to)

  rate = (levels[peak.top] - levels[peak.top + 1]) / smoothing.cell_width(curve)
  lead = (levels[peak.from] - levels[peak.top]) / rate
  lag = (levels[peak.top + 1] - levels[peak.to]) / rate

  // A shoulder can be steeper than the top that was chosen, and the tangent then overshoots.
  start = smoothing.temperature_at(curve, peak.from)
  top_start = smoothing.temperature_at(curve, peak.top)
  top_end = smoothing.temperature_at(curve, peak.top + 1)
  finish = smoothing.temperature_at(curve, peak.to)
  (top_start - at_most(lead, top_start - start), top_end + at_most(lag, finish - top_end))
}

fn at_most(degrees: F64, limit: Degrees) -> Degrees {
  require limit >= 0

  Degrees.units((degrees * F64(Degrees(1).units)).round().to_int_clamped(0, limit.units))
}
