// Finds the reasons to open a curve, which are mostly ways that it differs from its material's
// others.
import ./clusters { Onset, Tenths }
import ./summary { GroupSummary, PrintedCurve, PrintedStep, Share, Summary }

pub type Reason =
  | extra_step(PrintedStep)
  | no_step(average_onset: Tenths)
  | odd_onset(PrintedStep, usual: Onset)
  | odd_loss(PrintedStep, usual: Share)
  | odd_other_loss(Share, usual: Share)
  | gains(Share)

// A curve may be this far from a median: 10 °C, and 2 points.
const max_degrees_off = 10
const max_share_off = 200

// A gain of more than 2% is listed even if it's usual, since it can shrink or hide steps.
const max_gain = 200

// Returns the reasons in the order that they're listed. `material` is the summary of the curve's
// own.
pub fn reasons(curve: PrintedCurve, material: Summary) -> List<Reason> {
  // A run is never said to lack a step at a temperature that it didn't go through.
  claim every reason in result { is_within_run(reason, curve) }

  // However usual its steps are, a gain that could have hidden one is listed.
  claim if curve.gain > 200 { result.has(:gains(curve.gain)) }

  var found = List<Reason>()
  for each in material.groups { add_group_reasons(edit found, curve, each) }

  usual = material.other_losses.median
  if (curve.other_loss - usual).abs() > max_share_off {
    found.push(:odd_other_loss(curve.other_loss, usual))
  }

  if curve.gain > max_gain { found.push(:gains(curve.gain)) }
  found
}

spec fn is_within_run(reason: Reason, curve: PrintedCurve) -> Bool {
  :no_step(onset) = reason else return true
  curve.coolest.units <= onset.units * 100_000_000 <= curve.hottest.units
}

fn add_group_reasons(edit found: List<Reason>, curve: PrintedCurve, usual: GroupSummary) {
  is_extra = usual.group.size < usual.lacking
  step = curve.step_in(usual.group.span) else {
    if not is_extra and curve.lacks(usual.group) { found.push(:no_step(usual.group.average)) }
    return
  }

  if is_extra {
    found.push(:extra_step(step))
    return
  }

  if (step.place.onset - usual.median_onset).abs() > max_degrees_off {
    found.push(:odd_onset(step, usual.median_onset))
  }

  if (step.loss - usual.losses.median).abs() > max_share_off {
    found.push(:odd_loss(step, usual.losses.median))
  }
}
