// Finds where the rate of loss peaks in a smoothed curve, and how far each peak reaches.
import ./plateaus { Gauge }
import ./taut_string { Stretch }

// A peak ends where the rate is back down to the background, plus this share of its height.
const tail_height = 0.002

// The loss runs from index `from` to index `to`, and is fastest between `top` and `top + 1`.
pub data Peak { from: Size, top: Size, to: Size } where from <= top < to

// Each peak ends before any later one starts, and none goes past index `last`.
pub spec fn in_order(peaks: [Peak], last: Int) -> Bool {
  (every peak in peaks { peak.to <= last }) and every j in 0..peaks.size {
    every i in 0..j { peaks[i].to <= peaks[j].from }
  }
}

// Returns the peaks in order. Wiggles of up to `noise` in the levels don't make a peak, and nor
// does a rate that's highest at either end. A sloping plateau lasts at least `min_span` cells.
pub fn find(levels: [F64], noise: F64, min_span: Size) -> List<Peak> {
  require not levels.is_empty()
  claim in_order(result, levels.size - 1)

  rates = List.filled_by(levels.size - 1, index => levels[index] - levels[index + 1])
  stretches = taut_string.pull_tight(levels, noise)
  peaks = split_at_valleys(rates, stretches)
  first = peaks.first() else return []

  // Buoyancy lifts the mass as a run starts. That's quieter than any plateau, but says nothing of
  // the drift, which is therefore judged from where the lift ends.
  crest = lowest(0, first.top + 1, at => -levels[at])
  background = if levels[crest] - levels[0] > noise / 2.0 {
    background_rate(rates[crest..], taut_string.pull_tight(levels[crest..], noise))
  } else {
    background_rate(rates, stretches)
  }

  List.filled_by(peaks.size, index => {
    peak = trim_tails(peaks[index], levels, background)
    gauge = Gauge(levels[peak.from..peak.to + 1], noise, min_span)
    earlier = peaks.get(index - 1)?.top else 0
    later = peaks.get(index + 1)?.top else rates.size
    trim_slow_losses(peak, levels, gauge, earlier, later)
  })
}

// Each peak reaches to the slowest point between it and the next, or else to the end of the curve.
fn split_at_valleys(rates: [F64], stretches: [Stretch]) -> List<Peak> {
  proved require taut_string.in_order(stretches, rates.size)
  claim in_order(result, rates.size)

  var peaks = List<Peak>(), from = 0, top: Size? = none
  for index in 1..stretches.size {
    invariant in_order(peaks, from)
    invariant from == 0 or from < stretches[index - 1].to

    stretch = stretches[index]
    match (stretches[index - 1].bend, stretch.bend) {
      (:steepens, :flattens) => top = lowest(stretch.from, stretch.to, at => -rates[at])
      (:flattens, :steepens) => {
        valley = lowest(stretch.from, stretch.to, at => rates[at])
        if top.take() is some(at) { peaks.push(Peak { from, top: at, to: valley }) }
        from = valley
      }
      else => {}
    }
  }

  if top is some(at) { peaks.push(Peak { from, top: at, to: rates.size }) }
  peaks
}

// Returns the steady loss that goes on between steps, as when a balance drifts. That's the slope of
// the line that best fits the quietest stretch, which is an average of its rates that counts the
// middle most. A median is so much noisier that it can leave a whole plateau's drift in a step.
fn background_rate(rates: [F64], stretches: [Stretch]) -> F64 {
  quietest = stretches.min_by(stretch => stretch.rate) else return 0.0
  var sum = 0.0, weights = 0.0
  for at in quietest.from..quietest.to {
    weight = F64(at + 1 - quietest.from) * F64(quietest.to - at)
    sum += weight * rates[at]
    weights += weight
  }

  max(sum / weights, 0.0)
}

// Cuts the plateaus off a peak, so that their drift isn't counted as its loss. This keeps the range
// that loses the most beyond the cutoff rate, since noise crosses that rate many times.
fn trim_tails(peak: Peak, levels: [F64], background: F64) -> Peak {
  claim peak.from <= result.from and result.to <= peak.to

  height = levels[peak.top] - levels[peak.top + 1] - background
  cutoff = background + tail_height * height
  Peak {
    from: lowest(peak.from, peak.top + 1, at => -(levels[at] + cutoff * F64(at))),
    top: peak.top,
    to: lowest(peak.top + 1, peak.to + 1, at => levels[at] + cutoff * F64(at)),
  }
}

// Ends a peak at its own plateaus, where they slope more than the background, as a char's does.
// `earlier` and `later` are the tops of the peaks beside it, or else the ends of the curve.
fn trim_slow_losses(peak: Peak, levels: [F64], gauge: Gauge, earlier: Size, later: Size) -> Peak {
  claim peak.from <= result.from and result.to <= peak.to

  var trimmed = peak
  if gauge.nearest(levels, peak.top, peak.from, earlier) is some(before) {
    trimmed.from = trim_tails(Peak { ..peak, from: before.at }, levels, before.rate).from
  }

  if gauge.nearest(levels, peak.top + 1, peak.to, later) is some(after) {
    trimmed.to = trim_tails(Peak { ..peak, to: after.at }, levels, after.rate).to
  }

  trimmed
}

// Returns the first index in `from..to` that has the lowest score.
fn lowest(from: Size, to: Size, score: fn(Size) -> F64) -> Size {
  require from < to
  claim from <= result < to

  var best = from
  for at in from + 1..to {
    if score(at) < score(best) { best = at }
  }

  best
}
