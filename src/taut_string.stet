// Tells real changes in the rate of loss from noise, by the taut string method (Davies and Kovac,
// 2001). Picture a tube around the curve, with a string pulled tight through it. The string runs
// straight through any wiggle that fits in the tube, so its slope has only the peaks that it must.

// What the string does at the end of a stretch. Go by this and not by comparing rates, which
// rounding makes differ where the string runs straight along the tube's wall.
pub type Bend = steepens | flattens | ends

// A straight part of the string. `rate` is how far it falls from one index to the next.
pub data Stretch { from: Size, to: Size, rate: F64, bend: Bend } where from < to

// The stretches don't overlap, and none goes past index `last`.
pub spec fn in_order(stretches: [Stretch], last: Int) -> Bool {
  (every stretch in stretches { stretch.to <= last })
    and every i in 1..stretches.size { stretches[i - 1].to <= stretches[i].from }
}

// Returns the string from the first level to the last, which stays within `slack` of them all.
pub fn pull_tight(levels: [F64], slack: F64) -> List<Stretch> {
  require not levels.is_empty()
  claim in_order(result, levels.size - 1)

  var stretches = List<Stretch>(), at = 0, height = levels[0]
  while at < levels.size - 1 {
    invariant at <= levels.size - 1 and in_order(stretches, at)

    stretch = next_stretch(levels, slack, at, height)
    stretches.push(stretch)
    height -= stretch.rate * F64(stretch.to - at)
    at = stretch.to
  }

  stretches
}

// Looks down the tube from `height` at `from`. The ceiling and the floor narrow the rates that a
// straight line could have. Once none is left, the string bends at whichever was in its way.
fn next_stretch(levels: [F64], slack: F64, from: Size, height: F64) -> Stretch {
  require from < levels.size - 1
  claim result.from == from and result.to < levels.size

  last = levels.size - 1
  var slowest = Stretch { from, to: last, rate: -F64.infinity(), bend: :flattens }
  var fastest = Stretch { from, to: last, rate: F64.infinity(), bend: :steepens }
  for to in from + 1..levels.size {
    room = if to == last { 0.0 } else { slack }  // The string is tied to the last level.
    under_ceiling = (height - levels[to] - room) / F64(to - from)
    over_floor = (height - levels[to] + room) / F64(to - from)
    if under_ceiling > fastest.rate { return fastest }
    if over_floor < slowest.rate { return slowest }
    if under_ceiling >= slowest.rate { slowest = Stretch { ..slowest, to, rate: under_ceiling } }
    if over_floor <= fastest.rate { fastest = Stretch { ..fastest, to, rate: over_floor } }
  }

  Stretch { ..slowest, bend: :ends }
}
