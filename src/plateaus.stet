// Tells a step's tail, which dies away, from a plateau that slopes, which doesn't.
//
// A step's span is its width at half its fastest rate, or `min_span_degrees` if that's more. A loss
// beside the step is a plateau if it's slow, holds steady for a span, and doesn't die away within
// three. Steady means on course to neither halve nor double in a span.

// In less than this, a short shoulder or the gap between two readings would pass for a plateau.
pub const min_span_degrees = 60.0

// A slow loss has at most this share of the step's fastest rate.
const slow_share = 0.2

// A shoulder can be twice as wide as its step, so a plateau has to outlast that.
const tail_spans = 3

// Rates are averaged over blocks, since noise can make a single cell far steeper than the step.
const blocks_per_span = 3
const change_per_block = F64(2).pow(1.0 / F64(blocks_per_span))

// What one step's plateaus are judged by. A block is `block` cells long.
pub type Gauge { block: Size, slow_rate: F64, noise: F64 } where block >= 1

// `levels` are just the step's own, and `min_span` is `min_span_degrees` in cells.
pub fn Gauge.new(levels: [F64], noise: F64, min_span: Size) -> Gauge {
  require not levels.is_empty()

  // These are the step's losses in the shortest block, at each place where that overlaps the step.
  shortest = max(min_span / blocks_per_span, 1)
  losses = List.filled_by(levels.size + shortest - 1, end => {
    levels[max(end - shortest, 0)] - levels[min(end, levels.size - 1)]
  })

  most = losses.max() else panic("there's a level")
  width = losses.count(loss => loss >= most / 2.0)
  Gauge {
    block: max(width / blocks_per_span, shortest),
    slow_rate: slow_share * (most - noise) / F64(shortest),
    noise,
  }
}

// The step is over by index `at`, and the loss goes on there at `rate`.
pub data Plateau { at: Size, rate: F64 }

// Returns the nearest plateau that starts between a step's `top` and its `edge` on either side.
// Further out, at `bound`, is the top of the next step or the end of the run. A plateau that gets
// that far hasn't died away.
pub fn Gauge.nearest(self, levels: [F64], top: Size, edge: Size, bound: Size) -> Plateau? {
  claim if result is some(plateau) { min(top, edge) <= plateau.at <= max(top, edge) }

  outward = (edge - top).sign()
  (length, room) = ((edge - top).abs(), (bound - top).abs())
  for distance in 0..min(length, room - blocks_per_span * @block + 1) {
    rate = @steady_rate(count => {
      near = top + outward * min(distance + count * @block, room - @block)
      F64(outward) * (levels[near] - levels[near + outward * @block]) / F64(@block)
    }) else continue

    // Noise can make the last of a tail look steady, so there has to be more than that to cut off.
    if (levels[top + outward * distance] - levels[edge]).abs() <= @noise { return none }
    return Plateau { at: top + outward * min(distance + @block, length), rate }
  }

  none
}

// Returns the rate in the first block, if a plateau starts with it. `rate_in` gives the rate in the
// block that's so many further out.
fn Gauge.steady_rate(self, rate_in: fn(Size) -> F64) -> F64? {
  first = rate_in(0)
  if first <= 0.0 or first > @slow_rate { return none }

  var change = 1.0
  for count in 1..tail_spans * blocks_per_span {
    change *= change_per_block
    rate = rate_in(count)
    if rate < first / change { return none }

    // It may speed up into the next step, but only once it has lasted a span.
    if rate > first * change and count < blocks_per_span { return none }
  }

  first
}
