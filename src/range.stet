// Cuts a run down to its readings between --from and --to.
part proofs/range

import ./curve { Curve, Fault, Point, Temperature, first_cools_at, heats, never_cools }

// The temperatures to measure, with both ends. By default, that's all that there can be.
pub data Range { from: Temperature? = none, to: Temperature = 1_000_000 }

// `curve` has the run's readings from index `first` to index `last`, both included.
pub data Cut { curve: Curve, first: Size, last: Size }

// The run heats, but has fewer than two different temperatures in the range.
pub type TooFewReadings {}

pub spec fn within(points: [Point], range: Range) -> [Point] {
  from = range.from else return points.filter(point => point.temperature <= range.to)
  start = points.find_last_where(point => point.temperature == from) else 0
  points[start..].filter(point => from <= point.temperature <= range.to)
}

// Checks the temperatures of all the points, and returns the curve of those that are in the range.
pub fn Range.cut(self, points: [Point]) -> Cut {
  spec wanted = within(points, self)

  // Points that ever cool are rejected for that, in the range or not, with the index of the first
  // fault.
  claim if not never_cools(points) { fails Fault.cools(index) and first_cools_at(points, index) }

  // Good points are never rejected, and none in the range is dropped or changed.
  claim succeeds == (never_cools(points) and heats(wanted) and wanted[0].mass > 0)
  claim if succeeds { result.curve.points == wanted }
  claim if never_cools(points) and heats(points) and not heats(wanted) { fails TooFewReadings {} }

  // Nothing that's lost during a hold at `from` is measured.
  claim if succeeds and @from is some(from) { result.curve.points[1].temperature > from }

  // The default range leaves out nothing.
  claim if self == Range {} {
    succeeds == (never_cools(points) and heats(points) and points[0].mass > 0)
  }

  claim if succeeds and self == Range {} { result.curve.points == points }

  curve.check_heating(points)
  first = @first_in(points)
  last = points.partition_point(point => point.temperature <= @to) - 1
  proof is_one_stretch(points, self, first, last + 1)

  if first >= last or points[first].temperature == points[last].temperature {
    fail TooFewReadings {}
  }

  Cut { curve: Curve(points[first..last + 1]), first, last }
}

// Returns where the range starts, among points that never cool. Of several at `from`, that's the
// last, so that what a sample lost during a hold isn't in its starting mass.
fn Range.first_in(self, points: [Point]) -> Size {
  from = @from else return 0
  hotter = points.partition_point(point => point.temperature <= from)
  if hotter > 0 and points[hotter - 1].temperature == from { hotter - 1 } else { hotter }
}
