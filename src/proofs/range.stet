// Lemmas for the claims in range.stet.
part of range

// Among points that never cool, those in the range are next to each other.
proof fn is_one_stretch(points: [Point], range: Range, first: Size, end: Size) {
  require never_cools(points), first == range.first_in(points)
  require end == points.partition_point(point => point.temperature <= range.to)
  claim within(points, range) == points[first..max(first, end)]

  if range.from is some(from) {
    start = points.find_last_where(point => point.temperature == from) else 0
    filter_keeps_stretch(
      points[start..],
      first - start,
      max(first, end) - start,
      point => from <= point.temperature <= range.to,
    )
  } else {
    filter_keeps_stretch(points, 0, end, point => point.temperature <= range.to)
  }
}

proof fn filter_keeps_stretch(points: [Point], from: Size, to: Size, is_kept: fn(Point) -> Bool) {
  require from <= to <= points.size
  require every at, point in points { is_kept(point) == (from <= at < to) }
  claim points.filter(is_kept) == points[from..to]

  // The filter keeps none of the points before the stretch, all of those in it, and none after it.
  filter_none(points[..from], is_kept)
  filter_all(points[from..to], is_kept)
  filter_none(points[to..], is_kept)
}
