// Cuts a material's sorted steps into groups, each of which has at most one step of any curve.
import ./clusters { Cluster, Onset, Place, Span, Tenths }

// Neighboring onsets that are more than this many °C apart are never in one group.
pub type MaxGap = F64 where 0.0 <= it, "can't be negative"

// A group has the `size` steps that are in its span, and `average` is of their onsets.
pub data Group { span: Span, size: Int, average: Tenths }

// Returns the groups, coolest first.
pub fn find(sorted: [Cluster], max_gap: MaxGap) -> List<Group> {
  // An average onset is the mean of its group's onsets, and never outside their range.
  claim every group in result {
    tenths = clusters.of_clusters(:tenths_in(group.span), sorted)
    group.size == clusters.of_clusters(:steps_in(group.span), sorted)
      and 2 * (group.average.units * group.size - tenths).abs() <= group.size
      and group.span.first.onset <= group.average <= group.span.last.onset
  }

  // The clusters before `from` are in groups. `cuts` has the cuts beyond it, with the nearest last.
  var groups = List<Group>(), from = 0, cuts = List<Size>()
  while from < sorted.size {
    if cuts.is_empty() { cuts.push(from + first_gap(sorted[from..], max_gap)) }
    to = cuts[cuts.size - 1]
    piece = sorted[from..to]
    if has_two_of_a_curve(piece) {
      cuts.push(from + best_cut(piece))
    } else {
      groups.push(group_of(piece))
      from = to
      _ = cuts.pop()
    }
  }

  groups
}

// Returns where the first gap is that's too wide, or else the end of the list.
fn first_gap(sorted: [Cluster], max_gap: MaxGap) -> Size {
  for at in 1..sorted.size {
    if F64(gap_before(sorted, at)) > max_gap { return at }
  }

  sorted.size
}

fn gap_before(sorted: [Cluster], at: Size) -> Tenths {
  sorted[at].place.onset - sorted[at - 1].place.onset
}

fn has_two_of_a_curve(piece: [Cluster]) -> Bool {
  last = piece[piece.size - 1].place
  piece.any(cluster => cluster.count_next_up_to(last) > 0)
}

// Returns where the most curves have steps of the piece on both sides. On a tie, that's the widest
// gap, and then the coolest.
fn best_cut(piece: [Cluster]) -> Size {
  (first, last) = (piece[0].place, piece[piece.size - 1].place)
  var best = 1, best_score = (0, Tenths(0)), divided = 0
  for at in 1..piece.size {
    // A curve is on both sides from its first step in the piece until its last.
    passed = piece[at - 1]
    divided += passed.count_next_up_to(last) - passed.count_previous_from(first)
    score = (divided, gap_before(piece, at))
    if score > best_score {
      best = at
      best_score = score
    }
  }

  best
}

fn group_of(piece: [Cluster]) -> Group {
  size = piece.sum(cluster => cluster.size)
  average = piece.sum(cluster => cluster.place.onset * cluster.size).div(size, :half_up)
  Group { span: Span { first: piece[0].place, last: piece[piece.size - 1].place }, size, average }
}
