// Cuts a material's sorted steps into groups, each of which has at most one step of any curve.
part proofs/groups

import ./clusters { Cluster, Measure, Span, Tenths, is_in_order, leaves_by, of_clusters }

// Neighboring onsets that are more than this many °C apart are never in one group.
pub type MaxGap = F64 where 0.0 <= it, "can't be negative"

// A group has the `size` steps that are in its span, and `average` is of their onsets.
pub data Group { span: Span, size: Int, average: Tenths }

pub spec fn are_groups_of(groups: [Group], sorted: [Cluster]) -> Bool {
  are_apart(groups)
    and (every cluster in sorted {
      any group in groups { group.span.has(cluster.place) }
    })
    and every group in groups { is_group_of(group, sorted) }
}

// The group's size and average are those of the steps in its span, and no curve has two there.
pub spec fn is_group_of(group: Group, sorted: [Cluster]) -> Bool {
  opaque
  is_summed_up(group, sorted) and every cluster in sorted {
    if group.span.has(cluster.place) { leaves_by(cluster, group.span.last) }
  }
}

spec fn is_summed_up(group: Group, sorted: [Cluster]) -> Bool {
  sums_up(
    group,
    of_clusters(:steps_in(group.span), sorted),
    of_clusters(:tenths_in(group.span), sorted),
  )
}

// An average onset is the mean, to the nearest tenth, and is never outside its group's range.
pub spec fn sums_up(group: Group, steps: Int, sum_of_tenths: Int) -> Bool {
  group.size == steps
    and steps >= 1
    and 2 * (group.average.units * steps - sum_of_tenths).abs() <= steps
    and group.span.first.onset <= group.average <= group.span.last.onset
}

pub spec fn are_apart(groups: [Group]) -> Bool {
  (every group in groups { group.span.first <= group.span.last }) and every j in 0..groups.size {
    every i in 0..j { groups[i].span.last < groups[j].span.first }
  }
}

// Returns the groups, coolest first.
pub fn find(sorted: [Cluster], max_gap: MaxGap) -> List<Group> {
  proved require is_in_order(sorted)
  claim are_groups_of(result, sorted)

  // The clusters before `from` are in groups. `cuts` has the cuts beyond it, with the nearest last.
  var groups = List<Group>(), from = 0, cuts = List<Size>()
  while from < sorted.size {
    invariant are_apart(groups)
    invariant every group in groups { from > 0 and group.span.last <= sorted[from - 1].place }
    invariant every at in 0..from {
      any group in groups { group.span.has(sorted[at].place) }
    }

    if cuts.is_empty() { cuts.push(from + first_gap(sorted[from..], max_gap)) }
    to = cuts[cuts.size - 1]
    piece = sorted[from..to]
    if has_two_of_a_curve(piece) {
      cuts.push(from + best_cut(piece))
    } else {
      group = group_of(piece)
      proof is_group_of_all(group, sorted, from, to)
      groups.push(group)
      from = to
      _ = cuts.pop()
    }
  }

  groups
}

// Returns where the first gap is that's too wide, or else the end of the list.
fn first_gap(sorted: [Cluster], max_gap: MaxGap) -> Size {
  for at in 1..sorted.size {
    if F64(gap_before(sorted, at)) > max_gap { return at }
  }

  sorted.size
}

fn gap_before(sorted: [Cluster], at: Size) -> Tenths {
  sorted[at].place.onset - sorted[at - 1].place.onset
}

fn has_two_of_a_curve(piece: [Cluster]) -> Bool {
  claim if is_in_order(piece) and not result {
    every cluster in piece { leaves_by(cluster, piece[piece.size - 1].place) }
  }

  last = piece[piece.size - 1].place
  piece.any(cluster => cluster.count_next_up_to(last) > 0)
}

// Returns where the most curves have steps of the piece on both sides. On a tie, that's the widest
// gap, and then the coolest.
fn best_cut(piece: [Cluster]) -> Size {
  (first, last) = (piece[0].place, piece[piece.size - 1].place)
  var best = 1, best_score = (0, Tenths(0)), divided = 0
  for at in 1..piece.size {
    // A curve is on both sides from its first step in the piece until its last.
    passed = piece[at - 1]
    divided += passed.count_next_up_to(last) - passed.count_previous_from(first)
    score = (divided, gap_before(piece, at))
    if score > best_score {
      best = at
      best_score = score
    }
  }

  best
}

fn group_of(piece: [Cluster]) -> Group {
  claim result.span == Span { first: piece[0].place, last: piece[piece.size - 1].place }
  claim if is_in_order(piece) { is_summed_up(result, piece) }

  proof if is_in_order(piece) and not piece.is_empty() {
    sum_is_bounded(piece, piece[0].place.onset, piece[piece.size - 1].place.onset)
  }

  size = piece.sum(cluster => cluster.size)
  average = piece.sum(cluster => cluster.place.onset * cluster.size).div(size, :half_up)
  Group { span: Span { first: piece[0].place, last: piece[piece.size - 1].place }, size, average }
}
