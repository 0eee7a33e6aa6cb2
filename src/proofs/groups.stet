// Lemmas for the claims in groups.stet.
part of groups

proof fn is_group_of_all(group: Group, sorted: [Cluster], from: Size, to: Size) {
  require is_in_order(sorted), from < to <= sorted.size
  require group.span == Span { first: sorted[from].place, last: sorted[to - 1].place }
  require is_summed_up(group, sorted[from..to])
  require every cluster in sorted[from..to] { leaves_by(cluster, group.span.last) }
  claim is_group_of(group, sorted)

  only_piece_counts(:steps_in(group.span), sorted, from, to)
  only_piece_counts(:tenths_in(group.span), sorted, from, to)
}

proof fn only_piece_counts(measure: Measure, sorted: [Cluster], from: Size, to: Size) {
  require from <= to <= sorted.size
  require every at in 0..sorted.size {
    from <= at < to or clusters.of_cluster(measure, sorted[at]) == 0
  }

  claim of_clusters(measure, sorted) == of_clusters(measure, sorted[from..to])
}

proof fn sum_is_bounded(piece: [Cluster], low: Tenths, high: Tenths) {
  require every cluster in piece { cluster.size >= 1 and low <= cluster.place.onset <= high }
  claim low.units * piece.sum(cluster => cluster.size)
    <= piece.sum(cluster => cluster.place.onset.units * cluster.size)
  claim piece.sum(cluster => cluster.place.onset.units * cluster.size)
    <= high.units * piece.sum(cluster => cluster.size)
}
