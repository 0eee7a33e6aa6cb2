// Lemmas about the clusters, for the claims in groups.stet and tally.stet.
part of clusters

// There's only one way to keep the same steps.
pub proof fn only_one_list(a: [Cluster], b: [Cluster]) {
  require is_in_order(a), is_in_order(b)
  require every measure: Measure { of_clusters(measure, a) == of_clusters(measure, b) }
  claim a == b

  prove every i in 0..a.size { b.has(a[i]) } by { has_same_cluster(a, b, i) }

  // The same holds the other way around, and sorted lists with the same items are equal.
  prove every i in 0..b.size { a.has(b[i]) } by { has_same_cluster(b, a, i) }
}

proof fn has_same_cluster(a: [Cluster], b: [Cluster], i: Size) {
  require is_in_order(a), is_in_order(b), i < a.size
  require every measure: Measure { of_clusters(measure, a) == of_clusters(measure, b) }
  claim b.has(a[i])

  place = a[i].place
  steps = Measure.steps_in(Span { first: place, last: place })
  only_one_counts(a, i, steps)
  j = b.find_where(cluster => of_cluster(steps, cluster) != 0) else return
  only_one_counts(b, j, steps)
  prove every onset: Onset {
    a[i].previous.count_of(onset) == b[j].previous.count_of(onset)
  } by {
    only_one_counts(a, i, :preceded(place, onset))
    only_one_counts(b, j, :preceded(place, onset))
  }

  prove every onset: Onset { a[i].next.count_of(onset) == b[j].next.count_of(onset) } by {
    only_one_counts(a, i, :followed(place, onset))
    only_one_counts(b, j, :followed(place, onset))
  }

  same_onsets(a[i].previous, b[j].previous)
  same_onsets(a[i].next, b[j].next)
}

proof fn same_onsets(a: [Onset], b: [Onset]) {
  require rises(a), rises(b), every onset: Onset { a.count_of(onset) == b.count_of(onset) }
  claim a == b
}

proof fn only_one_counts(clusters: [Cluster], at: Size, measure: Measure) {
  require at < clusters.size
  require every i in 0..clusters.size { i == at or of_cluster(measure, clusters[i]) == 0 }
  claim of_clusters(measure, clusters) == of_cluster(measure, clusters[at])
}

pub proof fn step_counts(measure: Measure, onsets: [Onset], at: Size) {
  require measure is not :tenths_in(_), at < onsets.size
  claim of_curve(measure, onsets) >= of_step_at(measure, onsets, at)

  indexes = range_list(0, onsets.size)
  prove indexes[at] == at
}
