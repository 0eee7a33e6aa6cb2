// Lemmas for the claims in tally.stet.
part of tally

proof fn stays_a_tally(before: Tally, curves: [Added], curve: Added, after: Tally) {
  require is_tally_of(before, curves), adds_curve(before, curve.steps, after)
  claim is_tally_of(after, curves + [curve])
}

proof fn same_tally(a: Tallies, b: Tallies, material: Text) {
  require is_permutation(a.added, b.added)
  claim a.by_material.get(material) == b.by_material.get(material)

  if a.by_material.has(material) {
    any_order(a.by_material[material], curves_of(a.added, material), curves_of(b.added, material))
    only_one_tally(a.by_material[material], b.by_material[material], curves_of(b.added, material))
  }
}

proof fn any_order(tally: Tally, curves: [Added], reordered: [Added]) {
  require is_tally_of(tally, curves), is_permutation(curves, reordered)
  claim is_tally_of(tally, reordered)
}

proof fn only_one_tally(a: Tally, b: Tally, curves: [Added]) {
  require is_tally_of(a, curves), is_tally_of(b, curves)
  claim a == b

  clusters.only_one_list(a.clusters, b.clusters)
}

proof fn same_sorted_keys(a: Map<Text, Tally>, b: Map<Text, Tally>) {
  require a == b
  claim a.keys().sorted() == b.keys().sorted()

  permutation_of_equal_maps(a, b)
  permutation_sorted(a.keys().sorted(), b.keys().sorted(), (x, y) => x < y)
}

proof fn in_one_group(tally: Tally, curves: [Added], found: [Group], curve: Added, at: Size) {
  require is_tally_of(tally, curves), groups.are_groups_of(found, tally.clusters)
  require curves.has(curve), at < curve.steps.size
  claim found.count(group => has_step(group, curve, at)) == 1

  has_cluster(tally, curves, curve, at)
}

proof fn in_later_group(
  tally: Tally,
  curves: [Added],
  found: [Group],
  curve: Added,
  earlier: Size,
  later: Size,
) {
  require is_tally_of(tally, curves), groups.are_groups_of(found, tally.clusters)
  require curves.has(curve), earlier < later < curve.steps.size
  require curve.steps.sorted((a, b) => a.onset < b.onset)
  claim every i, first in found {
    every j, second in found {
      if has_step(first, curve, earlier) and has_step(second, curve, later) { i < j }
    }
  }

  has_link(tally, curves, curve, earlier)
}

proof fn has_cluster(tally: Tally, curves: [Added], curve: Added, at: Size) {
  require is_tally_of(tally, curves), curves.has(curve), at < curve.steps.size

  place = Place { onset: onsets_of(curve.steps)[at], number: at + 1 }
  claim any cluster in tally.clusters { cluster.place == place }

  is_counted(tally, curves, curve, at, :steps_in(Span { first: place, last: place }))
}

proof fn has_link(tally: Tally, curves: [Added], curve: Added, at: Size) {
  require is_tally_of(tally, curves), curves.has(curve), at + 1 < curve.steps.size

  onsets = onsets_of(curve.steps)
  place = Place { onset: onsets[at], number: at + 1 }
  claim any cluster in tally.clusters {
    cluster.place == place and cluster.next.has(onsets[at + 1])
  }

  is_counted(tally, curves, curve, at, :followed(place, onsets[at + 1]))
}

proof fn is_counted(tally: Tally, curves: [Added], curve: Added, at: Size, measure: Measure) {
  require is_tally_of(tally, curves), curves.has(curve), at < curve.steps.size
  require measure is not :tenths_in(_), clusters.of_step_at(measure, onsets_of(curve.steps), at) > 0
  claim any cluster in tally.clusters { clusters.of_cluster(measure, cluster) != 0 }

  prove every each in curves { of_curve(measure, onsets_of(each.steps)) >= 0 }

  clusters.step_counts(measure, onsets_of(curve.steps), at)
}
