// Lemmas for the claims in tally.stet.
part of tally

proof fn stays_a_tally(before: Tally, curves: [Added], curve: Added, after: Tally) {
  require is_tally_of(before, curves), adds_curve(before, curve.steps, after)
  claim is_tally_of(after, curves + [curve])
}

proof fn same_tally(a: Tallies, b: Tallies, material: Text) {
  require is_permutation(a.added, b.added)
  claim a.by_material.get(material) == b.by_material.get(material)

  if a.by_material.has(material) {
    any_order(a.by_material[material], curves_of(a.added, material), curves_of(b.added, material))
    only_one_tally(a.by_material[material], b.by_material[material], curves_of(b.added, material))
  }
}

proof fn any_order(tally: Tally, curves: [Added], reordered: [Added]) {
  require is_tally_of(tally, curves), is_permutation(curves, reordered)
  claim is_tally_of(tally, reordered)
}

proof fn only_one_tally(a: Tally, b: Tally, curves: [Added]) {
  require is_tally_of(a, curves), is_tally_of(b, curves)
  claim a == b
}

proof fn same_sorted_keys(a: Map<Text, Tally>, b: Map<Text, Tally>) {
  require a == b
  claim a.keys().sorted() == b.keys().sorted()

  permutation_of_equal_maps(a, b)
  permutation_sorted(a.keys().sorted(), b.keys().sorted(), (x, y) => x < y)
}
