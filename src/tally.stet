// What's been found so far for each material. A tally only changes by gaining a whole curve.
part proofs/tally

import ./clusters { Cluster, Measure, Onset, Place, Span, is_in_order, of_clusters, of_curve }
import ./groups { Group, MaxGap }
import ./steps { Step }

pub type Tally {
  pub readonly curves: Int = 0,
  pub readonly steps: Int = 0,
  pub readonly clusters: List<Cluster> = [],
}
  claim @curves >= 0 and is_in_order(@clusters)

// A tally as it's reported.
pub data Grouped { curves: Int, steps: Int, groups: List<Group> }

pub fn Tally.grouped(self, max_gap: MaxGap) -> Grouped {
  claim result.curves == @curves and result.steps == @steps
  claim groups.are_groups_of(result.groups, @clusters)

  Grouped { curves: @curves, steps: @steps, groups: groups.find(@clusters, max_gap) }
}

spec fn onsets_of(found: [Step]) -> [Onset] { found.map(step => clusters.rounded(step.onset)) }

// `after` is `before` with all of one more curve in it, and nothing else.
spec fn adds_curve(before: Tally, found: [Step], after: Tally) -> Bool {
  after.curves == before.curves + 1
    and after.steps == before.steps + found.size
    and every measure: Measure {
      of_clusters(measure, after.clusters)
        == of_clusters(measure, before.clusters) + of_curve(measure, onsets_of(found))
    }
}

fn Tally.add_curve(edit self, found: [Step]) {
  claim adds_curve(old self, found, self)

  @curves += 1
  @steps += found.size
  clusters.add_curve(edit @clusters, found.map(step => clusters.rounded(step.onset)))
}

pub data Added { material: Text, steps: List<Step> }

// `added` lists the curves in the order that they arrived. It's only for proofs, and isn't stored.
pub type Tallies {
  pub readonly by_material: Map<Text, Tally> = Map(),
  pub readonly added: ProofOnly<List<Added>> = proof_only([]),
}
  // Each material's tally is of all its own curves, each whole and once, and of nothing else.
  claim every material, tally in @by_material { is_tally_of(tally, curves_of(@added, material)) }
  claim every material: Text {
    @by_material.has(material) == (curves_of(@added, material).size > 0)
  }

spec fn curves_of(added: [Added], material: Str) -> [Added] {
  added.filter(each => each.material == material)
}

spec fn is_tally_of(tally: Tally, curves: [Added]) -> Bool {
  opaque
  tally.curves == curves.size
    and tally.steps == curves.sum(each => each.steps.size)
    and every measure: Measure {
      of_clusters(measure, tally.clusters) == of_curves(measure, curves)
    }
}

spec fn of_curves(measure: Measure, curves: [Added]) -> Int {
  curves.sum(each => of_curve(measure, onsets_of(each.steps)))
}

pub fn Tallies.new() -> Tallies {
  claim result.added.is_empty()

  Tallies {}
}

pub fn Tallies.snapshot(self) -> Tallies {
  claim result.added == @added

  self
}

// A material that has had no curves has an empty tally.
pub fn Tallies.tally_of(self, material: Str) -> Tally { @by_material.get(material) else Tally {} }

// This is for each run's line, so it doesn't copy the tally.
pub fn Tallies.grouped(self, material: Str, max_gap: MaxGap) -> Grouped {
  claim result == @tally_of(material).grouped(max_gap)
  claim groups.are_groups_of(result.groups, @tally_of(material).clusters)

  tally = @by_material.get(material) else return Tally {}.grouped(max_gap)
  tally.grouped(max_gap)
}

// Returns each material and its tally, in order of name.
pub fn Tallies.sorted(self) -> List<(Text, Tally)> {
  claim result.size == @by_material.size
  claim every (material, tally) in result { @by_material.get(material) == tally }
  claim every i in 1..result.size { result[i - 1].0 < result[i].0 }

  @by_material.keys().sorted().map(material => (material, @tally_of(material)))
}

pub fn Tallies.add_curve(edit self, material: Str, found: [Step]) {
  claim adds_curve((old self).tally_of(material), found, @tally_of(material))

  // No other material's tally changes.
  claim every other: Text {
    other == material or @by_material.get(other) == (old @by_material).get(other)
  }

  claim @added == old @added + [Added { material, steps: found }]

  spec before = @tally_of(material)
  spec earlier = @added
  spec curve = Added { material, steps: found }
  @by_material.get_or_insert(material, Tally {}).add_curve(found)
  @added = proof_only(@added + [curve])
  proof stays_a_tally(before, curves_of(earlier, material), curve, @by_material[material])
}

// Whether the curve has a step at this index, and it's in the group.
spec fn has_step(group: Group, curve: Added, at: Size) -> Bool {
  onsets_of(curve.steps).get(at) is some(onset) and group.span.has(Place { onset, number: at + 1 })
}

// Every counted step is in exactly one of its own material's groups.
pub proof fn step_is_in_one_group(tallies: Tallies, curve: Added, max_gap: MaxGap, found: [Group]) {
  require tallies.added.has(curve)
  require tallies.grouped(curve.material, max_gap) returns _
  require tallies.grouped(curve.material, max_gap).groups == found
  claim every at in 0..curve.steps.size {
    found.count(group => has_step(group, curve, at)) == 1
  } by {
    in_one_group(
      tallies.tally_of(curve.material),
      curves_of(tallies.added, curve.material),
      found,
      curve,
      at,
    )
  }
}

// A curve's later step is in a later group, so no group has two steps of one curve.
pub proof fn steps_keep_their_order(
  tallies: Tallies,
  curve: Added,
  max_gap: MaxGap,
  found: [Group],
  earlier: Size,
  later: Size,
) {
  require tallies.added.has(curve), curve.steps.sorted((a, b) => a.onset < b.onset)
  require tallies.grouped(curve.material, max_gap) returns _
  require tallies.grouped(curve.material, max_gap).groups == found
  require earlier < later < curve.steps.size
  claim every i, first in found {
    every j, second in found {
      if has_step(first, curve, earlier) and has_step(second, curve, later) { i < j }
    }
  }

  in_later_group(
    tallies.tally_of(curve.material),
    curves_of(tallies.added, curve.material),
    found,
    curve,
    earlier,
    later,
  )
}

// A group's size and average are those of its own material's steps in its span, and of no others.
pub proof fn groups_sum_up_their_steps(tallies: Tallies, material: Text, max_gap: MaxGap) {
  curves = curves_of(tallies.added, material)
  claim if tallies.grouped(material, max_gap) returns tally {
    every group in tally.groups {
      groups.sums_up(
        group,
        of_curves(:steps_in(group.span), curves),
        of_curves(:tenths_in(group.span), curves),
      )
    }
  }
}

// The tallies don't depend on the order that the curves arrived in.
pub proof fn order_is_ignored(a: Tallies, b: Tallies) {
  require is_permutation(a.added, b.added)
  claim a.sorted() == b.sorted()

  prove every material: Text { a.by_material.get(material) == b.by_material.get(material) } by {
    same_tally(a, b, material)
  }

  same_sorted_keys(a.by_material, b.by_material)
}
