// What's been found so far for each material. A tally only changes by gaining a whole curve.
part proofs/tally

import ./curve { Degrees, Temperature }
import ./steps { Step }

// The onsets of the steps that have the same place in their curves, such as all the second steps.
// The sum is exact, so it doesn't depend on the order that the curves arrive in.
pub data Onsets { count: Int = 0, sum_of_units: i128 = 0 }

pub type Tally {
  pub readonly curves: Int = 0,
  pub readonly steps: Int = 0,
  pub readonly onsets: List<Onsets> = [],
}
  // Every step that's counted has its onset in one average.
  claim @steps == @onsets.sum(onsets => onsets.count)

  // No average has more onsets than there are curves, or none at all.
  claim @curves >= 0 and every onsets in @onsets { 1 <= onsets.count <= @curves }

pub fn Onsets.average(self) -> Degrees {
  require @count > 0

  // It's the mean, to within the last decimal place.
  claim (result.units * @count - @sum_of_units).abs() < @count

  Degrees.units(Int(@sum_of_units / @count))
}

// `after` is `before` with all of one more curve in it, and nothing else.
spec fn adds_curve(before: Tally, found: [Step], after: Tally) -> Bool {
  after.curves == before.curves + 1
    and after.steps == before.steps + found.size
    and after.onsets.size == max(before.onsets.size, found.size)
    and every place, onsets in after.onsets {
      adds_onset(before.onsets.get(place) else Onsets {}, found.get(place), onsets)
    }
}

spec fn adds_onset(before: Onsets, found: Step?, after: Onsets) -> Bool {
  step = found else return after == before
  after.count == before.count + 1 and after.sum_of_units == before.sum_of_units + step.onset.units
}

fn Tally.add_curve(edit self, found: [Step]) {
  claim adds_curve(old self, found, self)

  @curves += 1
  for place, step in found {
    if place == @onsets.size { @onsets.push(Onsets {}) }
    @onsets[place].count += 1
    @onsets[place].sum_of_units += step.onset.units
    @steps += 1
  }
}

pub data Added { material: Text, steps: List<Step> }

// `added` lists the curves in the order that they arrived. It's only for proofs, and isn't stored.
pub type Tallies {
  pub readonly by_material: Map<Text, Tally> = Map(),
  pub readonly added: ProofOnly<List<Added>> = proof_only([]),
}
  // Each material's tally is of all its own curves, each whole and once, and of nothing else.
  claim every material, tally in @by_material { is_tally_of(tally, curves_of(@added, material)) }
  claim every material: Text {
    @by_material.has(material) == (curves_of(@added, material).size > 0)
  }

spec fn curves_of(added: [Added], material: Str) -> [Added] {
  added.filter(each => each.material == material)
}

spec fn is_tally_of(tally: Tally, curves: [Added]) -> Bool {
  opaque
  tally.curves == curves.size
    and tally.steps == curves.sum(each => each.steps.size)
    and (every each in curves { each.steps.size <= tally.onsets.size })
    and every place, onsets in tally.onsets {
      onsets.count == curves.count(each => place < each.steps.size)
        and onsets.sum_of_units == curves.sum(each => onset_units(each, place))
    }
}

// A curve that has no step at this place adds nothing to the sum.
spec fn onset_units(added: Added, place: Int) -> Int {
  if added.steps.get(place) is some(step) { step.onset.units } else { 0 }
}

pub fn Tallies.new() -> Tallies {
  claim result.added.is_empty()

  Tallies {}
}

pub fn Tallies.snapshot(self) -> Tallies {
  claim result.added == @added

  self
}

// A material that has had no curves has an empty tally.
pub fn Tallies.tally_of(self, material: Str) -> Tally { @by_material.get(material) else Tally {} }

// Returns each material and its tally, in order of name.
pub fn Tallies.sorted(self) -> List<(Text, Tally)> {
  claim result.size == @by_material.size
  claim every (material, tally) in result { @by_material.get(material) == tally }
  claim every i in 1..result.size { result[i - 1].0 < result[i].0 }

  @by_material.keys().sorted().map(material => (material, @tally_of(material)))
}

pub fn Tallies.add_curve(edit self, material: Str, found: [Step]) {
  claim adds_curve((old self).tally_of(material), found, @tally_of(material))

  // No other material's tally changes.
  claim every other: Text {
    other == material or @by_material.get(other) == (old @by_material).get(other)
  }

  claim @added == old @added + [Added { material, steps: found }]

  spec before = @tally_of(material)
  spec earlier = @added
  spec curve = Added { material, steps: found }
  @by_material.get_or_insert(material, Tally {}).add_curve(found)
  @added = proof_only(@added + [curve])
  proof stays_a_tally(before, curves_of(earlier, material), curve, @by_material[material])
}

// An average onset is never outside the range of the onsets that it's an average of.
pub proof fn average_is_within_its_onsets(
  tallies: Tallies,
  material: Text,
  place: Size,
  low: Temperature,
  high: Temperature,
) {
  require place < tallies.tally_of(material).onsets.size
  require every curve in curves_of(tallies.added, material) {
    if curve.steps.get(place) is some(step) { low <= step.onset <= high }
  }

  claim low <= tallies.tally_of(material).onsets[place].average() <= high

  curves = curves_of(tallies.added, material)
  onsets = tallies.tally_of(material).onsets[place]
  prove is_tally_of(tallies.tally_of(material), curves)
  prove onsets.count == curves.count(each => place < each.steps.size)
  prove onsets.sum_of_units == curves.sum(each => onset_units(each, place))
  sum_is_bounded(curves, place, low.units, high.units)
}

// The tallies don't depend on the order that the curves arrived in.
pub proof fn order_is_ignored(a: Tallies, b: Tallies) {
  require is_permutation(a.added, b.added)
  claim a.sorted() == b.sorted()

  prove every material: Text { a.by_material.get(material) == b.by_material.get(material) } by {
    same_tally(a, b, material)
  }

  same_sorted_keys(a.by_material, b.by_material)
}
