// What's been found so far for each material. A tally only changes by gaining a whole curve.
import ./curve { Degrees }
import ./steps { Step }

// The onsets of the steps that have the same place in their curves, such as all the second steps.
// The sum is exact, so it doesn't depend on the order that the curves arrive in.
pub data Onsets { count: Int = 0, sum_of_units: i128 = 0 }

pub type Tally {
  pub readonly curves: Int = 0,
  pub readonly steps: Int = 0,
  pub readonly onsets: List<Onsets> = [],
}
  // Every step that's counted has its onset in one average.
  claim @steps == @onsets.sum(onsets => onsets.count)

  // No average has more onsets than there are curves, or none at all.
  claim @curves >= 0 and every onsets in @onsets { 1 <= onsets.count <= @curves }

pub fn Onsets.average(self) -> Degrees {
  require @count > 0

  Degrees.units(Int(@sum_of_units / @count))
}

// `after` is `before` with all of one more curve in it, and nothing else.
spec fn adds_curve(before: Tally, found: [Step], after: Tally) -> Bool {
  after.curves == before.curves + 1
    and after.steps == before.steps + found.size
    and after.onsets.size == max(before.onsets.size, found.size)
    and every place, onsets in after.onsets {
      adds_onset(before.onsets.get(place) else Onsets {}, found.get(place), onsets)
    }
}

spec fn adds_onset(before: Onsets, found: Step?, after: Onsets) -> Bool {
  step = found else return after == before
  after.count == before.count + 1 and after.sum_of_units == before.sum_of_units + step.onset.units
}

fn Tally.add_curve(edit self, found: [Step]) {
  claim adds_curve(old self, found, self)

  @curves += 1
  for place, step in found {
    if place == @onsets.size { @onsets.push(Onsets {}) }
    @onsets[place].count += 1
    @onsets[place].sum_of_units += step.onset.units
    @steps += 1
  }
}

pub type Tallies { pub readonly by_material: Map<Text, Tally> = Map() }

pub fn Tallies.new() -> Tallies { Tallies {} }

pub fn Tallies.snapshot(self) -> Tallies { self }

// A material that has had no curves has an empty tally.
pub fn Tallies.tally_of(self, material: Str) -> Tally { @by_material.get(material) else Tally {} }

pub fn Tallies.add_curve(edit self, material: Str, found: [Step]) {
  claim adds_curve((old self).tally_of(material), found, @tally_of(material))

  // No other material's tally changes.
  claim every other: Text {
    other == material or @by_material.get(other) == (old @by_material).get(other)
  }

  @by_material.get_or_insert(material, Tally {}).add_curve(found)
}
