import ./clusters { Onset, Place }
import ./plain_groups

fn groups_of(curves: [List<Onset>], max_gap: MaxGap = 25.0) -> List<Group> {
  var sorted = List<Cluster>()
  for onsets in curves { clusters.add_curve(edit sorted, onsets) }
  find(sorted, max_gap)
}

// Returns each group's average onset and its size.
fn averages(curves: [List<Onset>], max_gap: MaxGap = 25.0) -> Text {
  groups_of(curves, max_gap).map(group => "{group.average} ({group.size})").join(", ")
}

test "an extra early step doesn't move the later ones into other groups" {
  expect averages([[60, 160, 470], [160, 470.5], [], [468.5]]) == "60.0 (1), 160.0 (2), 469.7 (3)"
  expect averages([[], []]) == ""
}

test "only a gap that's more than the limit cuts the list" {
  expect averages([[300], [350], [325], [375.1]]) == "325.0 (3), 375.1 (1)"
  expect averages([[300], [300], [300.1]], 0.0) == "300.0 (2), 300.1 (1)"
  expect averages([[300], [300.3]], 0.3) == "300.2 (2)"
  expect averages([[300], [300.3]], 0.299) == "300.0 (1), 300.3 (1)"
  expect averages([[-273.2], [1_000_000]], 1e300) == "499863.4 (2)"
}

test "a piece is cut where it divides the most curves, then at the widest gap, then the coolest" {
  expect averages([[300, 316], [310, 318]]) == "305.0 (2), 317.0 (2)"
  expect averages([[300, 320], [309]]) == "304.5 (2), 320.0 (1)"
  expect averages([[300, 320], [310]]) == "300.0 (1), 315.0 (2)"
}

test "steps at one onset are only cut apart between their numbers" {
  expect averages([[300, 300], [300, 300], [300]]) == "300.0 (3), 300.0 (2)"
}

test "close steps whose onsets overlap between runs make extra groups" {
  expect averages([[300, 310], [312, 322]]) == "300.0 (1), 311.0 (2), 322.0 (1)"
}

test "an average's half rounds away from zero, as the Steps table's does" {
  expect averages([[-10], [-10.1], [100], [100.1]]) == "-10.1 (2), 100.1 (2)"
}

// These are in tenths, and so few that onsets and gaps often tie.
type Crowded = Int where -4 <= it <= 20
type Gap = Int where 0 <= it <= 8
type Steps = List<Crowded> where it.size <= 6

test "the groups agree with a plain model's" (drawn: List<Steps>, gap: Gap) {
  curves = drawn.map(steps => steps.map(onset => Int(onset)).sorted())
  found = groups_of(
    curves.map(onsets => onsets.map(onset => Onset(Tenths.units(onset)))),
    F64(gap) / 10.0,
  )

  expected = plain_groups.groups_of(curves, gap)
  expect found.size == expected.size
  for index, group in found {
    steps = expected[index]
    places = steps.map(step => Place { onset: Tenths.units(step.onset), number: step.number })
    expect group.span == Span { first: places[0], last: places[places.size - 1] }
    expect group.size == steps.size and group.average.units == plain_groups.average_of(steps)
  }
}
