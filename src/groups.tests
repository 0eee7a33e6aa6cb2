import server/scenarios { run_command }
import ./clusters { Onset, Place }
import ./main { run_unsmoothed, with_tool }
import ./plain_groups
import ./printouts { rows_of, saved_printout }
import ./sample_runs { run_of }

fn groups_of(curves: [List<Onset>], max_gap: MaxGap = 25.0) -> List<Group> {
  var sorted = List<Cluster>()
  for onsets in curves { clusters.add_curve(edit sorted, onsets) }
  find(sorted, max_gap)
}

// Returns each group's average onset and its size.
fn averages(curves: [List<Onset>], max_gap: MaxGap = 25.0) -> Text {
  groups_of(curves, max_gap).map(group => "{group.average} ({group.size})").join(", ")
}

test "an extra early step doesn't move the later ones into other groups" {
  expect averages([[60, 160, 470], [160, 470.5], [], [468.5]]) == "60.0 (1), 160.0 (2), 469.7 (3)"
  expect averages([[], []]) == ""
}

test "only a gap that's more than the limit cuts the list" {
  expect averages([[300], [350], [325], [375.1]]) == "325.0 (3), 375.1 (1)"
  expect averages([[300], [300], [300.1]], 0.0) == "300.0 (2), 300.1 (1)"
  expect averages([[300], [300.3]], 0.3) == "300.2 (2)"
  expect averages([[300], [300.3]], 0.299) == "300.0 (1), 300.3 (1)"
  expect averages([[-273.2], [1_000_000]], 1e300) == "499863.4 (2)"
}

test "a piece is cut where it divides the most curves, then at the widest gap, then the coolest" {
  expect averages([[300, 316], [310, 318]]) == "305.0 (2), 317.0 (2)"
  expect averages([[300, 320], [309]]) == "304.5 (2), 320.0 (1)"
  expect averages([[300, 320], [310]]) == "300.0 (1), 315.0 (2)"
}

test "steps at one onset are only cut apart between their numbers" {
  expect averages([[300, 300], [300, 300], [300]]) == "300.0 (3), 300.0 (2)"
}

test "close steps whose onsets overlap between runs make extra groups" {
  expect averages([[300, 310], [312, 322]]) == "300.0 (1), 311.0 (2), 322.0 (1)"
}

test "an average's half rounds away from zero, as the Steps table's does" {
  expect averages([[-10], [-10.1], [100], [100.1]]) == "-10.1 (2), 100.1 (2)"
}

// These are in tenths, and so few that onsets and gaps often tie.
type Crowded = Int where -4 <= it <= 20
type Gap = Int where 0 <= it <= 8
type Steps = List<Crowded> where it.size <= 6

test "the groups agree with a plain model's" (drawn: List<Steps>, gap: Gap) {
  curves = drawn.map(steps => steps.map(onset => Int(onset)).sorted())
  found = groups_of(
    curves.map(onsets => onsets.map(onset => Onset(Tenths.units(onset)))),
    F64(gap) / 10.0,
  )

  expected = plain_groups.groups_of(curves, gap)
  expect found.size == expected.size
  for index, group in found {
    steps = expected[index]
    places = steps.map(step => Place { onset: Tenths.units(step.onset), number: step.number })
    expect group.span == Span { first: places[0], last: places[places.size - 1] }
    expect group.size == steps.size and group.average.units == plain_groups.average_of(steps)
  }
}

// The same rules, through the whole command.

test "--match sets how far apart a group's neighboring onsets may be" with scenarios {
  with_tool(() => {
    expect rows_of("Materials", run_command("runs --match 20").stdout)
      == ["Gypsum 2 3 110.0 (2), 600.0 (1)"]

    apart = run_command("runs --match 19.99")
    expect rows_of("Materials", apart.stdout) == ["Gypsum 2 3 100.0 (1), 120.0 (1), 600.0 (1)"]
    expect apart.stdout.contains("2 curves, 3 steps, average onsets 100.0, 120.0, 600.0 °C\n")
  })
}

test "onsets that are each within --match of the next are one group" with scenarios {
  runs: List<Text> = [
    run_of("25,10 300,10 310,6 1025,6"),
    run_of("25,10 350,10 360,6 1025,6"),
    run_of("25,10 325,10 335,6 1025,6"),      // This joins the first two.
    run_of("25,10 375.5,10 385.5,6 1025,6"),  // This is 25.5 °C from the next.
  ]

  printed = run_unsmoothed(runs)
  expect rows_of("Materials", printed) == ["M 4 4 325.0 (3), 375.5 (1)"]
  expect printed == saved_printout("groups-chain")
}

test "a wider --match joins groups, and a quoted comment takes in its later cells" with scenarios {
  runs: List<Text> = [
    run_of("25,10 300,10 310,6 1025,6"),
    run_of("25,10 350,10 360,6 1025,6"),
    run_of("25,10 325,10 335,6 1025,6"),
    run_of("25,10 375.5,10 385.5,6 1025,6"),
    "\"# material: Nylon 6\",6\ntemperature,mass\n25,10\n400,10\n410,1\n1025,1\n",
    "\"# material: Nylon 6\",\"6\",,\ntemperature,mass\n25,10\n402,10\n412,1\n1025,1\n",
  ]

  printed = run_unsmoothed(runs, "--match 25.5")
  expect rows_of("Materials", printed) == ["M 4 4 337.6 (4)", "Nylon 6,6 2 2 401.0 (2)"]
  expect printed == saved_printout("groups-wider-match")
}

test "two close steps of one curve are never in one group" with scenarios {
  runs: List<Text> = [
    run_of("25,10 300,10 302,9 316,9 318,8 1025,8"),
    run_of("25,10 310,10 312,9 318,9 320,8 1025,8"),
    run_of("25,10 300,10 302,9 320,9 322,8 1025,8", "N"),
    run_of("25,10 310,10 312,9 1025,9", "N"),
    run_of("25,10 300,10 302,9 320,9 322,8 1025,8", "P"),
    run_of("25,10 309,10 311,9 1025,9", "P"),
  ]

  printed = run_unsmoothed(runs)
  expect rows_of("Materials", printed)
    == ["M 2 4 305.0 (2), 317.0 (2)", "N 2 3 300.0 (1), 315.0 (2)", "P 2 3 304.5 (2), 320.0 (1)"]
  expect printed == saved_printout("groups-close-steps")
}
