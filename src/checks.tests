import server/scenarios { run_command, write_file }
import ./clusters { Cluster, Place }
import ./curve { Temperature }
import ./groups
import ./main { run_unsmoothed, with_tool }
import ./printouts { rows_of, saved_printout }
import ./sample_runs { run_of }

fn step_at(onset: Onset, loss: Share = 4000) -> PrintedStep {
  PrintedStep { place: Place { onset, number: 1 }, loss }
}

fn run_with(
  steps: [PrintedStep],
  coolest: Temperature = 25,
  hottest: Temperature = 1025,
) -> PrintedCurve {
  PrintedCurve { steps, other_loss: 0, gain: 0, coolest, hottest }
}

// Returns each curve's reasons.
fn reasons_among(curves: [PrintedCurve]) -> List<List<Reason>> {
  var sorted = List<Cluster>()
  for each in curves {
    clusters.add_curve(edit sorted, each.steps.map(step => step.place.onset))
  }

  material = Summary.of(curves, groups.find(sorted, 25.0))
  curves.map(each => reasons(each, material))
}

test "a step is only extra if fewer curves have it than lack it" {
  (damp, dry) = (run_with([step_at(60)]), run_with([]))
  expect reasons_among([damp, dry]) == [[], [:no_step(60)]]
  expect reasons_among([damp, dry, dry]) == [[:extra_step(step_at(60))], [], []]
}

test "an extra step isn't also judged by its onset or its loss" {
  (first, second, dry) = (step_at(60, 100), step_at(80, 900), run_with([]))
  expect reasons_among([run_with([first]), run_with([second]), dry, dry, dry])
    == [[:extra_step(first)], [:extra_step(second)], [], [], []]
}

test "a run only lacks a group whose average onset it reached" {
  whole = run_with([step_at(300)])
  expect reasons_among([whole, run_with([], 300, 400)])[1] == [:no_step(300)]
  expect reasons_among([whole, run_with([], 25, 300)])[1] == [:no_step(300)]

  partial = each(run_with([], 300.000000001, 400), run_with([], 25, 299.999999999))
  expect reasons_among([whole, partial, partial]) == [[], [], []]
}

test "a curve may be just 10 °C and 2 points from a median, on either side" {
  (usual, side) = (run_with([step_at(300)]), each(-1, 1))
  edge = run_with([step_at(300 + Tenths(10) * side, 4000 + 200 * side)])
  expect reasons_among([usual, usual, edge]) == [[], [], []]

  step = step_at(300 + Tenths(10.1) * side, 4000 + 201 * side)
  expect reasons_among([usual, usual, run_with([step])])[2]
    == [:odd_onset(step, 300), :odd_loss(step, 4000)]
}

test "the loss in no step may be just 2 points from the material's median" {
  curves =
    [500, 500, 300, 700, 299, 701].map(loss => PrintedCurve { ..run_with([]), other_loss: loss })
  expect reasons_among(curves)
    == [[], [], [], [], [:odd_other_loss(299, 500)], [:odd_other_loss(701, 500)]]
}

// The same rules, and gains, through the whole command.

test "a damp run has an extra step, and the other steps are still matched" with scenarios {
  runs: List<Text> = [
    run_of(
      "25,10 60,10 70,9.8 160,9.8 170,8.6 470,8.6 480,6.7 725,6.7 735,3.7 1025,3.7",
      "Oxalate",
    ),
    run_of("25,10 160,10 170,8.77 470.5,8.77 480.5,6.87 725,6.87 735,3.87 1025,3.87", "Oxalate"),
    run_of("25,10 162,10 172,8.78 472,8.78 482,6.88 727,6.88 737,3.88 1025,3.88", "Oxalate"),
    run_of("25,10 468.5,10 478.5,8 729,8 739,4.85 1025,4.85", "Oxalate"),
  ]

  printed = run_unsmoothed(runs)
  expect rows_of("Materials", printed) == ["Oxalate 4 12 60.0 (1), 160.7 (3), 470.3 (4), 726.5 (4)"]
  expect rows_of("To check", printed)
    == ["a.csv extra step at 60.0 °C", "d.csv no step near 160.7 °C"]
  expect printed == saved_printout("checks-extra-step")
}

test "a run that stops early lacks nothing beyond its end" with scenarios {
  runs: List<Text> = [
    run_of("25,10 300,10 310,6 700,6 710,5 1025,5"),
    run_of("25,10 300,10 310,6 525,6"),
    run_of("25,10 300,10 310,6 525,6"),
    run_of("25,10 300,10 310,6 525,6 535,5 1025,5", "N"),
    run_of("25,10 300,10 310,6 525,6", "N"),  // It just reaches d.csv's second step.
  ]

  printed = run_unsmoothed(runs)
  expect rows_of("To check", printed) == ["e.csv no step near 525.0 °C"]
  expect printed == saved_printout("checks-short-run")
}

test "a step is listed if it's far from its group's median" with scenarios {
  runs: List<Text> = [
    run_of("25,10 300,10 310,6 1025,6"),
    run_of("25,10 310,10 320,5.8 1025,5.8"),  // This is just 10 °C and 2 points off.
    run_of("25,10 310.5,10 320.5,6.21 1025,6.21"),
    run_of("25,10 290,10 300,5.95 1025,5.95"),
  ]

  printed = run_unsmoothed(runs)
  expect rows_of("To check", printed) == [
    "c.csv step 1 starts at 310.5 °C, usually 300.0 °C",
    "c.csv step 1 loses 37.90%, usually 40.00%",
  ]
  expect printed == saved_printout("checks-far-from-median")
}

test "a loss in no step and a gain are reasons to check a curve" with scenarios {
  runs: List<Text> = [
    run_of("25,10 300,10 310,6 1025,6"),
    run_of("25,10 300,10 310,6 1025,6 1025,3"),
    run_of("25,10 300,10 310,6 1025,6 1025,5.8"),  // This is just 2 points off.
    run_of("25,10 300,10 310,6 1025,6"),
    run_of("25,10 300,10 320,9.2 600,9.2 700,10.2 1025,10.2", "Metal"),
  ]

  printed = run_unsmoothed(runs)
  expect rows_of("To check", printed)
    == ["b.csv loses 30.00% in no step, usually 0.00%", "e.csv gains 10.00%"]
  expect printed == saved_printout("checks-other-loss-and-gain")
}

test "a gain is listed if it's over 2.00% once rounded down, even in every curve" with scenarios {
  with_tool(() => {
    write_file("gains/a", run_of("25,10 300,10 320,6 600,6 700,6.200999 1025,6"))
    write_file("gains/b", run_of("25,10 300,10 320,6 600,6 700,6.1 800,6.201 1025,6"))
    write_file("gains/c", run_of("25,10 300,10 320,6 600,6 700,6.201 1025,6"))
    result = run_command("gains")
    expect result.exit_code == 0
    expect rows_of("To check", result.stdout) == ["b gains 2.01%", "c gains 2.01%"]
  })
}

test "a gain cuts the steps to what fits in the total, and is listed if it's large" with scenarios {
  runs: List<Text> = [
    run_of("0,100 200,100 300,80 600,80 700,90 1000,90", "A"),
    run_of("0,100 200,105 400,105 500,60 1000,60", "B"),
    run_of("0,100 50,100 100,98 150,98 250,99 500,99 600,30 1000,30", "Coal"),
  ]

  printed = run_unsmoothed(runs)
  expect rows_of("Steps", printed) == [
    "a.csv A 1 200.0 300.0 10.00 10.00",
    "a.csv A total 10.00 10.00",
    "b.csv B 1 400.0 500.0 40.00 40.00",
    "b.csv B total 40.00 40.00",
    "c.csv Coal 1 50.0 100.0 2.00 2.00",
    "c.csv Coal 2 500.0 600.0 68.00 68.00",
    "c.csv Coal total 70.00 70.00",
  ]
  expect rows_of("To check", printed) == ["a.csv gains 10.00%", "b.csv gains 5.00%"]
  expect printed == saved_printout("gains")
}
