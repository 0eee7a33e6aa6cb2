import ./clusters { Cluster, Place }
import ./curve { Temperature }
import ./groups

fn step_at(onset: Onset, loss: Share = 4000) -> PrintedStep {
  PrintedStep { place: Place { onset, number: 1 }, loss }
}

fn run_with(
  steps: [PrintedStep],
  coolest: Temperature = 25,
  hottest: Temperature = 1025,
) -> PrintedCurve {
  PrintedCurve { steps, other_loss: 0, gain: 0, coolest, hottest }
}

// Returns each curve's reasons.
fn reasons_among(curves: [PrintedCurve]) -> List<List<Reason>> {
  var sorted = List<Cluster>()
  for each in curves {
    clusters.add_curve(edit sorted, each.steps.map(step => step.place.onset))
  }

  material = Summary.of(curves, groups.find(sorted, 25.0))
  curves.map(each => reasons(each, material))
}

test "a step is only extra if fewer curves have it than lack it" {
  (damp, dry) = (run_with([step_at(60)]), run_with([]))
  expect reasons_among([damp, dry]) == [[], [:no_step(60)]]
  expect reasons_among([damp, dry, dry]) == [[:extra_step(step_at(60))], [], []]
}

test "an extra step isn't also judged by its onset or its loss" {
  (first, second, dry) = (step_at(60, 100), step_at(80, 900), run_with([]))
  expect reasons_among([run_with([first]), run_with([second]), dry, dry, dry])
    == [[:extra_step(first)], [:extra_step(second)], [], [], []]
}

test "a run only lacks a group whose average onset it reached" {
  whole = run_with([step_at(300)])
  expect reasons_among([whole, run_with([], 300, 400)])[1] == [:no_step(300)]
  expect reasons_among([whole, run_with([], 25, 300)])[1] == [:no_step(300)]

  partial = each(run_with([], 300.000000001, 400), run_with([], 25, 299.999999999))
  expect reasons_among([whole, partial, partial]) == [[], [], []]
}

test "a curve may be just 10 °C and 2 points from a median, on either side" {
  (usual, side) = (run_with([step_at(300)]), each(-1, 1))
  edge = run_with([step_at(300 + Tenths(10) * side, 4000 + 200 * side)])
  expect reasons_among([usual, usual, edge]) == [[], [], []]

  step = step_at(300 + Tenths(10.1) * side, 4000 + 201 * side)
  expect reasons_among([usual, usual, run_with([step])])[2]
    == [:odd_onset(step, 300), :odd_loss(step, 4000)]
}

test "the loss in no step may be just 2 points from the material's median" {
  curves =
    [500, 500, 300, 700, 299, 701].map(loss => PrintedCurve { ..run_with([]), other_loss: loss })
  expect reasons_among(curves)
    == [[], [], [], [], [:odd_other_loss(299, 500)], [:odd_other_loss(701, 500)]]
}
