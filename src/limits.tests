// Some of the known limits in README.md. If a change mends one, take it out of both places.
import server/scenarios
import ./curve { Curve }
import ./main { run_on_files, run_unsmoothed }
import ./printouts { results_in, rows_of, saved_printout }
import ./sample_curves { point_at }
import ./sample_runs { run_of }
import ./steps { Settings, find, usual }

test "a backup counts again, some odd files hide a step, and a stray quote rejects a run"
    with scenarios {
  good = run_of("25,10 300,10 320,6 525,6", "A")
  small_gain = run_of("25,100 100,101.9 400,101.9 420,99.4 525,99.4", "B")
  ditto_marks = "# material: C\ntemperature,mass,note\n25,10,ok\n300,10,\"\n320,6,\"\n525,6,ok\n"
  wild_temperature = run_of("25,10 300,10 320,6 525,6 999999,6", "D")
  stray_quote = "# material: E\ntemperature,mass,note\n25,10,1/2\" pan\n525,6,ok\n"
  files: List<(Text, Text)> = [
    ("a.csv", good),
    ("a.csv~", good),
    ("b.csv", small_gain),
    ("c.csv", ditto_marks),
    ("d.csv", wild_temperature),
    ("e.csv", stray_quote),
  ]

  printed = run_on_files(files, "--window 0", exit_code: 1)
  expect results_in(printed) == [
    "a.csv: 1 step",
    "a.csv~: 1 step",
    "b.csv: 0 steps",
    "c.csv: 0 steps",
    "d.csv: 0 steps",
    "e.csv: rejected: line 3: an unquoted cell contains a quote",
  ]
  expect rows_of("To check", printed) == []
  expect printed == saved_printout("limits")
}

test "a file that's cut off inside its last mass counts as whole" with scenarios {
  whole = run_of("25,100 300,100 320,60 595,60 600,60")
  printed = run_unsmoothed([whole.trim_suffix("0\n")])
  expect rows_of("Steps", printed).last() == "a.csv M total 94.00 94.00"
}

test "a slow wobble of 0.1% on a sloping plateau makes steps of 2%" {
  wobbly = Curve(List.filled_by(776, at => {
    degrees = F64(25 + at)
    lost = 2.0 * (degrees - 300.0).clamp(0.0, 20.0) + 0.02 * max(degrees - 320.0, 0.0)
    point_at(degrees, 100.0 - lost + 0.1 * (degrees * 3.6).to_radians().sin())
  }))

  expect find(wobbly, usual).map(step => F64(step.loss).round()) == [40.0, 2.0, 2.0, 2.0, 2.0]
}

test "four equal sudden drops pass for ticks, which a high minimum can merge" {
  stairs = Curve(List.filled_by(600, degrees => {
    point_at(F64(degrees), 100.0 - 2.0 * F64(((degrees - 50) / 20).clamp(0, 4)))
  }))

  expect find(stairs, usual).size == 4
  expect find(stairs, Settings { ..usual, min_loss: 5 }).size == 1
}
