// Which readings are spikes, and what leaving them out does to a run. A spike on an end of the
// range is in bad_ends.tests.
import server/scenarios { run_command, write_file }
import ./curve { Amount }
import ./main { run_unsmoothed, with_tool }
import ./printouts { final_tables_in, results_in, rows_of, saved_printout }
import ./sample_curves { evenly_spaced }
import ./sample_runs { run_of }

// Returns the masses that are kept, of readings that are 5 °C apart.
fn kept(masses: [Mass]) -> List<Mass> {
  leave_out(evenly_spaced(masses, 5)).points.map(point => point.mass)
}

test "a spike is judged by the starting mass, however little of that remains" {
  expect kept([100, 10, 10, 12, 10, 10]) == [100, 10, 10, 12, 10, 10]
  expect kept([100, 10, 10, 12.000000001, 10, 10]) == [100, 10, 10, 10, 10]
}

test "a sudden drop isn't a spike, and nor is a fault that lasts for two readings" {
  expect kept([100, 100, 50, 0, 0]) == [100, 100, 50, 0, 0]
  expect kept([100, 100, 0, 0, 100, 100]) == [100, 100, 0, 0, 100, 100]
}

test "spikes are judged by their neighbors as they were read, and only once" {
  expect kept([100, 100, 0, 100, 0, 100, 100]) == [100, 100, 100, 100]
  expect kept([100, 100, 50, 0, 100, 100]) == [100, 100, 50, 100, 100]
}

test "a spike is more than 2% from both its neighbors, which are within 10 °C" with scenarios {
  runs: List<Text> = [
    run_of("25,10 300,10 320,6 590,6 600,6.201 610,6 690,6 700,5.799 710,6 1025,6"),
    run_of("25,10 300,10 320,6 595,6 600,5.8 605,6 1025,6"),  // This is just 2% off.
    run_of("25,10 300,10 320,6 589,6 600,5.7 605,6 1025,6"),  // A neighbor is 11 °C away.
  ]

  printed = run_unsmoothed(runs)
  expect results_in(printed)
    == ["a.csv: 1 step, 2 readings left out", "b.csv: 1 step", "c.csv: 1 step"]
  expect printed == saved_printout("spikes-limits")
}

test "a bad reading doesn't split a step" with scenarios {
  runs: List<Text> = [run_of("25,10 300,10 308,9.6 310,0 312,9.4 314,9.3 320,9 1025,9")]
  printed = run_unsmoothed(runs)
  expect results_in(printed) == ["a.csv: 1 step, 1 reading left out"]
  expect rows_of("Steps", printed)
    == ["a.csv M 1 300.0 320.0 1.000 10.00", "a.csv M total 1.000 10.00"]
  expect printed == saved_printout("spikes-in-a-step")
}

test "a spike doesn't hide a fall in temperature, or move its index" with scenarios {
  runs: List<Text> = [
    run_of("25,10 30,10 35,0 40,10 39,10 300,10 320,6 1025,6"),
    run_of("25,10 30,10 29,0 35,10 300,10 320,6 1025,6"),
  ]

  printed = run_unsmoothed(runs, exit_code: 1)
  expect results_in(printed) == [
    "a.csv: rejected: temperature decreases at index 4 (line 7)",
    "b.csv: rejected: temperature decreases at index 2 (line 5)",
  ]
  expect printed == saved_printout("spikes-cooling")
}

// A reading that's off by this many µg, in a run of 10 mg. That's over 2% from any neighbor.
type Error = Int where 300 < it.abs() <= 20_000

// The slot's reading is off. Slots are three readings apart, so a good one is never between two.
type Slot = Int where 0 <= it < 33

test "a run with spikes anywhere has the tables of the run without those rows" (
  errors: Map<Slot, Error>,
) with scenarios {
  var spiked = List<Text>(), clean = List<Text>()
  for index in 0..100 {
    // It loses 0.1 mg at each reading from 100 to 200 °C, and again from 300 to 350 °C.
    mass = 10 - Amount(0.1) * ((index - 20).clamp(0, 20) + (index - 60).clamp(0, 10))
    error = if index % 3 == 1 { errors.get(index / 3) else 0 } else { 0 }
    spiked.push("{5 * index},{mass + Amount(0.001) * error}")
    if error == 0 { clean.push("{5 * index},{mass}") }
  }

  with_tool(() => {
    write_file("spiked/a.csv", run_of(spiked.join(" ")))
    write_file("clean/a.csv", run_of(clean.join(" ")))
    result = run_command("spiked")
    expect final_tables_in(result.stdout) == final_tables_in(run_command("clean").stdout)

    left_out = ", {errors.size.with_noun("reading", "readings")} left out"
    expect result.stdout.starts_with(
      "a.csv: 2 steps{if errors.is_empty() { "" } else { left_out }}."
    )
  })
}
