// A bad first or last reading would change the starting mass or the total, so it rejects its run.
import server/scenarios
import ./curve { Amount }
import ./main { run_unsmoothed }
import ./printouts { results_in, saved_printout }
import ./range { Range, middle }
import ./run_file { parse, why_rejected }
import ./sample_runs { run_of }

// A first reading that's too light, or a last one that's too heavy.

test "a run with a bad first or last reading is rejected, once its spikes are left out"
    with scenarios {
  runs: List<Text> = [
    run_of("25,10 300,10 320,6 1020,6 1025,10"),
    run_of("25,9 35,10 300,10 320,6 1020,6 1025,10"),               // Both ends are bad.
    run_of("25,10 300,10 320,6 1020,6 1025,6.2"),                   // This is just 2% heavy.
    run_of("25,10 30,15 35,10 300,10 320,6 1015,6 1020,0 1025,6"),  // These are spikes.
  ]

  printed = run_unsmoothed(runs, exit_code: 1)
  expect results_in(printed) == [
    "a.csv: rejected: the last reading is too heavy (line 7)",
    "b.csv: rejected: the first reading is too light (line 3)",
    "c.csv: 1 step",
    "d.csv: 1 step, 2 readings left out",
  ]
  expect printed == saved_printout("ends-bad")
}

test "an end reading is judged against the nearest one that isn't a spike" {
  expect parse(run_of("25,9 30,0 35,10 900,6")) fails :first_too_light(3)
  expect parse(run_of("25,10 890,6 895,20\n\n900,7")) fails :last_too_heavy(7)
  expect parse(run_of("25,9 30,0 36,10 900,6")).left_out == 1
}

test "a bad reading at an end of the range isn't left out, and is reported with the file's line" {
  expect parse(run_of("95,10\n\n100,9 105,10 200,8"), middle) fails :first_too_light(5)
  expect parse(run_of("25,10 100,10 195,8 200,9 205,8"), middle) fails :last_too_heavy(6)
}

test "every other reason comes before a bad end reading" {
  expect parse(run_of("25,5 30,10 29,10")) fails :cools(2, 5)
  expect parse(run_of("25,5 30,10 35,x")) fails :bad_mass(5)
  expect parse(run_of("25,5 25,10")) fails :never_heats
  expect parse(run_of("25,0 30,10")) fails :no_starting_mass
}

// This is in hundredths of a mg.
type EndMass = Int where 1 <= it <= 1200
type Gap = Int where 0 <= it <= 12

test "a run is only counted if neither end reading hides more than 2% of its loss" (
  first: (EndMass, Gap),
  last: (EndMass, Gap),
) {
  rows = "{50 - first.1},{Amount(0.01) * first.0} 50,10 300,10 "
    + "320,6 900,6 {900 + last.1},{Amount(0.01) * last.0}"

  // A reading that's over 10 °C from the next can't be told from a real gain.
  expected = if first.1 <= 10 and 50 * (1000 - first.0) > first.0 {
    "the first reading is too light (line 3)"
  } else if last.1 <= 10 and 50 * (last.0 - 600) > first.0 {
    "the last reading is too heavy (line 8)"
  } else {
    "accepted"
  }

  expect why_rejected(run_of(rows)) == expected
}

// A spike on an end of the range.

test "a spike on either end of the range rejects the run" with scenarios {
  runs: List<Text> = [
    run_of("25,10 145,10 150,15 155,10 300,10 320,6 650,6", "Resin"),
    run_of("25,10 150,10 300,10 320,6 645,6 650,1 655,6", "Resin"),
    run_of("25,10 145,10 150,15 155,10 300,10 320,6 645,6 650,1 655,6", "Resin"),
    run_of("25,10 150,10 300,10 320,6 650,6", "Resin"),
  ]

  printed = run_unsmoothed(runs, "--from 150 --to 650", exit_code: 1)
  expect results_in(printed) == [
    "a.csv: rejected: the first reading is too heavy (line 5)",
    "b.csv: rejected: the last reading is too light (line 8)",
    "c.csv: rejected: the first reading is too heavy (line 5)",
    "d.csv: 1 step",
  ]
  expect printed == saved_printout("ends-spikes")
}

test "an end of the range is no spike unless it's over 2% from two close neighbors" with scenarios {
  runs: List<Text> = [
    // This is just 2% high.
    run_of("25,9.8 145,9.8 150,10 155,9.8 300,9.8 320,5.8 650,5.8", "Resin"),
    run_of("25,9.7 139,9.7 150,10 155,9.7 300,9.7 320,5.7 650,5.7", "Resin"),  // 139 °C is too far.
    run_of("25,11 145,10.3 150,10 155,9.7 300,9.7 320,5.7 650,5.7", "Resin"),  // It's on a slope.
  ]

  printed = run_unsmoothed(runs, "--from 150")
  expect results_in(printed) == ["a.csv: 1 step", "b.csv: 1 step", "c.csv: 1 step"]
  expect printed == saved_printout("ends-no-spikes")
}

test "at a hold, the range's first reading is judged by the one before it in the hold" {
  expect parse(run_of("25,10 100,9 100,10 105,9 200,8"), middle) fails :first_too_heavy(5)
  expect parse(run_of("95,9 100,11 100,10 105,9 200,8"), middle).curve.total_loss() == 2
}

test "a file's own first and last readings are never spikes" {
  expect parse(run_of("100,15 105,10 195,8 200,1"), middle).curve.total_loss() == 14
}

test "every other reason comes before a spike on an end of the range" {
  expect parse(run_of("95,10 100,15 105,10 200,8 199,8"), middle) fails :cools(4, 7)
  expect parse(run_of("95,10 100,15 105,10 200,8 300,x"), middle) fails :bad_mass(7)
  expect parse(run_of("95,10 100,15 105,10"), Range { from: 99, to: 101 }) fails :too_few_in_range
}

// Five readings in a row, at an end of the range: how far each is from the next in °C, and how many
// tenths of a mg it's off by. The middle one is the range's first or last.
type Stretch = [(Apart, Off); 5]
type Apart = Int where 8 <= it <= 11
type Off = Int where -4 <= it <= 4

fn readings_around(middle_at: Int, mass: Amount, stretch: Stretch) -> List<(Int, Amount)> {
  var temperature = middle_at - stretch[0].0 - stretch[1].0, readings = List<(Int, Amount)>()
  for (apart, off) in stretch {
    readings.push((temperature, mass + Amount(0.1) * off))
    temperature += apart
  }

  readings
}

// Whether a reading is over 2% of `whole` from two close neighbors: above them if `sign` is 1, and
// below them if it's -1.
fn stands_out(readings: [(Int, Amount)], at: Size, sign: Int, whole: Amount) -> Bool {
  [readings[at - 1], readings[at + 1]].all(((temperature, mass)) => {
    (temperature - readings[at].0).abs() <= 10 and (readings[at].1 - mass) * sign * 50 > whole
  })
}

test "a run is only counted if neither end of its range is a spike in the file" (
  start: Stretch,
  end: Stretch,
) {
  readings = readings_around(100, 10, start) + readings_around(200, 6, end)
  rows = readings.map(((temperature, mass)) => "{temperature},{mass}")
  why = why_rejected(run_of(rows.join(" ")), middle)

  // A run with just the readings in the range can only be too light first, or too heavy last.
  why_if_cut = why_rejected(run_of("\n\n{rows[2..8].join(" ")}"))

  expected = if why_if_cut.contains("first") {
    why_if_cut
  } else if stands_out(readings, 2, 1, readings[2].1) {
    "the first reading is too heavy (line 5)"
  } else if why_if_cut == "accepted" and stands_out(readings, 7, -1, readings[2].1) {
    "the last reading is too light (line 10)"
  } else {
    why_if_cut
  }

  expect why == expected
}
