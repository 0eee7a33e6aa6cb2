// What --from and --to do. A bad reading on an end of the range is in bad_ends.tests.
import server/scenarios { CommandResult, run_command, write_file }
import ./curve { Amount }
import ./main { run_unsmoothed, with_tool }
import ./printouts { results_in, rows_of, saved_printout }
import ./run_file { parse }
import ./sample_curves { readings_at }
import ./sample_runs { run_of }

pub const middle = Range { from: 100, to: 200 }

// Which readings are measured.

test "a range keeps the last reading at its start, all those at its end, and none beyond them" {
  points = readings_at([19.999999999, 20, 20, 25, 30, 30, 30.000000001])
  cut = Range { from: 20, to: 30 }.cut(points)
  expect cut.curve.points == readings_at([20, 25, 30, 30]) and cut.first == 2 and cut.last == 5
  expect Range {}.cut(readings_at([-273.15, 0, 1_000_000])).curve.points.size == 3
}

test "an end that's written as it is in the file takes in that reading" with scenarios {
  (from, to) = each(
    ("100.1", "600.1"),
    ("-0.000000001", "999999.999999999"),
    ("25.300000000000004", "525.2999999999999"),
  )
  with_tool(() => {
    write_file("edge/a", run_of("-50,20 {from},10 {to},9 1e6,1"))
    expect rows_of("Steps", run_command("edge --from {from} --to {to}").stdout)
      == ["a M total 1.000 10.00"]
  })
}

test "the widest range changes nothing" with scenarios {
  options = each("--from -273.15", "--to 1e6", "--from -273.15 --to 1000000")
  with_tool(() => {
    write_file("runs/c.csv", run_of("-273.15,11 0,10 999999,9 1e6,8"))
    result = run_command("runs --jobs 1 {options}")
    expect result.exit_code == 0 and result == run_command("runs --jobs 1")
  })
}

test "--from puts a damp run's losses on a dry basis" with scenarios {
  runs: List<Text> = [
    run_of("25,10 150,10 300,10 320,6 650,6", "Resin"),
    run_of("25,10 60,10 80,9 150,9 300,9 320,5.4 650,5.4", "Resin"),  // It dries to 9 mg first.
    run_of("25,10 150,10 300,10 320,6 650,6", "Resin"),
  ]

  printed = run_unsmoothed(runs, "--from 150")
  expect rows_of("Steps", printed) == [
    "a.csv Resin 1 300.0 320.0 4.000 40.00",
    "a.csv Resin total 4.000 40.00",
    "b.csv Resin 1 300.0 320.0 3.6000 40.00",
    "b.csv Resin total 3.6000 40.00",
    "c.csv Resin 1 300.0 320.0 4.000 40.00",
    "c.csv Resin total 4.000 40.00",
  ]
  expect printed == saved_printout("range-dry-basis")
}

test "--to hides a long run's later steps and gains" with scenarios {
  runs: List<Text> = [
    run_of("25,10 300,10 320,6 525,6", "Rubber"),
    run_of("25,10 300,10 320,6 525,6 600,6.5 700,6.5 720,3 1025,3", "Rubber"),  // This one goes on.
    run_of("25,10 300,10 320,6 525,6", "Rubber"),
  ]

  printed = run_unsmoothed(runs, "--to 525")
  expect results_in(printed) == ["a.csv: 1 step", "b.csv: 1 step", "c.csv: 1 step"]
  expect rows_of("To check", printed) == []
  expect printed == saved_printout("range-to")
}

test "a range may start below zero, where a half rounds away from zero" with scenarios {
  runs: List<Text> = [
    run_of("-100,11 -50,10 -10,10 10,8 50,8", "Ice"),
    run_of("-100,12 -50,10 -10.1,10 9.9,8 50,8", "Ice"),
  ]

  printed = run_unsmoothed(runs, "--from -50")
  expect rows_of("Materials", printed) == ["Ice 2 2 -10.1 (2)"]
  expect printed == saved_printout("range-below-zero")
}

test "a run spans a group only if its readings in the range do" with scenarios {
  runs: List<Text> = [
    run_of("25,10 150,10 300,10 320,6 650,6", "Resin"),
    run_of("25,10 150,10 300,10 320,6 650,6", "Resin"),
    run_of("25,10 350,6 650,6", "Resin"),  // In the range, it starts at 350 °C.
    run_of("25,10 150,10 650,10", "Resin"),
  ]

  printed = run_unsmoothed(runs, "--from 150")
  expect rows_of("To check", printed) == ["d.csv no step near 300.0 °C"]
  expect printed == saved_printout("range-spans-group")
}

// Holds at the ends of the range.

test "a hold at absolute zero counts whole, unless the range is told to start there" {
  points = readings_at([-273.15, -273.15, 0])
  expect Range {}.cut(points).curve.points == points
  expect Range { from: -273.15 }.cut(points).curve.points == points[1..]
}

test "a range takes in a reading at --from, and a whole hold at --to" with scenarios {
  runs: List<Text> = [
    run_of("25,30 100,21 100.1,20 300.1,20 320.1,15 600.1,15 600.1,14 600.2,13 900,5", "Clay"),
  ]

  printed = run_unsmoothed(runs, "--from 100.1 --to 600.1")
  expect rows_of("Steps", printed)
    == ["a.csv Clay 1 300.1 320.1 5.000 25.00", "a.csv Clay total 6.000 30.00"]
  expect printed == saved_printout("range-hold-at-to")
}

test "--from at a hold starts at the hold's last reading" with scenarios {
  runs: List<Text> = [
    run_of("25,10 150,10 150,9.4 150,9 300,9 320,5.4 650,5.4", "Resin"),
    run_of("150,0 150,9 300,9 320,5.4 650,5.4", "Resin"),
    run_of("25,10 150,9 300,9 320,5.4 650,5.4", "Resin"),
  ]

  printed = run_unsmoothed(runs, "--from 150")
  expect rows_of("Steps", printed) == [
    "a.csv Resin 1 300.0 320.0 3.6000 40.00",
    "a.csv Resin total 3.6000 40.00",
    "b.csv Resin 1 300.0 320.0 3.6000 40.00",
    "b.csv Resin total 3.6000 40.00",
    "c.csv Resin 1 300.0 320.0 3.6000 40.00",
    "c.csv Resin total 3.6000 40.00",
  ]
  expect printed == saved_printout("range-hold-at-from")
}

type Few = Int where 0 <= it <= 4

// This is in fives of °C, so that readings often fall just on an end of the range.
type Fives = Int where -12 <= it <= 40

// This is in tenths of a mg, of 10 mg or more.
type Moisture = List<Few> where it.size <= 5

test "however a run dries during a hold at --from, its losses are on the dry basis" (
  moisture: Moisture,
  hold: Fives,
  starts_cooler: Bool,
) with scenarios {
  held = List.filled_by(moisture.size + 1, at => {
    "{5 * hold},{10 + Amount(0.1) * moisture[at..].sum()}"
  })

  rows = "{if starts_cooler { "-100,13 " } else { "" }}{held.join(" ")} 300,10 320,6 600,6"
  with_tool(() => {
    write_file("held/a", run_of(rows))
    write_file("dry/a", run_of("{5 * hold},10 300,10 320,6 600,6"))
    result = run_command("held --from {5 * hold}")
    expect result == run_command("dry")
      and rows_of("Steps", result.stdout)[1] == "a M total 4.000 40.00"
  })
}

// Runs that are rejected.

test "a range needs two different temperatures, of a run that heats" {
  range = Range { from: 20, to: 30 }
  expect range.cut(readings_at([10, 40])) fails TooFewReadings {}
  expect range.cut(readings_at([10, 20, 40])) fails TooFewReadings {}
  expect range.cut(readings_at([10, 25, 25, 40])) fails TooFewReadings {}
  expect range.cut(readings_at([10, 10])) fails Fault.never_heats
}

test "either end of the range works alone, even where it leaves nothing" with scenarios {
  option = each("--from 1000000", "--to -273.15")
  with_tool(() => {
    expect rows_of("Rejected", run_command("runs {option}").stdout)
      == ["a.csv too few readings in the range", "b.csv too few readings in the range"]
  })
}

test "a run that heats needs two different temperatures in the range" with scenarios {
  runs: List<Text> = [
    run_of("25,10 150,10 300,10 320,6 650,6", "Resin"),
    run_of("25,10 140,9", "Resin"),               // It ends below the range.
    run_of("25,10 150,10 150,9 700,5", "Resin"),  // It only has 150 °C there.
    run_of("25,10 25,9", "Resin"),
  ]

  printed = run_unsmoothed(runs, "--from 150 --to 650", exit_code: 1)
  expect results_in(printed) == [
    "a.csv: 1 step",
    "b.csv: rejected: too few readings in the range",
    "c.csv: rejected: too few readings in the range",
    "d.csv: rejected: the temperature never rises",
  ]
  expect printed == saved_printout("range-too-few")
}

test "a fall in temperature or a bad row rejects a run, even outside the range" {
  expect parse(run_of("25,10 24,10 100,10 200,9"), middle) fails :cools(1, 4)
  expect parse(run_of("25,10 100,10 99,10 200,9"), middle) fails :cools(2, 5)
  expect parse(run_of("25,10 100,10 200,9 300,9 250,9"), middle) fails :cools(4, 7)
  expect parse(run_of("25,x 100,10 200,9"), middle) fails :bad_mass(3)
  expect parse(run_of("100,10 200,9 300,x"), middle) fails :bad_mass(5)
}

test "too few readings in the range comes after a faulty row, and before a bad first mass" {
  expect parse(run_of("25,10 30,10 35,x"), middle) fails :bad_mass(5)
  expect parse(run_of("25,10 30,10 29,10"), middle) fails :cools(2, 5)
  expect parse(run_of("25,0 100,0"), middle) fails :too_few_in_range
}

test "only the first mass in the range has to be above zero" {
  expect parse(run_of("25,0 100,10 200,9"), middle).curve.total_loss() == 1
  expect parse(run_of("25,10 100,0 200,9"), middle) fails :no_starting_mass
}

test "a hold at the range's start is still checked, and its last reading is the range's first" {
  expect parse(run_of("100,10 100,x 100,9 200,8"), middle) fails :bad_mass(4)
  expect parse(run_of("100,10 100,9 105,10 200,8"), middle) fails :first_too_light(4)
}

test "spikes and bad ends are judged in the range, and bad rows anywhere" with scenarios {
  runs: List<Text> = [
    run_of("25,0 30,10 35,20 40,10 150,10 195,10 200,1 205,10 300,10 320,6 650,6 655,9", "Resin"),
    run_of("25,10 100,10 150,9 155,10 300,10 320,6 650,6", "Resin"),
    run_of("25,10 150,10 300,10 320,6 650,6 700,over", "Resin"),
  ]

  printed = run_unsmoothed(runs, "--from 150 --to 650", exit_code: 1)
  expect results_in(printed) == [
    "a.csv: 1 step, 1 reading left out",
    "b.csv: rejected: the first reading is too light (line 5)",
    "c.csv: rejected: line 8: the mass isn't a number from -1e9 to 1e9",
  ]
  expect printed == saved_printout("range-bad-readings")
}

// All of the rules at once, against cutting the rows out by hand.

// The next reading is `rise` tens of °C hotter, or fives if it's close, and `lost` tenths of a mg
// lighter. This one is off by `fault` mg.
data Reading { rise: Few, is_close: Bool, lost: Few, fault: Glitch? }
type Glitch = Int where -12 <= it <= 12
type Runs = List<List<Reading>> where 1 <= it.size <= 3

// Returns the temperature and the mass in each row of a run that heats up from -50 °C.
fn rows_from(readings: [Reading]) -> List<(Int, Amount)> {
  var rows = List<(Int, Amount)>(), temperature = -50, mass = Amount(10)
  for reading in readings {
    rows.push((temperature, mass + Amount(reading.fault else 0)))
    temperature += reading.rise * if reading.is_close { 5 } else { 10 }
    mass -= Amount(0.1) * reading.lost
  }

  rows + [(temperature, mass), (temperature + 5, mass)]
}

// Whether the first of the rows that are `inside` is a high spike, or the last is a low one.
fn has_spike_on_end(rows: [(Int, Amount)], inside: [Int]) -> Bool {
  (some(first), some(last)) = (inside.first(), inside.last()) else return false
  [(first, 1), (last, -1)].any(((at, sign)) => [at - 1, at + 1].all(beside => {
    (temperature, mass) = rows.get(beside) else return false
    (temperature - rows[at].0).abs() <= 10 and (rows[at].1 - mass) * sign * 50 > rows[first].1
  }))
}

test "a range gives the same answers as cutting the other rows out of every file" (
  runs: Runs,
  from: Fives?,
  to: Fives?,
) with scenarios {
  var options = ""
  if from is some(fives) { options += " --from {5 * fives}" }
  if to is some(fives) { options += " --to {5 * fives}" }
  (low, high) = (5 * (from else -50), 5 * (to else 200_000))

  with_tool(() => {
    for index, readings in runs {
      rows = rows_from(readings)
      texts = rows.map(((temperature, mass)) => "{temperature},{mass}")

      // Whatever was lost during a hold at --from is cut too.
      start = rows.find_last_where(row => row.0 == low) else 0
      indexes = List.filled_by(rows.size, at => at)
      inside = indexes.filter(at => at >= start and low <= rows[at].0 <= high)

      // Cutting would hide a spike on an end, so such a run is tried alone, and is blank here.
      if low < high and has_spike_on_end(rows, inside) {
        write_file("spiked/a", run_of(texts.join(" ")))
        expect run_command("spiked --jobs 1{options}").exit_code == 1
        for folder in ["whole", "cut"] { write_file("{folder}/{index}", "") }
        continue
      }

      // A row that's cut leaves a blank line, so the others keep their numbers.
      kept = indexes.map(at => if inside.has(at) { texts[at] } else { "" })
      write_file("whole/{index}", run_of(texts.join(" ")))
      write_file("cut/{index}", run_of(kept.join(" ")))
    }

    result = run_command("whole --jobs 1{options}")
    if low >= high {
      expect result.exit_code == 2 and result.stdout == ""
      return
    }

    by_hand = run_command("cut --jobs 1")
    stdout = by_hand.stdout.replace("the temperature never rises", "too few readings in the range")
    expect result == CommandResult { ..by_hand, stdout }
  })
}
