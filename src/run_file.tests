// Reading a run. See also spreadsheets.tests, range.tests and bad_ends.tests.
import server/scenarios
import ./main { run_on_files, run_unsmoothed }
import ./printouts { results_in, rows_of, saved_printout }
import ./sample_runs { run_of }

pub fn why_rejected(text: Str, range: Range = Range {}) -> Text {
  _ = parse(text, range) catch problem { return problem.message() }
  "accepted"
}

// What a file may look like.

test "a run has a material and a curve" {
  run = parse(run_of("25,10 30.5,9.75", "Gypsum"))
  expect run.material == "Gypsum"
  expect run.curve.points
    == [Point { temperature: 25, mass: 10 }, Point { temperature: 30.5, mass: 9.75 }]
}

test "an export may have other comments and columns, spaces, CR LF and a byte-order mark" {
  run = parse(
    "\u{feff}# Operator: Ann\r\n\r\n#Material : PVC: batch 7 \r\n"
      + "Time, Mass ,Temperature\r\n0, 1e1 ,25\r\n\r\n1,\"9\",25.300000000000004"
  )
  expect run.material == "PVC: batch 7"
  expect run.curve.points
    == [Point { temperature: 25, mass: 10 }, Point { temperature: 25.3, mass: 9 }]
}

test "a material's name loses any kind of space around it, and nothing else" {
  run = parse("# material:\u{a0}Co  II\u{3000}\ntemperature,mass\n25,10\n30,9\n")
  expect run.material == "Co  II"
}

test "runs may have any name and any unit of mass, and Co isn't CO" with scenarios {
  exported = "\u{feff}# pan: alumina\r\n#Material : Co \r\nTime, Mass ,unit,TEMPERATURE,unit\r\n"
    + "0,2e-2,g,25,C\r\n27,0.02,g,300.00000000000006,C\r\n29,0.015,g,320,C\r\n50,0.015,g,525,C"
  files: List<(Text, Text)> = [
    ("a.csv", exported),
    ("b.txt", run_of("25,20000 400,20000 420,15000 525,15000", "CO")),
    (".hidden", "not a run\n"),
    ("old/c.csv", run_of("25,10 525,5", "Co")),
  ]

  printed = run_on_files(files, "--window 0")
  expect rows_of("Steps", printed) == [
    "a.csv Co 1 300.0 320.0 0.005000 25.00",
    "a.csv Co total 0.005000 25.00",
    "b.txt CO 1 400.0 420.0 5000 25.00",
    "b.txt CO total 5000 25.00",
  ]
  expect printed == saved_printout("file-forms")
}

test "other columns are ignored even if they share a name" {
  run = parse("# material: Gypsum\ntemperature,unit,mass,unit\n25,C,10,mg\n30,C,9,mg\n")
  expect run.curve.points
    == [Point { temperature: 25, mass: 10 }, Point { temperature: 30, mass: 9 }]
}

table Column  | heading: Str  | first: Str | second: Str {
  temperature | "temperature" | "25"       | "30"
  mass        | "mass"        | "10"       | "9"
  padded_mass | " Mass "      | "10"       | "9"
  unit        | "unit"        | "mg"       | "mg"
  upper_unit  | "UNIT"        | "1"        | "2"
  unnamed     | ""            | ""         | ""
  blank       | " "           | "x"        | ""
}

test "a table is read if it has one temperature and one mass, whatever else it has" (
  before: List<Column>,
  after: List<Column>,
) {
  columns = before + [Column.temperature] + after
  text = [
    "# material: Gypsum",
    columns.map(column => column.heading).join(","),
    columns.map(column => column.first).join(","),
    columns.map(column => column.second).join(","),
  ].join("\n")

  if columns.count(column => column is :temperature) == 1
      and columns.count(column => column is :mass | :padded_mass) == 1 {
    expect parse(text) == parse(run_of("25,10 30,9", "Gypsum"))
  } else {
    expect why_rejected(text) != "accepted"
  }
}

test "any curve that's written out reads back the same" (written: Curve) {
  rows = written.points.map(point => "{point.temperature},{point.mass}").join("\n")
  expect read_table("temperature,mass\n{rows}\n", 0).points == written.points

  kept = spikes.leave_out(written)
  start = kept.first().mass
  if is_too_light(kept.first(), [kept.points[1]], start) {
    expect parse(run_of(rows)) fails :first_too_light(3)
  } else if is_too_heavy(kept.last(), [kept.points[kept.points.size - 2]], start) {
    expect parse(run_of(rows)) fails :last_too_heavy(_)
  } else {
    expect parse(run_of(rows)).curve == kept
  }
}

// Files and rows that are rejected.

test why_rejected {
  ""                                     => "no \"# material: NAME\" line above the data"
  "# material: \ntemperature,mass\n"     => "no \"# material: NAME\" line above the data"
  "# material: A\n# material: B\n"       => "line 2: the material is given twice"
  "# material: A"                        => "no column named temperature"
  "# material: A\ntemperature,weight"    => "no column named mass"
  "# material: A\ntemperature,mass,Mass" => "more than one column is named mass"
  run_of("25,\"10")                      => "line 3: a quote isn't closed"
  "# material: A\ntemperature,mass\n"    => "the temperature never rises"
  run_of("25,0 30,0")                    => "the first mass isn't above zero"
  run_of("-273.15,1e9 1e6,-1e9").trim()  => "accepted"
}

test "a short or a long row is rejected" {
  expect parse(run_of("25,10 {each("30", "30,9,5")}")) fails :bad_csv(4, :wrong_cell_count)
}

test "a cell that isn't a number in range is rejected with its line" {
  cell = each("", "hot", "nan", "inf", "1e300", "-2e9")
  expect why_rejected(run_of("25,10 {cell},9"))
    == "line 4: the temperature isn't a number from -273.15 to 1e6"
  expect why_rejected(run_of("25,10 30,{cell}"))
    == "line 4: the mass isn't a number from -1e9 to 1e9"
}

test "each file that's rejected is listed with its own reason" with scenarios {
  runs: List<Text> = [
    "# material: M\n" + run_of("25,10 525,6"),
    "# material: M\ntemperature,weight\n25,10\n525,6\n",
    "# material: M\ntemperature,mass,Mass\n25,10,10\n525,6,6\n",
    run_of("-273.16,10 525,6"),
    run_of("25,0 525,0"),
    run_of("25,10 300,10,ok 525,6"),
  ]

  printed = run_unsmoothed(runs, exit_code: 1)
  expect rows_of("Rejected", printed) == [
    "a.csv line 2: the material is given twice",
    "b.csv no column named mass",
    "c.csv more than one column is named mass",
    "d.csv line 3: the temperature isn't a number from -273.15 to 1e6",
    "e.csv the first mass isn't above zero",
    "f.csv line 4: a row has a different number of cells than the header",
  ]
  expect printed == saved_printout("file-faults")
}

// Falls in temperature, and which fault is reported.

test "a curve that cools is rejected with the index and the line of its first fault" {
  expect why_rejected(run_of("25,10\n\n30,9 29,8 20,7"))
    == "temperature decreases at index 2 (line 6)"
}

test "a fault's line counts each line of a cell that has several" {
  expect why_rejected("# material: A\ntemperature,mass,note\n25,10,\"new\npan\"\n24,9,\n")
    == "temperature decreases at index 1 (line 5)"
}

test "a float's rounding isn't taken for a fall in temperature" {
  run = parse(run_of("25.3,10 25.299999999999997,10 25.300000000000004,10 25.3,10 30,9"))
  expect run.curve.points.map(point => point.temperature) == [25.3, 25.3, 25.3, 25.3, 30]
}

test "the first fault is found wherever it is in a long run" (before: u8, after: List<u8>) {
  // The run holds each temperature for two readings, and then falls by the least that can be seen.
  rising = List.filled_by(Int(before) + 1, index => Degrees(index / 2))
  temperatures = rising + [rising[before] - 0.000000001] + after.map(degrees => Degrees(degrees))
  expect why_rejected(run_of(temperatures.map(temperature => "{temperature},10").join(" ")))
    == "temperature decreases at index {rising.size} (line {rising.size + 3})"
}

test "a fall in temperature is reported ahead of a later bad row" {
  expect parse(run_of("25,10 20,9 30,x")) fails :cools(1, 4)
}

test "a bad row is reported ahead of what's wrong with the rows above it as a whole" {
  expect parse(run_of("{each("25,10 25,10", "25,0 30,0")} 40,x")) fails :bad_mass(5)
}

test "of a fall in temperature and a bad row, the first in the file is reported" with scenarios {
  runs: List<Text> = [
    run_of("25,10 300,10 290,9 280"),
    run_of("25,10 300,x 310,9 290,9"),
    run_of("25,10 300,10 290,x"),          // One row is both.
    run_of("25,10 , 300,10 290,9 310,x"),  // A blank line has no index.
  ]

  printed = run_unsmoothed(runs, exit_code: 1)
  expect results_in(printed) == [
    "a.csv: rejected: temperature decreases at index 2 (line 5)",
    "b.csv: rejected: line 4: the mass isn't a number from -1e9 to 1e9",
    "c.csv: rejected: line 5: the mass isn't a number from -1e9 to 1e9",
    "d.csv: rejected: temperature decreases at index 2 (line 6)",
  ]
  expect printed == saved_printout("first-fault")
}

// What follows a row's temperature, and what's then wrong with the row.
table Ending | text: Str | why: Str {
  good       | ",10"     | ""
  bad_mass   | ",x"      | "the mass isn't a number from -1e9 to 1e9"
  bad_number | "x,10"    | "the temperature isn't a number from -273.15 to 1e6"
  cut_off    | ""        | "a row has a different number of cells than the header"
  bad_quote  | ",\"1\"0" | "there's text after a cell's closing quote"
}

type Rise = Int where -1 <= it <= 8

test "the first faulty row is the one that's reported, whatever comes after it" (
  rows: List<(Rise, Ending?)>,
) {
  var text = run_of("1000,10"), temperature = 1000, first_fault: Text? = none
  for before, (rise, drawn) in rows {
    (index, line, ending) = (before + 1, before + 4, drawn else Ending.good)
    temperature += rise
    text += "{temperature}{ending.text}\n"
    if first_fault is not none { continue }

    if ending is not :good {
      first_fault = "line {line}: {ending.why}"
    } else if rise < 0 {
      first_fault = "temperature decreases at index {index} (line {line})"
    }
  }

  expect why_rejected(text + "1000000,10\n") == (first_fault else "accepted")
}
