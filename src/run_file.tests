import ./sample_runs { run_of }

pub fn why_rejected(text: Str, range: Range = Range {}) -> Text {
  _ = parse(text, range) catch problem { return problem.message() }
  "accepted"
}

test "a run has a material and a curve" {
  run = parse(run_of("25,10 30.5,9.75", "Gypsum"))
  expect run.material == "Gypsum"
  expect run.curve.points
    == [Point { temperature: 25, mass: 10 }, Point { temperature: 30.5, mass: 9.75 }]
}

test "an export may have other comments and columns, spaces, CR LF and a byte-order mark" {
  run = parse(
    "\u{feff}# Operator: Ann\r\n\r\n#Material : PVC: batch 7 \r\n"
      + "Time, Mass ,Temperature\r\n0, 1e1 ,25\r\n\r\n1,\"9\",25.300000000000004"
  )
  expect run.material == "PVC: batch 7"
  expect run.curve.points
    == [Point { temperature: 25, mass: 10 }, Point { temperature: 25.3, mass: 9 }]
}

test "other columns are ignored even if they share a name" {
  run = parse("# material: Gypsum\ntemperature,unit,mass,unit\n25,C,10,mg\n30,C,9,mg\n")
  expect run.curve.points
    == [Point { temperature: 25, mass: 10 }, Point { temperature: 30, mass: 9 }]
}

table Column  | heading: Str  | first: Str | second: Str {
  temperature | "temperature" | "25"       | "30"
  mass        | "mass"        | "10"       | "9"
  padded_mass | " Mass "      | "10"       | "9"
  unit        | "unit"        | "mg"       | "mg"
  upper_unit  | "UNIT"        | "1"        | "2"
  unnamed     | ""            | ""         | ""
  blank       | " "           | "x"        | ""
}

test "a table is read if it has one temperature and one mass, whatever else it has" (
  before: List<Column>,
  after: List<Column>,
) {
  columns = before + [Column.temperature] + after
  text = [
    "# material: Gypsum",
    columns.map(column => column.heading).join(","),
    columns.map(column => column.first).join(","),
    columns.map(column => column.second).join(","),
  ].join("\n")

  if columns.count(column => column is :temperature) == 1
      and columns.count(column => column is :mass | :padded_mass) == 1 {
    expect parse(text) == parse(run_of("25,10 30,9", "Gypsum"))
  } else {
    expect why_rejected(text) != "accepted"
  }
}

test "a curve that cools is rejected with the index and the line of its first fault" {
  expect why_rejected(run_of("25,10\n\n30,9 29,8 20,7"))
    == "temperature decreases at index 2 (line 6)"
}

test "a fault's line counts each line of a cell that has several" {
  expect why_rejected("# material: A\ntemperature,mass,note\n25,10,\"new\npan\"\n24,9,\n")
    == "temperature decreases at index 1 (line 5)"
}

test "the first fault is found wherever it is in a long run" (before: u8, after: List<u8>) {
  // The run holds each temperature for two readings, and then falls by the least that can be seen.
  rising = List.filled_by(Int(before) + 1, index => Degrees(index / 2))
  temperatures = rising + [rising[before] - 0.000000001] + after.map(degrees => Degrees(degrees))
  expect why_rejected(run_of(temperatures.map(temperature => "{temperature},10").join(" ")))
    == "temperature decreases at index {rising.size} (line {rising.size + 3})"
}

// What follows a row's temperature, and what's then wrong with the row.
table Ending | text: Str | why: Str {
  good       | ",10"     | ""
  bad_mass   | ",x"      | "the mass isn't a number from -1e9 to 1e9"
  bad_number | "x,10"    | "the temperature isn't a number from -273.15 to 1e6"
  cut_off    | ""        | "a row has a different number of cells than the header"
  bad_quote  | ",\"1\"0" | "there's text after a cell's closing quote"
}

type Rise = Int where -1 <= it <= 8

test "the first faulty row is the one that's reported, whatever comes after it" (
  rows: List<(Rise, Ending?)>,
) {
  var text = run_of("1000,10"), temperature = 1000, first_fault: Text? = none
  for before, (rise, drawn) in rows {
    (index, line, ending) = (before + 1, before + 4, drawn else Ending.good)
    temperature += rise
    text += "{temperature}{ending.text}\n"
    if first_fault is not none { continue }

    if ending is not :good {
      first_fault = "line {line}: {ending.why}"
    } else if rise < 0 {
      first_fault = "temperature decreases at index {index} (line {line})"
    }
  }

  expect why_rejected(text + "1000000,10\n") == (first_fault else "accepted")
}

test "a fall in temperature is reported ahead of a later bad row" {
  expect parse(run_of("25,10 20,9 30,x")) fails :cools(1, 4)
}

test "a bad row is reported ahead of what's wrong with the rows above it as a whole" {
  expect parse(run_of("{each("25,10 25,10", "25,0 30,0")} 40,x")) fails :bad_mass(5)
}

test "a float's rounding isn't taken for a fall in temperature" {
  run = parse(run_of("25.3,10 25.299999999999997,10 25.300000000000004,10 25.3,10 30,9"))
  expect run.curve.points.map(point => point.temperature) == [25.3, 25.3, 25.3, 25.3, 30]
}

test "a material's name loses any kind of space around it, and nothing else" {
  run = parse("# material:\u{a0}Co  II\u{3000}\ntemperature,mass\n25,10\n30,9\n")
  expect run.material == "Co  II"
}

test why_rejected {
  ""                                     => "no \"# material: NAME\" line above the data"
  "# material: \ntemperature,mass\n"     => "no \"# material: NAME\" line above the data"
  "# material: A\n# material: B\n"       => "line 2: the material is given twice"
  "# material: A"                        => "no column named temperature"
  "# material: A\ntemperature,weight"    => "no column named mass"
  "# material: A\ntemperature,mass,Mass" => "more than one column is named mass"
  run_of("25,\"10")                      => "line 3: a quote isn't closed"
  "# material: A\ntemperature,mass\n"    => "the temperature never rises"
  run_of("25,0 30,0")                    => "the first mass isn't above zero"
  run_of("-273.15,1e9 1e6,-1e9").trim()  => "accepted"
}

test "a short or a long row is rejected" {
  expect parse(run_of("25,10 {each("30", "30,9,5")}")) fails :bad_csv(4, :wrong_cell_count)
}

test "a cell that isn't a number in range is rejected with its line" {
  cell = each("", "hot", "nan", "inf", "1e300", "-2e9")
  expect why_rejected(run_of("25,10 {cell},9"))
    == "line 4: the temperature isn't a number from -273.15 to 1e6"
  expect why_rejected(run_of("25,10 30,{cell}"))
    == "line 4: the mass isn't a number from -1e9 to 1e9"
}

test "any curve that's written out reads back the same" (written: Curve) {
  rows = written.points.map(point => "{point.temperature},{point.mass}").join("\n")
  expect read_table("temperature,mass\n{rows}\n", 0).points == written.points

  kept = written.without_spikes()
  if kept.starts_too_light() {
    expect parse(run_of(rows)) fails :first_too_light(3)
  } else if kept.ends_too_heavy() {
    expect parse(run_of(rows)) fails :last_too_heavy(_)
  } else {
    expect parse(run_of(rows)).curve == kept
  }
}

table Remark | text: Str {
  blank      | ""
  spaces     | "  "
  plain      | "# operator: Ann"
  commas     | "# pan: alumina, open,"
  quotes     | "# tube: 2\" wide, \"new\""
  twice      | "# Material: Kaolin"
}

table Name | text: Str {
  plain    | "Gypsum"
  commas   | "Nylon 6,6"
  quotes   | "2\" PVC, \"gray\""
  spaced   | "Co  II "
  missing  | ""
}

table Row | text: Str {
  blank   | ""
  cold    | "25,10"
  warm    | "30,7"
  hot     | "35,10"
  bad     | "40,x"
  half    | ",9"
}

// A spreadsheet pads every line to the same number of cells, and may quote a comment, either whole
// or after splitting it at its commas.
data Spreadsheet { padding: Padding, quoting: Quoting, is_windows: Bool }
type Quoting = bare | whole | each_cell
type Padding = Int where 0 <= it <= 3

fn quoted(cell: Str) -> Text { "\"{cell.replace("\"", "\"\"")}\"" }

fn Spreadsheet.save(self, lines: [Text]) -> Text {
  saved = lines.map(line => {
    cells = match if line.starts_with("#") { @quoting } else { Quoting.bare } {
      :bare => line
      :whole => quoted(line)
      :each_cell => line.split(',').map(cell => quoted(cell)).join(",")
    }

    is_one_cell = line.is_blank() or line.starts_with("#")
    cells + ",".repeat(@padding + if is_one_cell { 1 } else { 0 })
  })

  if @is_windows { "\u{feff}{saved.join("\r\n")}\r\n" } else { saved.join("\n") }
}

test "a run gives the same answers once a spreadsheet has saved it" (
  remarks: (List<Remark>, List<Remark>),
  name: Name,
  rows: List<Row>,
  spreadsheet: Spreadsheet,
) {
  var lines: List<Text> = remarks.0.map(remark => "{remark.text}") + ["# material: {name.text}"]
  lines += remarks.1.map(remark => "{remark.text}") + ["temperature,mass", "20,10"]
  lines += rows.map(row => "{row.text}") + ["900,6"]

  (original, saved) = (lines.join("\n"), spreadsheet.save(lines))
  expect why_rejected(saved) == why_rejected(original)
  if why_rejected(original) == "accepted" {
    expect parse(saved) == parse(original) and parse(saved).material == name.text.trim()
  }
}

fn material_in(comments: Str) -> Text {
  parse("{comments}\ntemperature,mass\n25,10\n30,9").material
}

table Mark | text: Str {
  letter   | "x"
  space    | " "
  quote    | "\""
  comma    | ","
}

// Any cell may be quoted. It has to be if it has a comma, or starts with a quote mark.
data Cell { marks: List<Mark>, is_quoted: Bool }

test "a material's name is the same however its cells are quoted" (
  cells: List<Cell>,
  is_windows: Bool,
) {
  var written = "# material: A", values: List<Text> = [written]
  for cell in cells {
    value = cell.marks.map(mark => mark.text).join("")
    needs_quotes = cell.is_quoted or value.has(',') or value.starts_with("\"")
    written += ",{if needs_quotes { quoted(value) } else { value }}"
    values.push(value)
  }

  var writer = csv.Writer.for_programs(',', line_ending: if is_windows { :crlf } else { :lf })
  writer.write_row(values)

  name = values.join(",").trim_prefix("# material:").trim_chars(ascii_set(" ,"))
  expect material_in(written) == name
  expect material_in(writer.take_text()) == name
}

test material_in {
  "# material: Gypsum , ,\u{a0},"          => "Gypsum"
  "# material: ,Nylon 6, 6"                => ",Nylon 6, 6"
  "# material: \"Gypsum\","                => "\"Gypsum\""
  "\"# material: Gypsum, \""               => "Gypsum"
  "\"# material: Gypsum\",batch 7"         => "Gypsum,batch 7"
  "\"# material: Nylon 6\",6"              => "Nylon 6,6"
  "\"# material: Nylon 6\",\"6\",,"        => "Nylon 6,6"
  "# material: Tube,\"5 mm\n# note: 2\""   => "Tube,\"5 mm"
  "# material: Tube,\"5\" mm"              => "Tube,\"5\" mm"
  "# material: Tube, \"5 mm\""             => "Tube, \"5 mm\""
  "# material: Tube,\"5 mm,\"gray\""       => "Tube,\"5 mm,gray"
  "\"# see\",# material: A\n# material: B" => "B"
}

test "a fault's line counts each line of a quoted comment that has several" {
  comments = "\"# material: A\",\"x\ny\"\n\"# note:\n# material: B\",\n"
  expect parse("{comments}temperature,mass\n25,10\n24,9\n") fails :cools(1, 7)
  expect parse("{comments}# material: C\n") fails :second_material(5)
}

test "a broken quoted comment is rejected with its line" {
  expect parse("# material: A\n\"# note\ntemperature,mass\n") fails :bad_csv(2, :unclosed_quote)
}

test "among the rows, any number of commas is a blank line, but nothing else is" {
  expect parse(run_of("25,10 {each(",", ",,,,")} 30,9")).curve.points.size == 2
  expect parse(run_of("25,10") + each(" ,\n", "\"\",\n", "\"# note\",\n")) fails :bad_temperature(4)
}
