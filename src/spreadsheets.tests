// A run that a spreadsheet has saved again, with padding and quotes, gives the same answers.
import csv
import server/scenarios
import ./main { run_unsmoothed }
import ./printouts { rows_of, saved_printout }
import ./run_file { parse, why_rejected }
import ./sample_runs { run_of }

test "a run that a spreadsheet saved is tallied with its material" with scenarios {
  runs: List<Text> = [
    "# material: Gypsum\ntemperature,mass\n25,10\n300,10\n320,6\n1025,6\n",
    "# material: Gypsum ,,\r\n,,\r\ntemperature,mass,time\r\n25,10,0\r\n300,10,27\r\n,,\r\n320,6,29\r\n1025,6,100\r\n,,\r\n",
    "\"# pan: alumina, open\",\n\"# material: Nylon 6,6\",\ntemperature,mass\n25,10\n300,10\n320,6\n1025,6\n",
    "# material: Nylon 6,6,\ntemperature,mass\n25,10\n300,10\n320,6\n1025,6\n",
    "# material:,\ntemperature,mass\n25,10\n300,10\n320,6\n1025,6\n",
  ]

  printed = run_unsmoothed(runs, exit_code: 1)
  expect rows_of("Materials", printed) == ["Gypsum 2 2 300.0 (2)", "Nylon 6,6 2 2 300.0 (2)"]
  expect rows_of("Rejected", printed) == [`e.csv no "# material: NAME" line above the data`]
  expect printed == saved_printout("spreadsheets-padding")
}

test "a quote mark in a material's name survives a spreadsheet" with scenarios {
  // The second and the fourth are the first and the third as a spreadsheet saves them.
  runs: List<Text> = [
    run_of("25,10 300,10 320,6 525,6", `PVC pipe, 1/2"`),
    run_of("25,10 300,10 320,6 525,6", `PVC pipe," 1/2"""`),
    run_of("25,10 300,10 320,6 525,6", `Nylon 6,6 "dry"`),
    run_of("25,10 300,10 320,6 525,6", `Nylon 6,"6 ""dry""",,`),
    run_of("25,10 300,10 320,6 525,6", `Tube,"5 mm`),
  ]

  printed = run_unsmoothed(runs)
  expect rows_of("Materials", printed)
    == [`Nylon 6,6 "dry" 2 2 300.0 (2)`, `PVC pipe, 1/2" 2 2 300.0 (2)`, `Tube,"5 mm 1 1 300.0 (1)`]
  expect printed == saved_printout("spreadsheets-quotes")
}

fn material_in(comments: Str) -> Text {
  parse("{comments}\ntemperature,mass\n25,10\n30,9").material
}

test material_in {
  "# material: Gypsum , ,\u{a0},"          => "Gypsum"
  "# material: ,Nylon 6, 6"                => ",Nylon 6, 6"
  "# material: \"Gypsum\","                => "\"Gypsum\""
  "\"# material: Gypsum, \""               => "Gypsum"
  "\"# material: Gypsum\",batch 7"         => "Gypsum,batch 7"
  "\"# material: Nylon 6\",6"              => "Nylon 6,6"
  "\"# material: Nylon 6\",\"6\",,"        => "Nylon 6,6"
  "# material: Tube,\"5 mm\n# note: 2\""   => "Tube,\"5 mm"
  "# material: Tube,\"5\" mm"              => "Tube,\"5\" mm"
  "# material: Tube, \"5 mm\""             => "Tube, \"5 mm\""
  "# material: Tube,\"5 mm,\"gray\""       => "Tube,\"5 mm,gray"
  "\"# see\",# material: A\n# material: B" => "B"
}

test "a fault's line counts each line of a quoted comment that has several" {
  comments = "\"# material: A\",\"x\ny\"\n\"# note:\n# material: B\",\n"
  expect parse("{comments}temperature,mass\n25,10\n24,9\n") fails :cools(1, 7)
  expect parse("{comments}# material: C\n") fails :second_material(5)
}

test "a broken quoted comment is rejected with its line" {
  expect parse("# material: A\n\"# note\ntemperature,mass\n") fails :bad_csv(2, :unclosed_quote)
}

test "among the rows, any number of commas is a blank line, but nothing else is" {
  expect parse(run_of("25,10 {each(",", ",,,,")} 30,9")).curve.points.size == 2
  expect parse(run_of("25,10") + each(" ,\n", "\"\",\n", "\"# note\",\n")) fails :bad_temperature(4)
}

fn quoted(cell: Str) -> Text { "\"{cell.replace("\"", "\"\"")}\"" }

table Mark | text: Str {
  letter   | "x"
  space    | " "
  quote    | "\""
  comma    | ","
}

// Any cell may be quoted. It has to be if it has a comma, or starts with a quote mark.
data Cell { marks: List<Mark>, is_quoted: Bool }

test "a material's name is the same however its cells are quoted" (
  cells: List<Cell>,
  is_windows: Bool,
) {
  var written = "# material: A", values: List<Text> = [written]
  for cell in cells {
    value = cell.marks.map(mark => mark.text).join("")
    needs_quotes = cell.is_quoted or value.has(',') or value.starts_with("\"")
    written += ",{if needs_quotes { quoted(value) } else { value }}"
    values.push(value)
  }

  var writer = csv.Writer.for_programs(',', line_ending: if is_windows { :crlf } else { :lf })
  writer.write_row(values)

  name = values.join(",").trim_prefix("# material:").trim_chars(ascii_set(" ,"))
  expect material_in(written) == name
  expect material_in(writer.take_text()) == name
}

table Remark | text: Str {
  blank      | ""
  spaces     | "  "
  plain      | "# operator: Ann"
  commas     | "# pan: alumina, open,"
  quotes     | "# tube: 2\" wide, \"new\""
  twice      | "# Material: Kaolin"
}

table Name | text: Str {
  plain    | "Gypsum"
  commas   | "Nylon 6,6"
  quotes   | "2\" PVC, \"gray\""
  spaced   | "Co  II "
  missing  | ""
}

table Row | text: Str {
  blank   | ""
  cold    | "25,10"
  warm    | "30,7"
  hot     | "35,10"
  bad     | "40,x"
  half    | ",9"
}

// A spreadsheet pads every line to the same number of cells, and may quote a comment, either whole
// or after splitting it at its commas.
data Spreadsheet { padding: Padding, quoting: Quoting, is_windows: Bool }
type Quoting = bare | whole | each_cell
type Padding = Int where 0 <= it <= 3

fn Spreadsheet.save(self, lines: [Text]) -> Text {
  saved = lines.map(line => {
    cells = match if line.starts_with("#") { @quoting } else { Quoting.bare } {
      :bare => line
      :whole => quoted(line)
      :each_cell => line.split(',').map(cell => quoted(cell)).join(",")
    }

    is_one_cell = line.is_blank() or line.starts_with("#")
    cells + ",".repeat(@padding + if is_one_cell { 1 } else { 0 })
  })

  if @is_windows { "\u{feff}{saved.join("\r\n")}\r\n" } else { saved.join("\n") }
}

test "a run gives the same answers once a spreadsheet has saved it" (
  remarks: (List<Remark>, List<Remark>),
  name: Name,
  rows: List<Row>,
  spreadsheet: Spreadsheet,
) {
  var lines: List<Text> = remarks.0.map(remark => "{remark.text}") + ["# material: {name.text}"]
  lines += remarks.1.map(remark => "{remark.text}") + ["temperature,mass", "20,10"]
  lines += rows.map(row => "{row.text}") + ["900,6"]

  (original, saved) = (lines.join("\n"), spreadsheet.save(lines))
  expect why_rejected(saved) == why_rejected(original)
  if why_rejected(original) == "accepted" {
    expect parse(saved) == parse(original) and parse(saved).material == name.text.trim()
  }
}
