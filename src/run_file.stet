// Reads the text of one run, which is a CSV table below some comment lines:
//
//     # material: Calcium oxalate
//     temperature,mass
//     25.0,10.02
import csv
import unicode
import ./curve { Amount, Curve, Degrees, Fault, Mass, Point, Temperature }
import ./range { Cut, Range, TooFewReadings, within }
import ./spikes { is_too_heavy, is_too_light }

// `curve` has the run's readings in the range, apart from the `left_out` that were spikes.
pub data Run { material: Text, curve: Curve, left_out: Size }

// Lines count from 1, and the index of a point from 0.
pub type Problem =
  | no_material
  | second_material(line: Int)
  | bad_csv(line: Int, kind: csv.ErrorKind)
  | no_column(name: Text)
  | second_column(name: Text)
  | bad_temperature(line: Int)
  | bad_mass(line: Int)
  | cools(index: Int, line: Int)
  | never_heats
  | too_few_in_range
  | no_starting_mass
  | first_too_light(line: Int)
  | first_too_heavy(line: Int)
  | last_too_heavy(line: Int)
  | last_too_light(line: Int)

pub fn Problem.message(self) -> Text {
  match self {
    :no_material => "no \"# material: NAME\" line above the data"
    :second_material(line) => "line {line}: the material is given twice"
    :bad_csv(line, kind) => "line {line}: {kind.message()}"
    :no_column(name) => "no column named {name}"
    :second_column(name) => "more than one column is named {name}"
    :bad_temperature(line) => "line {line}: the temperature isn't a number from -273.15 to 1e6"
    :bad_mass(line) => "line {line}: the mass isn't a number from -1e9 to 1e9"
    :cools(index, line) => "temperature decreases at index {index} (line {line})"
    :never_heats => "the temperature never rises"
    :too_few_in_range => "too few readings in the range"
    :no_starting_mass => "the first mass isn't above zero"
    :first_too_light(line) => "the first reading is too light (line {line})"
    :first_too_heavy(line) => "the first reading is too heavy (line {line})"
    :last_too_heavy(line) => "the last reading is too heavy (line {line})"
    :last_too_light(line) => "the last reading is too light (line {line})"
  }
}

// A run goes through these in order, and the first problem that's found is its reason:
//
// 1. Its material is read, and its rows as far as the first bad one.
// 2. Those rows are checked, in the range or not, for a fall in temperature. Then a bad row is
//    reported, and then a run that never heats.
// 3. It's cut to the range, which has to heat up and start with some mass.
// 4. Its spikes are left out. They're found within the range, and never change its two ends.
// 5. Its ends are checked, now that no spike is beside them.
//
// That gives the curve whose total and gain are reported. Its blips are passed over last, by
// `steps.find`, and only for finding steps.
pub fn parse(text: Str, range: Range = Range {}) -> Run {
  claim if succeeds and range.from is some(from) { from <= result.curve.first().temperature }
  claim if succeeds { result.curve.last().temperature <= range.to }

  (comments, table_text) = split_comments(text.trim_prefix("\u{feff}"))
  material = find_material(comments)
  rows = read_table(table_text, comments.size)
  cut = check_and_cut(rows, range)
  kept = spikes.leave_out(cut.curve)
  check_ends(rows, cut, kept)
  Run { material, curve: kept, left_out: cut.curve.points.size - kept.points.size }
}

// Returns the comments and blank lines at the top of the text, one for each line, and all that
// follows them.
fn split_comments(text: Str) -> (List<Text>, Str) {
  var comments = List<Text>(), rest = text
  while not rest.is_empty() {
    (comment, line_count) = next_comment(rest) else break
    comments.push(comment)
    comments.grow_by(line_count - 1, "")
    for _ in 0..line_count { rest = rest.cut('\n').1 else "" }
  }

  (comments, rest)
}

// Returns the comment or blank line that starts the text, and how many lines it takes. A
// spreadsheet splits a line into cells at its commas, pads it with more, and may quote any cell.
fn next_comment(text: Str) -> (Text, Size)? {
  line = text.cut('\n').0
  if line.starts_with("#") { return (unquote_cells(line.trim_suffix("\r")), 1) }
  if line.split(',').all(cell => cell.is_blank()) { return (line, 1) }
  if not line.starts_with("\"#") { return none }

  // A row that isn't valid is left to be read as the headings.
  var reader = csv.reader(text, ',')
  _ = reader.next() catch _ { return none }
  (reader.row.join(","), 1 + reader.row.sum(cell => cell.count("\n")))
}

// Returns the line with its properly quoted cells as CSV reads them. A person may have typed it, so
// any other quote mark is just text, though csv.reader would refuse it or run on to the next line.
fn unquote_cells(line: Str) -> Text {
  var cells = List<Text>(), rest: Str? = line
  while rest is some(text) {
    if quoted_cell(text) is some((cell, after)) {
      cells.push(cell)
      rest = after
    } else {
      (cell, after) = text.cut(',')
      cells.push(cell)
      rest = after
    }
  }

  cells.join(",")
}

// Returns the properly quoted cell that starts the text, and what follows its comma, if it has one.
fn quoted_cell(text: Str) -> (Text, Str?)? {
  var cell = "", rest = try text.strip_prefix("\"")
  loop {
    (piece, after_quote) = rest.cut('"')
    cell += piece
    rest = try after_quote
    if rest.is_empty() { return (cell, none) }
    if rest.strip_prefix(",") is some(after) { return (cell, after) }

    rest = try rest.strip_prefix("\"")
    cell += "\""
  }
}

// The name keeps its case, since Co and CO are different materials.
fn find_material(comments: [Text]) -> Text {
  var material: Str? = none
  for index, comment in comments {
    (key, some(value)) = comment.trim_prefix("#").cut(':') else continue
    if not key.trim().equals_no_case_ascii("material") { continue }
    if material is not none { fail Problem.second_material(index + 1) }
    material = trim_name(value)
  }

  if material is some(name) and not name.is_empty() { return name }
  fail Problem.no_material
}

// Drops the spaces around a name, and the commas that a spreadsheet adds to its end.
fn trim_name(value: Str) -> Str {
  var name = unicode.trim(value)
  while name.strip_suffix(",") is some(shorter) { name = unicode.trim(shorter) }
  name
}

// The points of a run, and the line of the file that each came from. If the table has a `problem`,
// they're those above it.
type Rows { points: List<Point> = [], lines: List<Int> = [], problem: Problem? = none }

// A fall in temperature comes before the table's problem in the file, so it's reported first.
fn check_and_cut(rows: Rows, range: Range) -> Cut {
  claim if not curve.never_cools(rows.points) {
    fails Problem.cools(index, line)
      and curve.first_cools_at(rows.points, index)
      and line == rows.lines[index]
  }

  // The rows above a bad one are never taken for the whole run.
  claim if succeeds {
    rows.problem is none and result.curve.points == within(rows.points, range)
  }

  cut = range.cut(rows.points) catch e {
    fail match e {
      Fault(:cools(index)) => Problem.cools(index, rows.lines[index])
      Fault(:never_heats) => rows.problem else Problem.never_heats
      TooFewReadings(_) => rows.problem else Problem.too_few_in_range
      Fault(:no_starting_mass) => rows.problem else Problem.no_starting_mass
    }
  }

  if rows.problem is some(problem) { fail problem }
  cut
}

// The first and last readings in the range give the starting mass and the total loss, so a bad one
// can't just be left out. `kept` is the cut curve without its spikes.
//
// An end that would shrink the total is judged by the next reading inward that was kept. One that
// would add to it could be a real loss, so it's only bad if it's a spike in the file.
fn check_ends(rows: Rows, cut: Cut, kept: Curve) {
  (first, last, start) = (kept.first(), kept.last(), kept.first().mass)
  if is_too_light(first, [kept.points[1]], start) {
    fail Problem.first_too_light(rows.lines[cut.first])
  }

  if is_too_heavy(first, rows.both_neighbors(cut.first), start) {
    fail Problem.first_too_heavy(rows.lines[cut.first])
  }

  if is_too_heavy(last, [kept.points[kept.points.size - 2]], start) {
    fail Problem.last_too_heavy(rows.lines[cut.last])
  }

  if is_too_light(last, rows.both_neighbors(cut.last), start) {
    fail Problem.last_too_light(rows.lines[cut.last])
  }
}

// The list is empty for the file's own first and last readings, so they're never spikes.
fn Rows.both_neighbors(self, at: Size) -> List<Point> {
  if 0 < at < @points.size - 1 { [@points[at - 1], @points[at + 1]] } else { [] }
}

fn read_table(table_text: Str, lines_above: Size) -> Rows {
  var rows = Rows {}
  read_rows(table_text, lines_above, edit rows) catch e {
    rows.problem = match e {
      csv.ParseError(invalid) => Problem.bad_csv(lines_above + invalid.line, invalid.kind)
      Problem(problem) => problem
    }
  }

  rows
}

fn read_rows(table_text: Str, lines_above: Size, edit rows: Rows) {
  // csv.named_reader would refuse two columns with one name, even those that aren't used.
  var reader = csv.reader(table_text, ',')
  headings = if reader.next() { reader.row.map(name => name.trim().lower_ascii()) } else { [] }
  temperature_column = find_column(headings, "temperature")
  mass_column = find_column(headings, "mass")

  var is_missing = List<Bool>()
  while reader.next_with_nulls(edit is_missing) {
    // A line of only commas is a blank line.
    if not is_missing.has(false) { continue }

    line = lines_above + reader.line
    if reader.row.size != headings.size { fail Problem.bad_csv(line, :wrong_cell_count) }

    temperature =
      parse_temperature(reader.row[temperature_column]) else fail Problem.bad_temperature(line)
    mass = parse_mass(reader.row[mass_column]) else fail Problem.bad_mass(line)
    rows.points.push(Point { temperature, mass })
    rows.lines.push(line)
  }
}

fn find_column(headings: [Text], name: Str) -> Size {
  if headings.count(heading => heading == name) > 1 { fail Problem.second_column(name) }
  headings.find_where(heading => heading == name) else fail Problem.no_column(name)
}

fn parse_temperature(cell: Str) -> Temperature? { Temperature.of(try parse_number<Degrees>(cell)) }

fn parse_mass(cell: Str) -> Mass? { Mass.of(try parse_number<Amount>(cell)) }

// Programs that export floats write numbers such as 25.300000000000004, so extra places are
// rounded.
fn parse_number<D: Decimal>(cell: Str) -> D? {
  digits = cell.trim()
  D.read(digits) else D.from_float(try digits.to_float(), :half_even)
}
