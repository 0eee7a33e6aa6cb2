// Picks out the parts of what the program prints, so that a test can show just those it's about.

// Returns what each run's line says ahead of the tally, such as "a.csv: 1 step".
pub fn results_in(printed: Str) -> List<Text> {
  printed.cut_text("\n\n").0.lines().map(line => "{line.cut_text(". ").0}")
}

// Returns all that follows the runs' lines.
pub fn final_tables_in(printed: Str) -> Text { printed.cut_text("\n\n").1 else "" }

// Returns the rows of one of the tables, with one space between their words.
pub fn rows_of(title: Str, printed: Str) -> List<Text> {
  lines = printed.cut_text("{title}\n").1 else return []
  lines.cut_text("\n\n").0.lines()[1..].map(line => line.words().list().join(" "))
}

const saved = embed "printouts/"

// Returns a whole printout from the folder printouts. Once a test has checked the lines that it's
// about, it compares all the rest with this.
pub fn saved_printout(name: Str) -> Text {
  (_, text) = saved.first_where(file => file.0 == "{name}.txt") else panic("it was saved")
  text.utf8_lossy()
}
