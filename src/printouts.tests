// Picks out the parts of what the program prints, so that a test can show just those it's about.

// Returns all that follows the runs' lines.
pub fn final_tables_in(printed: Str) -> Text { printed.cut_text("\n\n").1 else "" }

// Returns the rows of one of the tables, with one space between their words.
pub fn rows_of(title: Str, printed: Str) -> List<Text> {
  lines = printed.cut_text("{title}\n").1 else return []
  lines.cut_text("\n\n").0.lines()[1..].map(line => line.words().list().join(" "))
}
