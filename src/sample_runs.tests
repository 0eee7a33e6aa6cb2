// Runs for other tests to read.

// Returns the text of a run. A space in `rows` starts a new line, and the first row is on line 3.
pub fn run_of(rows: Str, material: Str = "M") -> Text {
  "# material: {material}\ntemperature,mass\n{rows.replace(" ", "\n")}\n"
}

// Returns a run of 10 mg, from 0 to 1,000 °C, that loses 1 mg in the 50 °C after each onset.
pub fn run_with_steps(material: Str, onsets: [Int]) -> Text {
  var rows = "0,10"
  for index, onset in onsets { rows += " {onset},{10 - index} {onset + 50},{9 - index}" }
  run_of("{rows} 1000,{10 - onsets.size}", material)
}

pub const cooling_run = run_of("25,10 30,9 29,8 40,7", "Gypsum")
