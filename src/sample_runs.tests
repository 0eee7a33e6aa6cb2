// Runs for other tests to read.

// Returns a run of 10 mg, from 0 to 1,000 °C, that loses 1 mg in the 50 °C after each onset.
pub fn run_text(material: Str, onsets: [Int]) -> Text {
  var text = "# material: {material}\ntemperature,mass\n0,10\n"
  for index, onset in onsets { text += "{onset},{10 - index}\n{onset + 50},{9 - index}\n" }
  text + "1000,{10 - onsets.size}\n"
}

pub const cooling_run = "# material: Gypsum\ntemperature,mass\n25,10\n30,9\n29,8\n40,7\n"
