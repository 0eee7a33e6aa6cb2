// The text that the command prints.
import printf
import ./curve { Amount, Degrees, Mass }
import ./steps { Step }
import ./tally { Tally }

pub data Measured { material: Text, starting_mass: Mass, total_loss: Amount, steps: List<Step> }

pub type Outcome = measured(Measured) | rejected(reason: Text)

// Returns the line for a curve that has just been added to `tally`.
pub fn counted_line(file: Str, measured: Measured, tally: Tally) -> Text {
  var line =
    "{file}: {measured.steps.size.with_noun("step", "steps")}. {measured.material} so far: "
  line += "{tally.curves.with_noun("curve", "curves")}, {tally.steps.with_noun("step", "steps")}"
  if tally.steps > 0 {
    line += ", average onsets {tally.onsets.map(onsets => tenths(onsets.average())).join(", ")} °C"
  }

  printf.replace_control_chars(line)
}

pub fn rejected_line(file: Str, reason: Str) -> Text {
  printf.replace_control_chars("{file}: rejected: {reason}")
}

type Tenths = Decimal(1)

fn tenths(degrees: Degrees) -> Text {
  rounded = Tenths.from_decimal(degrees, :half_up) else panic("fewer places always fit")
  rounded.text()
}
