// What became of a run: the numbers that were measured from it, or why it was rejected.
import ./curve { Amount, Mass, Temperature }
import ./steps { Step }

pub data Measured {
  material: Text,
  coolest: Temperature,
  hottest: Temperature,
  starting_mass: Mass,
  total_loss: Amount,
  largest_gain: Amount,
  steps: List<Step>,
  left_out: Size = 0,
} where starting_mass > 0 and total_loss >= 0 and largest_gain >= 0

pub type Outcome = measured(Measured) | rejected(reason: Text)
