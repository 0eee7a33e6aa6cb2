// Made-up runs whose true steps are known, for other tests to measure.
import random
import ./curve { Curve }
import ./sample_curves { point_at }
import ./smoothing { Window }
import ./steps { Settings, find, usual }

// A symmetric reaction follows a logistic curve. A lopsided one starts slowly and ends quickly, as
// a first-order decomposition does under steady heating (Horowitz and Metzger, 1963).
pub type Shape = symmetric | lopsided

// `peak` is the temperature where the loss is fastest.
pub data Reaction { peak: F64, scale: F64, loss: F64, shape: Shape = :symmetric }

pub fn Reaction.lost_by(self, temperature: F64) -> F64 {
  along = (temperature - @peak) / @scale
  @loss * match @shape {
    :symmetric => 1.0 / (1.0 + (-along).exp())
    :lopsided => 1.0 - (-along.exp()).exp()
  }
}

// Returns the true onset and end, where the tangent at the peak crosses the plateaus.
pub fn Reaction.onset_and_end(self) -> (F64, F64) {
  match @shape {
    :symmetric => (@peak - 2.0 * @scale, @peak + 2.0 * @scale)
    :lopsided => (@peak - (F64(1).exp() - 1.0) * @scale, @peak + @scale)
  }
}

// Calcium oxalate loses water, then carbon monoxide, and then carbon dioxide.
pub const oxalate: List<Reaction> = [
  Reaction { peak: 170.0, scale: 10.0, loss: 12.3 },
  Reaction { peak: 480.0, scale: 8.0, loss: 19.2 },
  Reaction { peak: 740.0, scale: 15.0, loss: 30.1 },
]

// A run of 100 mg from 25 to 1,000 °C. `drift` is the mg that it loses steadily over that range,
// and `noise` is the most that a reading is off by. It gains `buoyancy` mg ever more slowly, about
// two thirds of it in the first `settling` °C.
pub data Experiment {
  reactions: List<Reaction>,
  readings: Size = 2000,
  drift: F64 = 0.0,
  buoyancy: F64 = 0.0,
  settling: F64 = 1.0,
  noise: F64 = 0.0,
  seed: u64 = 0,
}

pub fn Experiment.curve(self) -> Curve {
  var rng = random.new(@seed)
  Curve(List.filled_by(@readings, index => {
    along = F64(index) / F64(@readings - 1)
    temperature = 25.0 + 975.0 * along
    lost = @reactions.sum(reaction => reaction.lost_by(temperature))
    gained = @buoyancy * (1.0 - ((25.0 - temperature) / @settling).exp())
    mass = 100.0 + gained - lost - @drift * along + @noise * (2.0 * rng.float() - 1.0)
    point_at(temperature, mass)
  }))
}

pub fn expect_found(
  experiment: Experiment,
  degrees_off: F64,
  mass_off: F64,
  window: Window = usual.window,
) {
  found = find(experiment.curve(), Settings { ..usual, window })
  expect found.size == experiment.reactions.size
  for index, reaction in experiment.reactions {
    step = found[index]
    (onset, end) = reaction.onset_and_end()
    expect (F64(step.onset) - onset).abs() <= degrees_off
    expect (F64(step.end) - end).abs() <= degrees_off
    expect (F64(step.loss) - reaction.loss).abs() <= mass_off
  }
}
