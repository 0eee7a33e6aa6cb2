import random
import server/scenarios { run_command, write_file }
import ./curve { Amount, Mass, Temperature }
import ./main { run_unsmoothed, with_tool }
import ./printouts { results_in, rows_of, saved_printout }
import ./sample_curves { evenly_spaced, point_at, through, with_reading }
import ./sample_runs { run_of }
import ./spikes
import ./steps { Settings, find, usual }

// Which readings are blips.

// Returns the indexes that are passed over, of readings that are 10 °C apart.
fn passed_over(masses: [Mass]) -> List<Int> {
  read = evenly_spaced(masses, 10)
  kept = pass_over(read).points
  List.filled_by(masses.size, at => at).filter(at => not kept.has(read.points[at]))
}

test "a blip is passed over next to a step or an end, and its neighbors are kept" {
  expect passed_over([100, 100, 100, 99, 100, 98, 96, 96]) == [3]
  expect passed_over([100, 100, 90, 80, 81, 80, 80]) == [4]
  expect passed_over([100, 101, 100, 100, 100, 99, 100]) == [1, 5]
}

test "a blip on a steep plateau is passed over, though the mass never rises" {
  expect passed_over([100, 99, 98, 97.5, 96, 95, 94, 93, 92]) == [3]
  expect passed_over([100, 99.5, 98, 97, 96, 95, 94]) == [1]
}

test "small steps and the valley between two close ones aren't blips" {
  expect passed_over([100, 100, 99, 98.5, 98.5, 98.5, 98.5]) == []
  expect passed_over([100, 100, 100, 99, 99, 98, 98, 98]) == []
  expect passed_over([100, 100, 100, 97, 95, 91, 88, 88, 88, 88]) == []
}

test "a run that's too short for a plateau keeps the corner of its step" {
  short = through([(0, 100), (1, 100), (2, 99.4), (4, 98.2), (6, 98.2)])
  expect pass_over(short).points == short.points
}

test "the top of a gain isn't a blip" {
  expect passed_over([100, 100.5, 101, 101.5, 101, 100.5, 100]) == []
}

test "a coarse balance's flicker isn't a blip" {
  ticks: List<Mass> = [100, 100, 100, 99, 99, 98, 98, 97, 97, 96, 96, 96]
  expect passed_over(ticks + [97, 96, 96, 96]) == []
}

type Gap = Int where 0 <= it <= 12
type Gaps = List<Gap> where it.size >= 2

test "one step between flat plateaus keeps all its readings, however they're spaced" (
  gaps: (Gaps, Gaps, Gaps),
  rate: u8,
) {
  var points: List<Point> = [Point { temperature: 0, mass: 100 }]
  for part, spacing in [gaps.0 + [1], gaps.1, [Gap(1)] + gaps.2] {
    for gap in spacing {
      last = points[points.size - 1]
      loss = if part == 1 { Amount(0.01) * (gap * rate) } else { Amount(0) }
      points.push(Point { temperature: last.temperature + Degrees(gap), mass: last.mass - loss })
    }
  }

  expect pass_over(Curve(points)).points == points
}

// A run with a blip has the steps that it has without it.

test "a reading that's a little high makes no step on a plateau after drying" with scenarios {
  runs: List<Text> = [
    run_of("25,100 75,97 190,97 200,98.8 210,97 400,97 420,57 525,57", "Resin"),
    run_of("25,100 75,97 190,97 200,97 210,97 400,97 420,57 525,57", "Resin"),  // This has no blip.
  ]

  printed = run_unsmoothed(runs)
  expect results_in(printed) == ["a.csv: 1 step", "b.csv: 1 step"]
  expect printed == saved_printout("blips-after-drying")
}

test "a reading that's a little off makes no step on a sloping plateau" with scenarios {
  runs: List<Text> = [
    // It's high at 700 °C.
    run_of("25,100 300,100 320,60 690,52.6 700,53.4 710,52.2 1025,45.9", "Resin"),
    // It's low there.
    run_of("25,100 300,100 320,60 690,52.6 700,51.4 710,52.2 1025,45.9", "Resin"),
    run_of("25,100 300,100 320,60 690,52.6 700,52.4 710,52.2 1025,45.9", "Resin"),  // It's right.
  ]

  printed = run_unsmoothed(runs)
  expect results_in(printed) == ["a.csv: 1 step", "b.csv: 1 step", "c.csv: 1 step"]
  expect printed == saved_printout("blips-on-a-slope")
}

test "a reading that's passed over still counts in a gain, and isn't left out" with scenarios {
  with_tool(() => {
    rows = "25,100 300,100 320,60 490,60 500,58.5 510,60 690,60 700,61.5 710,60 1025,60"
    write_file("blips/a", run_of(rows))
    result = run_command("blips --window 0")
    expect result.stdout.starts_with("a: 1 step. ")
    expect rows_of("Steps", result.stdout)
      == ["a M 1 300.0 320.0 40.00 40.00", "a M total 40.00 40.00"]
    expect rows_of("To check", result.stdout) == ["a gains 3.00%"]
  })
}

test "passing over a blip hides neither a gain nor a fall in temperature" with scenarios {
  runs: List<Text> = [
    run_of("25,100 300,100 320,60 490,60 500,58.5 510,60 690,60 700,61.5 710,60 1025,60"),
    run_of("25,100 300,100 320,60 500,60 499,61 509,60 1025,60"),
  ]

  printed = run_unsmoothed(runs, exit_code: 1)
  expect results_in(printed)
    == ["a.csv: 1 step", "b.csv: rejected: temperature decreases at index 4 (line 7)"]
  expect rows_of("To check", printed) == ["a.csv gains 3.00%"]
  expect printed == saved_printout("blips-gain-and-cooling")
}

// A run of 100 mg from 0 to 1,000 °C, with a reading every `gap` °C or a little less. It may dry by
// 100 °C, and has a step from 400 to 440 °C. The plateaus beside that lose `slopes` µg per °C. Each
// reading is off by up to `noise` µg.
data Plateaus {
  gap: Spacing,
  is_uneven: Bool,
  drying: Drying,
  loss: StepLoss,
  slopes: (SteepSlope, SteepSlope),
  noise: FaintNoise,
  seed: u64,
}

type Spacing = Int where 1 <= it <= 10
type Drying = Int where 0 <= it <= 5
type StepLoss = Int where 2 <= it <= 30
type SteepSlope = Int where 0 <= it <= 70
type FaintNoise = Int where 0 <= it <= 50

fn Plateaus.curve(self) -> Curve {
  var rng = random.new(@seed), points = List<Point>(), temperature = 0.0
  while temperature <= 1000.0 {
    past = (
      (temperature - 50.0).clamp(0.0, 50.0),
      (temperature - 100.0).clamp(0.0, 300.0),
      (temperature - 400.0).clamp(0.0, 40.0),
      max(temperature - 440.0, 0.0),
    )
    lost = F64(@drying) * past.0 / 50.0
      + F64(@loss) * past.2 / 40.0
      + (F64(@slopes.0) * past.1 + F64(@slopes.1) * past.3) / 1000.0
    points.push(point_at(temperature, 100.0 - lost + F64(@noise) * (rng.float() - 0.5) / 500.0))
    temperature += F64(@gap) * if @is_uneven { 1.0 - rng.float() / 2.0 } else { 1.0 }
  }

  Curve(points)
}

// This is in hundredths of a mg.
type SlightError = Int where 50 <= it.abs() <= 200
type NarrowWindow = Int where 0 <= it <= 20

fn expect_passed_over(plateaus: Plateaus, place: u16, error: SlightError, window: NarrowWindow) {
  points = plateaus.curve().points
  on_plateau = List.filled_by(points.size - 2, at => at + 1).filter(at => {
    130 <= points[at].temperature <= 370 or points[at].temperature >= 470
  })

  at = on_plateau[Int(place) % on_plateau.size]
  faulty = with_reading(Curve(points), at, points[at].mass + Amount(0.01) * error)
  settings = Settings { ..usual, window: F64(window) }
  found = find(spikes.leave_out(faulty), settings)
  expected = find(Curve(points[..at] + points[at + 1..]), settings)

  expect found.size == expected.size
  for index, step in found {
    expect (step.onset - expected[index].onset).abs() <= 1
    expect (step.end - expected[index].end).abs() <= 1
    expect (step.loss - expected[index].loss).abs() <= 0.2
  }
}

test "a run with a slightly wrong reading on a plateau has the steps that it has without it" (
  plateaus: Plateaus,
  place: u16,
  error: SlightError,
  window: NarrowWindow,
) {
  expect_passed_over(plateaus, place, error, window)
}

test "noise doesn't make a small step's corner pass for a wrong reading" {
  plateaus = Plateaus {
    gap: 10,
    is_uneven: false,
    drying: 1,
    loss: 2,
    slopes: (1, 0),
    noise: 43,
    seed: 6,
  }

  expect_passed_over(plateaus, 16, 50, 0)
}
