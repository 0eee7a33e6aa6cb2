import ./curve { Amount, Mass, Temperature }
import ./sample_curves { evenly_spaced, through }

// Returns the indexes that are passed over, of readings that are 10 °C apart.
fn passed_over(masses: [Mass]) -> List<Int> {
  read = evenly_spaced(masses, 10)
  kept = pass_over(read).points
  List.filled_by(masses.size, at => at).filter(at => not kept.has(read.points[at]))
}

test "a blip is passed over next to a step or an end, and its neighbors are kept" {
  expect passed_over([100, 100, 100, 99, 100, 98, 96, 96]) == [3]
  expect passed_over([100, 100, 90, 80, 81, 80, 80]) == [4]
  expect passed_over([100, 101, 100, 100, 100, 99, 100]) == [1, 5]
}

test "a blip on a steep plateau is passed over, though the mass never rises" {
  expect passed_over([100, 99, 98, 97.5, 96, 95, 94, 93, 92]) == [3]
  expect passed_over([100, 99.5, 98, 97, 96, 95, 94]) == [1]
}

test "small steps and the valley between two close ones aren't blips" {
  expect passed_over([100, 100, 99, 98.5, 98.5, 98.5, 98.5]) == []
  expect passed_over([100, 100, 100, 99, 99, 98, 98, 98]) == []
  expect passed_over([100, 100, 100, 97, 95, 91, 88, 88, 88, 88]) == []
}

test "a run that's too short for a plateau keeps the corner of its step" {
  short = through([(0, 100), (1, 100), (2, 99.4), (4, 98.2), (6, 98.2)])
  expect pass_over(short).points == short.points
}

test "the top of a gain isn't a blip" {
  expect passed_over([100, 100.5, 101, 101.5, 101, 100.5, 100]) == []
}

test "a coarse balance's flicker isn't a blip" {
  ticks: List<Mass> = [100, 100, 100, 99, 99, 98, 98, 97, 97, 96, 96, 96]
  expect passed_over(ticks + [97, 96, 96, 96]) == []
}

type Gap = Int where 0 <= it <= 12
type Gaps = List<Gap> where it.size >= 2

test "one step between flat plateaus keeps all its readings, however they're spaced" (
  gaps: (Gaps, Gaps, Gaps),
  rate: u8,
) {
  var points: List<Point> = [Point { temperature: 0, mass: 100 }]
  for part, spacing in [gaps.0 + [1], gaps.1, [Gap(1)] + gaps.2] {
    for gap in spacing {
      last = points[points.size - 1]
      loss = if part == 1 { Amount(0.01) * (gap * rate) } else { Amount(0) }
      points.push(Point { temperature: last.temperature + Degrees(gap), mass: last.mass - loss })
    }
  }

  expect pass_over(Curve(points)).points == points
}
