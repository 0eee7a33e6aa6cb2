import ./curve { Mass }
import ./sample_curves { evenly_spaced, through }

test "a straight line stays straight, however unevenly it was sampled" {
  line = through([(0, 20), (0.1, 19.999), (0.2, 19.998), (333, 16.67), (1000, 10)])
  for cell, level in smooth(line, each(0.0, 10.0, 1e9)) {
    expect (level - (1.0 - F64(temperature_at(line, cell)) / 2000.0)).abs() < 1e-9
  }
}

test "a drop during a hold is spread over the window, and no further" {
  levels = smooth(through([(0, 10), (500, 10), (500, 5), (1000, 5)]), 20.0)
  expect (levels[979] - 1.0).abs() < 1e-9 and levels[981] < 0.999
  expect (levels[1020] - 0.5).abs() < 1e-9 and levels[1018] > 0.501
  expect (levels[999] + levels[1000] - 1.5).abs() < 1e-9
}

test "noise is averaged away" {
  jagged = evenly_spaced(List.filled_by(1001, index => [Mass(10), 10.1, 10, 9.9][index % 4]), 1)

  // The noise is 1% of the mass. Two averages of 11 cells pass under a twentieth of such a wave.
  expect smooth(jagged, 10.0)[20..1980].all(level => (level - 1.0).abs() < 0.01 / 20.0)
}

test "smoothing stays between the lowest and highest masses" (measured: Curve, window: Window) {
  fractions = measured.points.map(point => F64(point.mass) / F64(measured.first().mass))
  rounding = 1e-9 * fractions.sum(fraction => fraction.abs())
  for level in smooth(measured, window) {
    expect fractions.any(fraction => fraction <= level + rounding)
    expect fractions.any(fraction => fraction >= level - rounding)
  }
}
