// What --min-loss does.
import server/scenarios { run_command, write_file }
import ./curve { Amount, Curve, Mass, Temperature }
import ./experiments { Experiment, Reaction, expect_found }
import ./main { run_on_files, run_unsmoothed, with_tool }
import ./printouts { results_in, rows_of, saved_printout }
import ./sample_curves { point_at }
import ./sample_runs { run_of }
import ./steps { Percent, Settings, find, losses, usual }

// Which steps are large enough.

// Expects a drop from 10 mg to `left` to be a step, and the least bit smaller one not to be.
fn expect_smallest_step(left: Amount, options: Str) {
  with_tool(() => {
    for (file, mass) in [("exact", left), ("less", left + 0.000000001)] {
      write_file("edge/{file}", run_of("0,10 400,10 500,{mass} 1000,{mass}"))
    }

    printed = run_command("edge {options}").stdout
    expect printed.contains("exact: 1 step.") and printed.contains("less: 0 steps.")
  })
}

test "a step that loses exactly --min-loss counts, and a smaller one doesn't" with scenarios {
  percent = each(Amount(0.7), 1, 1.1, 7, 14, 28)
  expect_smallest_step(10 - percent.div(10, :down), "--min-loss {percent}")
}

test "the minimum is 1% unless it's given" with scenarios { expect_smallest_step(9.9, "") }

test "a loss that's just under --min-loss is a loss in no step" with scenarios {
  files: List<(Text, Text)> = [
    ("a.csv", run_of("0,10 400,10 500,9.3 1000,9.3")),
    ("b.csv", run_of("0,10 400,10 500,9.301 1000,9.301")),
  ]

  printed = run_on_files(files, "--min-loss 7")
  expect results_in(printed) == ["a.csv: 1 step", "b.csv: 0 steps"]
  expect rows_of("To check", printed)
    == ["b.csv no step near 400.0 °C", "b.csv loses 6.99% in no step, usually 0.00%"]
  expect printed == saved_printout("min-loss-exact")
}

test "a step of exactly the minimum counts in a run that's weighed in micrograms" {
  corners: List<(Temperature, Mass)> = [
    (0, 10_000),
    (50, 10_000),
    (60, 7000),
    (400, 7000),
    (450, 6900),
    (940, 6900),
    (950, 5000),
    (1000, 5000),
  ]
  expect losses(corners) == [3000, 100, 1900]
}

test "a small step is found beside a large one, unless it's below the minimum" {
  reactions: List<Reaction> = [
    Reaction { peak: 100.0, scale: 10.0, loss: 1.2 },
    Reaction { peak: 400.0, scale: 10.0, loss: 90.0 },
  ]
  experiment = Experiment { reactions }
  expect_found(experiment, 0.5, 0.15)
  expect find(experiment.curve(), Settings { ..usual, min_loss: 1.3 }).size == 1
}

test "the minimum is a share of the starting mass, however little of that remains" {
  // The second drop is 0.9% of the starting mass, but 9% of what's left.
  expect losses([(0, 100), (200, 100), (300, 10), (600, 10), (610, 9.1), (1000, 9.1)]) == [90]

  // This one is 1.5% of the starting mass, and follows a loss of nearly all of it.
  expect losses([(0, 100), (200, 100), (300, 2), (600, 2), (610, 0.5), (1000, 0.5)]) == [98, 1.5]

  // This is 1.5% too, but under 1% of the mass after a gain.
  expect losses([(0, 100), (200, 200), (400, 200), (500, 98.5), (1000, 98.5)]) == [1.5]
}

test "the minimum doesn't depend on the unit of mass" {
  unit = each(Amount(0.00001), 1, 1_000_000)
  corners: List<(Temperature, Int)> = [
    (0, 1000),
    (200, 1000),
    (210, 991),
    (600, 991),
    (610, 980),
    (1000, 980),
  ]
  [loss] =
    losses(corners.map(((temperature, mass)) => (temperature, unit * mass))) else panic("one step")
  expect (F64(loss) / F64(unit) - 11.0).abs() < 1e-9
}

// Raising it on a clean, dense curve.

fn expect_only_smaller_dropped(clean: Curve, settings: Settings) {
  steps = find(clean, Settings { ..settings, min_loss: 1 })
  expect find(clean, settings) == steps.filter(
    step => Percent(100).units * i128(step.loss.units)
      >= i128(settings.min_loss.units) * clean.first().mass.units
  )
}

test "a high minimum doesn't merge or hide steps that lose more than it" {
  high = Settings { ..usual, min_loss: 10 }
  close: List<Reaction> = [
    Reaction { peak: 300.0, scale: 12.0, loss: 22.0 },
    Reaction { peak: 350.0, scale: 12.0, loss: 22.0 },
  ]
  expect find(Experiment { reactions: close }.curve(), high).size == 2

  cut_off = Reaction { peak: 990.0, scale: 10.0, loss: 30.0 }
  expect find(Experiment { reactions: [cut_off] }.curve(), high).size == 1
}

test "a high --min-loss doesn't merge two large steps that have sharp corners" with scenarios {
  rows = List.filled_by(501, at => {
    degrees = 25 + at
    lost = Amount((degrees - 200).clamp(0, 20)) + Amount(0.5) * (degrees - 230).clamp(0, 20)
    "{degrees},{100 - lost}"
  })

  printed = run_unsmoothed([run_of(rows.join(" "), "Resin")], "--min-loss {each(5, 9)}")
  expect rows_of("Steps", printed) == [
    "a.csv Resin 1 200.0 220.0 20.00 20.00",
    "a.csv Resin 2 230.0 250.0 10.00 10.00",
    "a.csv Resin total 30.00 30.00",
  ]
  expect printed == saved_printout("min-loss-sharp-corners")
}

test "equal sudden drops stay apart if each is as large as the minimum" {
  (count, loss, min_loss) = each((4, 10.0, Percent(9)), (12, 6.0, 5), (30, 3.0, 2.9))
  stairs = Curve(List.filled_by(600, degrees => {
    point_at(F64(degrees), 100.0 - loss * F64(((degrees - 50) / 8).clamp(0, count)))
  }))

  expect find(stairs, Settings { window: 0.0, min_loss }).size == count
  expect_only_smaller_dropped(stairs, Settings { ..usual, min_loss })
}

type Small = Int where 2 <= it <= 30
type Drawn = List<(u8, Small, Small)> where it.size <= 3

test "on a clean curve, raising the minimum only drops the steps that are below it" (
  drawn: Drawn,
  minimum: Small,
) {
  reactions = drawn.map(((place, scale, loss)) => {
    Reaction { peak: 4.0 * F64(place), scale: F64(scale), loss: F64(loss) }
  })

  clean = Experiment { reactions }.curve()
  expect_only_smaller_dropped(clean, Settings { ..usual, min_loss: Percent(minimum) })
}

// After a flat `plateau` of so many °C, the mass changes by `loss` mg over `width` °C.
data Piece { plateau: Short, width: Short, loss: PieceLoss, is_rounded: Bool, is_gain: Bool }
type Short = Int where 0 <= it <= 40
type PieceLoss = Int where 1 <= it <= 12
type Pieces = List<Piece> where it.size <= 6
type NarrowWindow = Int where 0 <= it <= 20
type Quarters = Int where 1 <= it <= 8

fn lost_in(pieces: [Piece], temperature: F64) -> F64 {
  var lost = 0.0, start = 50.0
  for index, piece in pieces {
    start += F64(piece.plateau)
    along = ((temperature - start) / max(F64(piece.width), 0.001)).clamp(0.0, 1.0)
    done = if piece.is_rounded { along * along * (3.0 - 2.0 * along) } else { along }

    // The sizes differ, since a curve that only has equal sudden drops is a coarse balance's.
    size = F64(piece.loss) * (1.0 + F64(index) / 16.0)
    lost += done * if piece.is_gain { -size / 4.0 } else { size }
    start += F64(piece.width)
  }

  lost
}

test "whatever a clean, dense curve's shape, raising the minimum only drops the smaller steps" (
  pieces: Pieces,
  gap: Quarters,
  is_uneven: Bool,
  window: NarrowWindow,
  minimum: Small,
) {
  clean = Curve(List.filled_by(2400 / gap, at => {
    temperature = (F64(at) + if is_uneven { F64(at % 3) / 4.0 } else { 0.0 }) * F64(gap) / 4.0
    point_at(temperature, 100.0 - lost_in(pieces, temperature))
  }))

  expect_only_smaller_dropped(clean, Settings { window: F64(window), min_loss: Percent(minimum) })
}

// Raising it on a noisy or a coarse one.

test "on a noisy curve, raising the minimum keeps the noise from splitting a step" {
  reaction = Reaction { peak: 500.0, scale: 60.0, loss: 30.0 }
  noisy = Experiment { reactions: [reaction], readings: 400, noise: 2.0 }.curve()
  expect find(noisy, usual).size > 1
  [step] = find(noisy, Settings { ..usual, min_loss: 10 }) else panic("one step")
  expect (step.loss - 30).abs() < 4
}

// This is in tenths of a mg.
type Tick = Int where 2 <= it <= 20
type Loss = Int where 20 <= it <= 60
type Scale = Int where 5 <= it <= 60

test "on a coarse balance, raising the minimum keeps its ticks from splitting a step" (
  tick: Tick,
  loss: Loss,
  scale: Scale,
  gap: Quarters,
) {
  reaction = Reaction { peak: 500.0, scale: F64(scale), loss: F64(loss) }
  resolution = F64(tick) / 10.0
  coarse = Curve(List.filled_by(4000 / gap, at => {
    temperature = F64(at * gap) / 4.0
    point_at(temperature, 100.0 - (reaction.lost_by(temperature) / resolution).round() * resolution)
  }))

  [step] = find(coarse, Settings { ..usual, min_loss: 5 }) else panic("one step")
  expect (F64(step.loss) - reaction.loss).abs() <= 3.0 * resolution
}
