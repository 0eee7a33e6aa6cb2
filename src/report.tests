import random
import ./curve { Degrees }
import ./plain_groups { PlainStep }
import ./printouts { rows_of }
import ./steps { Step }

test loss_cells {
  1.23456, 10                => ["1.234", "12.34"]
  0.0012345, 0.01            => ["0.001234", "12.34"]
  0, 100                     => ["0.00", "0.00"]
  250_000.9, 1_000_000       => ["250000", "25.00"]
  1_000_000_000, 0.000000001 => ["1000000000.000000000", "100000000000000000000.00"]
}

test "printed losses never add up to more than their printed total" (a: u32, b: u32, rest: u32) {
  start = Amount.units(Int(a) + b + rest + 1)
  printed = [Int(a), Int(b), Int(a) + b].map(units => {
    loss_cells(Amount.units(units), start)
      .map(cell => Amount.read(cell) else panic("it's a number"))
  })

  for column in 0..2 {
    expect printed[0][column] + printed[1][column] <= printed[2][column]
  }
}

fn measured_as(material: Str, starting_mass: Mass, total_loss: Amount, steps: [Step]) -> Measured {
  Measured {
    material,
    coolest: 25,
    hottest: 1025,
    starting_mass,
    total_loss,
    largest_gain: 0,
    steps,
  }
}

test "the tables list every step, each material in order, and each rejected run" {
  found: List<Step> = [
    Step { onset: 100.04, end: 150.05, loss: 1.5 },
    Step { onset: 600, end: 700, loss: 2 },
  ]
  var tallies = Tallies()
  tallies.add_curve("Quartz", [])
  tallies.add_curve("Gypsum", found)
  outcomes: List<(Text, Outcome)> = [
    ("a", :measured(measured_as("Quartz", 10, 0, []))),
    ("b", :rejected("the temperature never rises")),
    ("c", :measured(measured_as("Gypsum", 20, 4, found))),
  ]

  expect final_tables(outcomes, tallies, 25.0) == """
    Steps
    File  Material   Step  Onset °C  End °C  Mass lost  % lost
    a     Quartz    total                        0.000    0.00
    c     Gypsum        1     100.0   150.1      1.500    7.50
    c     Gypsum        2     600.0   700.0      2.000   10.00
    c     Gypsum    total                        4.000   20.00

    Materials
    Material  Curves  Steps  Average onsets °C (curves in each)
    Gypsum         1      2  100.0 (1), 600.0 (1)
    Quartz         1      0

    Summary
    Material  Group  Curves  Onset °C  Lowest  Highest  % lost  Least   Most
    Gypsum        1       1     100.0   100.0    100.0    7.50   7.50   7.50
    Gypsum        2       1     600.0   600.0    600.0   10.00  10.00  10.00
    Gypsum    other       1                               2.50   2.50   2.50
    Quartz    other       1                               0.00   0.00   0.00

    To check: none

    Rejected
    File  Reason
    b     the temperature never rises

    """
}

test "a name can't send control characters to the terminal" {
  measured = measured_as("\u{1b}[2J", 10, 0, [])
  var tallies = Tallies()
  tallies.add_curve(measured.material, [])
  printed = counted_line("\u{1b}a", measured, tallies.grouped(measured.material, 25.0))
    + rejected_line("\u{1b}b", "why")
    + final_tables([("\u{1b}a", :measured(measured)), ("\u{1b}b", :rejected("why"))], tallies, 25.0)
  expect not printed.contains("\u{1b}")
}

// The drawn numbers are few, and fall on and beside each limit.
type Pick = Int where 0 <= it <= 5
type DrawnSteps = List<(Pick, Pick, Pick)> where it.size <= 4
data Drawn { is_kaolin: Bool, steps: DrawnSteps, lead: Pick, lag: Pick, other: Pick, gain: Pick }

// Temperatures are in tenths of a degree, and losses in hundredths of a percent.
data PlainCurve {
  file: Text,
  material: Text,
  onsets: List<Int>,
  losses: List<Int>,
  from: Int,
  to: Int,
  other: Int,
  gain: Int,
}

fn PlainCurve.of(file: Str, drawn: Drawn) -> PlainCurve {
  (degrees, points) = ([0, 1, 100, 101, 250, 251], [0, 1, 200, 201, 202, 401])
  onsets = drawn.steps.map(step => 3000 + 250 * step.0 + degrees[step.1]).sorted()
  PlainCurve {
    file,
    material: if drawn.is_kaolin { "Kaolin" } else { "Gypsum" },
    onsets,
    losses: drawn.steps.map(step => 100 + points[step.2]),
    from: (onsets.first() else 3500) - 250 * drawn.lead,
    to: (onsets.last() else 3500) + 250 * drawn.lag,
    other: points[drawn.other],
    gain: points[drawn.gain],
  }
}

// Each onset and loss is off by a little, which the Steps table rounds away.
fn PlainCurve.measured(self) -> Measured {
  steps = List.filled_by(@onsets.size, at => Step {
    onset: Degrees(0.1) * @onsets[at] - 0.05,
    end: Degrees(0.1) * @onsets[at] - 0.05,
    loss: Amount(0.001) * @losses[at] + 0.0002,
  })

  Measured {
    material: @material,
    coolest: Degrees(0.1) * @from,
    hottest: Degrees(0.1) * @to,
    starting_mass: 10,
    total_loss: Amount(0.001) * (@losses.sum() + @other) + 0.0009,
    largest_gain: Amount(0.001) * @gain + 0.0009,
    steps,
  }
}

fn as_degrees(units: Int) -> Text { "{units / 10}.{units % 10}" }

fn as_percent(units: Int) -> Text { "{units / 100}.{(units % 100).zero_pad(2)}" }

// The least value that half of them are no higher than.
fn plain_median(values: [Int]) -> Int {
  values.filter(value => 2 * values.count(other => other <= value) >= values.size).min()
    else panic("there are some")
}

fn plain_spread(values: [Int], average: Int, show: fn(Int) -> Text) -> Text {
  sorted = values.sorted()
  "{show(average)} {show(sorted[0])} {show(sorted[sorted.size - 1])}"
}

fn plain_losses(group: [PlainStep], curves: [PlainCurve]) -> List<Int> {
  group.map(step => curves[step.curve].losses[step.number - 1])
}

// `curves` are all of one material's.
fn plain_summary(curves: [PlainCurve]) -> List<Text> {
  material = curves.first()?.material else return []
  var rows = List<Text>()
  for index, group in plain_groups.groups_of(curves.map(each => each.onsets), 250) {
    onsets = plain_spread(group.map(step => step.onset), plain_groups.average_of(group), as_degrees)
    losses = plain_losses(group, curves)
    lost = plain_spread(losses, losses.sum() / losses.size, as_percent)
    rows.push("{material} {index + 1} {group.size} {onsets} {lost}")
  }

  others = curves.map(each => each.other)
  rows + [
    "{material} other {curves.size} {plain_spread(others, others.sum() / others.size, as_percent)}",
  ]
}

fn plain_reasons(own: PlainCurve, curves: [PlainCurve]) -> List<Text> {
  var reasons = List<Text>()
  for group in plain_groups.groups_of(curves.map(each => each.onsets), 250) {
    average = plain_groups.average_of(group)
    having = group.map(step => curves[step.curve].file)
    lacking = curves.filter(each => not having.has(each.file) and each.from <= average <= each.to)
    is_extra = having.size < lacking.size
    if lacking.has(own) and not is_extra { reasons.push("no step near {as_degrees(average)} °C") }

    step = group.first_where(step => curves[step.curve].file == own.file) else continue
    (onset, usual_onset) = (step.onset, plain_median(group.map(each => each.onset)))
    (loss, usual_loss) = (own.losses[step.number - 1], plain_median(plain_losses(group, curves)))
    if is_extra { reasons.push("extra step at {as_degrees(onset)} °C") }
    if not is_extra and (onset - usual_onset).abs() > 100 {
      reasons.push(
        "step {step.number} starts at {as_degrees(onset)} °C, usually {as_degrees(usual_onset)} °C"
      )
    }

    if not is_extra and (loss - usual_loss).abs() > 200 {
      reasons.push(
        "step {step.number} loses {as_percent(loss)}%, usually {as_percent(usual_loss)}%"
      )
    }
  }

  usual = plain_median(curves.map(each => each.other))
  if (own.other - usual).abs() > 200 {
    reasons.push("loses {as_percent(own.other)}% in no step, usually {as_percent(usual)}%")
  }

  if own.gain > 200 { reasons.push("gains {as_percent(own.gain)}%") }
  reasons.map(reason => "{own.file} {reason}")
}

test "the summary and the curves to check agree with a plain model's, in any order of arrival" (
  drawn: List<Drawn>,
  seed: u32,
) {
  curves = List.filled_by(drawn.size, at => PlainCurve.of("run-{at}", drawn[at]))
  var arrivals = copy curves, rng = random.new(seed), tallies = Tallies()
  rng.shuffle(edit arrivals)
  for each in arrivals { tallies.add_curve(each.material, each.measured().steps) }

  outcomes = curves.map(each => (each.file, Outcome.measured(each.measured())))
  tables = final_tables(outcomes, tallies, 25.0)
  expect rows_of("Summary", tables) == ["Gypsum", "Kaolin"].flat_map(
    name => plain_summary(curves.filter(each => each.material == name))
  )
  expect rows_of("To check", tables) == curves.flat_map(
    own => plain_reasons(own, curves.filter(each => each.material == own.material))
  )
}
