test loss_cells {
  1.23456, 10                => ["1.234", "12.34"]
  0.0012345, 0.01            => ["0.001234", "12.34"]
  0, 100                     => ["0.00", "0.00"]
  250_000.9, 1_000_000       => ["250000", "25.00"]
  1_000_000_000, 0.000000001 => ["1000000000.000000000", "100000000000000000000.00"]
}

test "printed losses never add up to more than their printed total" (a: u32, b: u32, rest: u32) {
  start = Amount.units(Int(a) + b + rest + 1)
  printed = [Int(a), Int(b), Int(a) + b].map(units => {
    loss_cells(Amount.units(units), start)
      .map(cell => Amount.read(cell) else panic("it's a number"))
  })

  for column in 0..2 {
    expect printed[0][column] + printed[1][column] <= printed[2][column]
  }
}

fn measured_as(material: Str, starting_mass: Mass, total_loss: Amount, steps: [Step]) -> Measured {
  Measured {
    material,
    coolest: 25,
    hottest: 1025,
    starting_mass,
    total_loss,
    largest_gain: 0,
    steps,
  }
}

test "the tables list every step, each material in order, and each rejected run" {
  found: List<Step> = [
    Step { onset: 100.04, end: 150.05, loss: 1.5 },
    Step { onset: 600, end: 700, loss: 2 },
  ]
  var tallies = Tallies()
  tallies.add_curve("Quartz", [])
  tallies.add_curve("Gypsum", found)
  outcomes: List<(Text, Outcome)> = [
    ("a", :measured(measured_as("Quartz", 10, 0, []))),
    ("b", :rejected("the temperature never rises")),
    ("c", :measured(measured_as("Gypsum", 20, 4, found))),
  ]

  expect final_tables(outcomes, tallies, 25.0) == """
    Steps
    File  Material   Step  Onset °C  End °C  Mass lost  % lost
    a     Quartz    total                        0.000    0.00
    c     Gypsum        1     100.0   150.1      1.500    7.50
    c     Gypsum        2     600.0   700.0      2.000   10.00
    c     Gypsum    total                        4.000   20.00

    Materials
    Material  Curves  Steps  Average onsets °C (curves in each)
    Gypsum         1      2  100.0 (1), 600.0 (1)
    Quartz         1      0

    Summary
    Material  Group  Curves  Onset °C  Lowest  Highest  % lost  Least   Most
    Gypsum        1       1     100.0   100.0    100.0    7.50   7.50   7.50
    Gypsum        2       1     600.0   600.0    600.0   10.00  10.00  10.00
    Gypsum    other       1                               2.50   2.50   2.50
    Quartz    other       1                               0.00   0.00   0.00

    To check: none

    Rejected
    File  Reason
    b     the temperature never rises

    """
}

test "a name can't send control characters to the terminal" {
  measured = measured_as("\u{1b}[2J", 10, 0, [])
  var tallies = Tallies()
  tallies.add_curve(measured.material, [])
  printed = counted_line("\u{1b}a", measured, tallies.grouped(measured.material, 25.0))
    + rejected_line("\u{1b}b", "why")
    + final_tables([("\u{1b}a", :measured(measured)), ("\u{1b}b", :rejected("why"))], tallies, 25.0)
  expect not printed.contains("\u{1b}")
}
