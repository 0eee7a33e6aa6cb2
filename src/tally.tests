import ./curve { Temperature }
import ./plain_groups

type Material = gypsum | kaolin

fn starting_at(onsets: [Temperature]) -> List<Step> {
  onsets.map(onset => Step { onset, end: onset, loss: 1 })
}

test "steps are averaged with those of their own material that start near them" {
  var tallies = Tallies()
  tallies.add_curve("gypsum", starting_at([100, 400]))
  tallies.add_curve("gypsum", starting_at([50, 111]))
  tallies.add_curve("gypsum", [])
  tallies.add_curve("kaolin", starting_at([410]))

  gypsum = tallies.grouped("gypsum", 25.0)
  expect gypsum.curves == 3 and gypsum.steps == 4
  expect gypsum.groups.map(group => group.size) == [1, 2, 1]
  expect gypsum.groups.map(group => group.average) == [50, 105.5, 400]
  expect tallies.grouped("quartz", 25.0) == Grouped { curves: 0, steps: 0, groups: [] }
}

test "onsets are rounded before they're matched or averaged" {
  var tallies = Tallies()
  for onset in [Temperature(99.95), 100.049, 125.049] {
    tallies.add_curve("a", starting_at([onset]))
  }

  for onset in [Temperature(100.049), 100.049, 100.149] {
    tallies.add_curve("b", starting_at([onset]))
  }

  expect tallies.grouped("a", 25.0).groups.map(group => group.size) == [3]
  expect tallies.grouped("b", 25.0).groups.map(group => group.average) == [100]
}

// A half rounds away from zero.
fn in_tenths(onset: Temperature) -> Int {
  onset.units.sign() * ((onset.units.abs() + 50_000_000) / 100_000_000)
}

test "the tallies agree with a plain list of curves" (added: List<(Material, List<Temperature>)>) {
  var tallies = Tallies()
  for (material, onsets) in added {
    tallies.add_curve(material.name, starting_at(onsets.sorted()))
  }

  for material in Material.all {
    curves = added.filter(entry => entry.0 == material).map(entry => entry.1.sorted())
    tally = tallies.grouped(material.name, 25.0)
    expect tally.curves == curves.size and tally.steps == curves.sum(onsets => onsets.size)

    expected =
      plain_groups.groups_of(curves.map(onsets => onsets.map(onset => in_tenths(onset))), 250)
    expect tally.groups.map(group => (group.size, group.average.units))
      == expected.map(group => (group.size, plain_groups.average_of(group)))
  }
}
