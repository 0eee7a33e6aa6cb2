import ./curve { Temperature }

type Material = gypsum | kaolin

fn starting_at(onsets: [Temperature]) -> List<Step> {
  onsets.map(onset => Step { onset, end: onset, loss: 1 })
}

test "first steps are averaged with first steps, and second with second" {
  var tallies = Tallies()
  tallies.add_curve("gypsum", starting_at([100, 400]))
  tallies.add_curve("gypsum", starting_at([111]))
  tallies.add_curve("gypsum", [])
  tallies.add_curve("kaolin", starting_at([500]))

  gypsum = tallies.tally_of("gypsum")
  expect gypsum.curves == 3 and gypsum.steps == 3
  expect gypsum.onsets.map(onsets => onsets.count) == [2, 1]
  expect gypsum.onsets.map(onsets => onsets.average()) == [105.5, 400]
  expect tallies.tally_of("quartz").curves == 0
}

test "the tallies agree with a plain list of curves" (added: List<(Material, List<Temperature>)>) {
  var tallies = Tallies()
  for (material, onsets) in added { tallies.add_curve(material.name, starting_at(onsets)) }

  for material in Material.all {
    curves = added.filter(entry => entry.0 == material).map(entry => entry.1)
    tally = tallies.tally_of(material.name)
    expect tally.curves == curves.size and tally.steps == curves.sum(onsets => onsets.size)
    for place, onsets in tally.onsets {
      in_place = curves.filter_map(each => each.get(place))
      expect onsets.count == in_place.size
      expect onsets.average() == in_place.sum(onset => onset).div(in_place.size, :down)
    }
  }
}
