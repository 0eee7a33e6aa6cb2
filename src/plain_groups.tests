// A slow model of the groups, from the words of their rule, for other tests to compare with.

// Onsets are in tenths of a degree.
pub data PlainStep { curve: Size, number: Int, onset: Int }

// Each curve is a list of its steps' onsets.
pub fn groups_of(curves: [List<Int>], max_gap: Int) -> List<List<PlainStep>> {
  var steps = List<PlainStep>()
  for curve, onsets in curves {
    for at, onset in onsets { steps.push(PlainStep { curve, number: at + 1, onset }) }
  }

  steps.sort_by(step => (step.onset, step.number))
  var pieces = List<List<PlainStep>>()
  for at, step in steps {
    if at == 0 or step.onset - steps[at - 1].onset > max_gap { pieces.push([]) }
    pieces[pieces.size - 1].push(step)
  }

  pieces.flat_map(piece => cut_up(piece))
}

fn cut_up(piece: [PlainStep]) -> List<List<PlainStep>> {
  if Set.of(piece.map(step => step.curve)).size == piece.size { return [copy piece] }

  var choices = List<(Int, Int, Int)>()
  for at in 1..piece.size {
    (left, right) = (piece[at - 1], piece[at])
    if left.onset == right.onset and left.number == right.number { continue }

    cooler = Set.of(piece[..at].map(step => step.curve))
    hotter = Set.of(piece[at..].map(step => step.curve))
    choices.push((-cooler.intersection(hotter).size, left.onset - right.onset, at))
  }

  (_, _, best) = choices.min() else panic("two steps of a curve never tie")
  cut_up(piece[..best]) + cut_up(piece[best..])
}

// A half rounds away from zero.
pub fn average_of(group: [PlainStep]) -> Int {
  sum = group.sum(step => step.onset)
  sum.sign() * ((2 * sum.abs() + group.size) / (2 * group.size))
}
