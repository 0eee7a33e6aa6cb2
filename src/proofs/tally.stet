// Lemmas for the claims in tally.stet.
part of tally

proof fn mean_is_bounded(onsets: Onsets, low: Temperature, high: Temperature) {
  require onsets.count > 0
  require low.units * onsets.count <= onsets.sum_of_units <= high.units * onsets.count
  claim low <= onsets.average() <= high
}

proof fn sum_is_bounded(curves: [Added], place: Size, low: Int, high: Int) {
  require every curve in curves {
    if place < curve.steps.size { low <= onset_units(curve, place) <= high }
  }

  claim low * curves.count(each => place < each.steps.size)
    <= curves.sum(each => onset_units(each, place))
  claim curves.sum(each => onset_units(each, place))
    <= high * curves.count(each => place < each.steps.size)
}

proof fn stays_a_tally(before: Tally, curves: [Added], curve: Added, after: Tally) {
  require is_tally_of(before, curves), adds_curve(before, curve.steps, after)
  claim is_tally_of(after, curves + [curve])

  prove every place in before.onsets.size..after.onsets.size {
    curves.count(each => place < each.steps.size) == 0
      and curves.sum(each => onset_units(each, place)) == 0
  }
}
