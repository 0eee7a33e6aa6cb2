// Finds the peaks of a curve that loses these amounts in turn.
fn peaks_of(losses: [Int]) -> List<Peak> {
  levels = List.filled_by(losses.size + 1, index => F64(1000 - losses[..index].sum()))
  find(levels, 1.0, 3)
}

test "a peak leaves out the plateaus around it" {
  expect peaks_of([0, 0, 0, 5, 20, 5, 0, 0, 0]) == [Peak { from: 3, top: 4, to: 6 }]
}

test "a peak leaves out a steady drift" {
  expect peaks_of([2, 2, 2, 7, 22, 7, 2, 2, 2]) == [Peak { from: 3, top: 4, to: 6 }]
}

test "peaks that run together are split where the loss is slowest" {
  expect peaks_of([0, 0, 10, 30, 12, 8, 15, 40, 10, 0, 0])
    == [Peak { from: 2, top: 3, to: 5 }, Peak { from: 5, top: 7, to: 9 }]
}

test "a dip that's within the noise doesn't split a peak" {
  expect peaks_of([0, 0, 10, 30, 28, 31, 10, 0, 0]) == [Peak { from: 2, top: 5, to: 7 }]
}

test "a flat, a steady or a merely noisy curve has no peaks" {
  expect peaks_of([]).is_empty()
  expect peaks_of([0, 0, 0, 0]).is_empty()
  expect peaks_of([9, 9, 9, 9]).is_empty()
  expect peaks_of([9, 10, 8, 8, 10, 9]).is_empty()
}

test "a rate that's highest at an end isn't a peak, and isn't added to the next" {
  expect peaks_of([30, 10, 0, 0, 0, 20, 0, 0, 0, 10, 30]) == [Peak { from: 5, top: 5, to: 6 }]
}
