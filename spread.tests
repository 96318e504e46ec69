test "any five numbers in a row give positions that are over a tenth of the range apart" (
  first: u16,
) {
  positions = List.filled_by(5, at => spread(Int(first) + at, 100)).sorted()
  expect 0 <= positions[0] and positions[4] < 100
  for at in 1..5 { expect positions[at] - positions[at - 1] > 10 }
}
