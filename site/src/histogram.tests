import ./helpers { histogram_with }

test "a range has its lower score and not its upper one" {
  histogram = histogram_with([(0, 1), (40, 20), (60, 300), (99, 4000)])
  expect histogram.between(40, 60) == 20
  expect histogram.below(40) == 1
  expect histogram.at_or_above(60) == 4300
  expect histogram.at_or_above(100) == 0
  expect histogram.total() == 4321
}

test "thirds of ten cases still make ten" {
  cases = histogram_with([(10, 1), (20, 1), (30, 1)]).scaled_to(10)
  expect [cases.at(10), cases.at(20), cases.at(30)] == [3, 4, 3]
}

// Even a hundred of these fit in one histogram.
type Weight = Int where 0 <= it <= 9_000_000

test "no case is put at a score that has no weight" (
  amounts: List<(Score, Weight)>,
  count: Amount,
) {
  shape = histogram_with(amounts.map(it => (it.0, Amount(it.1))) + [(50, 1)])
  cases = shape.scaled_to(count)
  for score in 0..score_count {
    if shape.at(score) == 0 { expect cases.at(score) == 0 }
  }
}

expect rounded_share(5, 1, 2) == 3
expect rounded_share(49, 1, 100) == 0
