import ./histogram { Histogram, Score, Weight, score_count }

// A histogram that is empty but for the given scores.
pub fn histogram_with(amounts: [(Score, Weight)]) -> Histogram {
  var weights: List<Weight> = List.filled(score_count, 0)
  for (score, amount) in amounts { weights[score] = amount }
  Histogram.of(weights)
}
