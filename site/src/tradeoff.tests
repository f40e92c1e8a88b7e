import ./helpers { histogram_with, small_town }
import ./histogram { max_weight }
import ./wording

expect rates_at(small_town(), 50) == Rates { false_alarms: 0.1, catches: 0.95 }
expect ranking(small_town()) == Ranking { right: 900 + 4 * 1890 + 15 * 1990, pairs: 40_000 }

test "two groups with one shape are a coin toss" {
  twins = ranking(Population { honest: small_town().honest, fraud: small_town().honest })
  expect twins.right * 2 == twins.pairs
}

test "a perfect score's ranking fits, at the curves' full weight" {
  (honest, fraud) = (histogram_with([(0, max_weight)]), histogram_with([(99, max_weight)]))
  perfect = ranking(Population { honest, fraud })
  expect wording.percent(perfect.right, perfect.pairs) == "100%"
}
