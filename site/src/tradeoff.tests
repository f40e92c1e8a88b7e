import ./backtest { Backtest }
import ./helpers { band, histogram_with, small_town, weights_of }
import ./histogram { max_weight, score_count }
import ./spans { single_scores }
import ./wording

expect rates_at(small_town(), 50) == Rates { false_alarms: 0.1, catches: 0.95 }

expect ranking(small_town(), single_scores)
  == Ranking { right: 900 + 4 * 1890 + 15 * 1990, pairs: 40_000 }

test "two groups with one shape are a coin toss" {
  twins =
    ranking(Population { honest: small_town().honest, fraud: small_town().honest }, single_scores)
  expect twins.right * 2 == twins.pairs
}

test "a perfect score's ranking fits, at the curves' full weight" {
  (honest, fraud) = (histogram_with([(0, max_weight)]), histogram_with([(99, max_weight)]))
  perfect = ranking(Population { honest, fraud }, single_scores)
  expect wording.percent(perfect.right, perfect.pairs) == "100%"
}

test "the largest back-test's ranking is exact, so one stray case keeps it from 100%" {
  bands = List.filled_by(score_count, score => {
    if score < 50 { band(score, score, 100_000_000, 0) } else { band(score, score, 0, 100_000_000) }
  })

  for (strays, shown) in [(0, "100%"), (1, ">99.9%")] {
    backtest = Backtest.of(bands[..99] + [band(99, 99, strays, 100_000_000)])
    found = ranking(weights_of(backtest), backtest.spans())
    expect wording.percent(found.right, found.pairs) == shown
  }
}
