import ./helpers { small_town }

expect rates_at(small_town(), 50) == Rates { false_alarms: 0.1, catches: 0.95 }
expect ranking(small_town()) == Ranking { right: 900 + 4 * 1890 + 15 * 1990, pairs: 40_000 }

test "two groups with one shape are a coin toss" {
  twins = ranking(Population { honest: small_town().honest, fraud: small_town().honest })
  expect twins.right * 2 == twins.pairs
}
