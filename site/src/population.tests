import ./helpers { small_town, town_prices }

test "a score that equals a cutoff gets the stricter decision" {
  outcome = small_town().outcome(Cutoffs { review_from: 50, decline_from: 90 })
  expect outcome.accepted == Counts { honest: 900, fraud: 1 }
  expect outcome.reviewed == Counts { honest: 90, fraud: 4 }
  expect outcome.declined == Counts { honest: 10, fraud: 15 }
  expect outcome.flagged == Counts { honest: 100, fraud: 19 }
}

test "the cost is the missed frauds, every review and the honest who were declined" {
  outcome = small_town().outcome(Cutoffs { review_from: 50, decline_from: 90 })
  prices = Prices { missed_fraud: 7000, lost_customer: 300, review: 10 }
  expect Decision.all.map(decision => outcome.cost_of(decision, prices)) == [7000, 940, 3000]
  expect outcome.cost(prices) == 10_940
}

test "cutoffs at the ends accept or decline everyone" {
  expect small_town().outcome(cutoffs.accept_everyone).cost(town_prices) == 20_000
  decline_everyone = Cutoffs { review_from: 0, decline_from: 0 }
  expect small_town().outcome(decline_everyone).cost(town_prices) == 100_000
}
