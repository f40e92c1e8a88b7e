import ./histogram { score_count }
import ./population { Counts }
import ./stories { Story, opening }

test "the frauds are the nearest whole number to the rate" {
  expect opening.population().everyone() == Counts { honest: 99_000, fraud: 1000 }
  expect Scenario { ..opening, applications: 149 }.frauds() == 1
  expect Scenario { ..opening, applications: 150 }.frauds() == 2
  expect Scenario { ..opening, applications: 1 }.frauds() == 0
}

test "the fraud wave swamps reviewers who coped before" {
  expect opening.desk().quote(opening.cutoffs).reviews <= 4800
  expect Story.wave.scenario().desk().quote(opening.cutoffs).reviews > 4800
}

// A slow model, which walks over the scores and uses no running totals.
fn lowest_cost_by_hand(desk: Desk) -> Int {
  honest = List.filled_by(score_count, score => desk.people.honest.at(score))
  fraud = List.filled_by(score_count, score => desk.people.fraud.at(score))
  var lowest = Int.max_value()
  for low in 0..=score_count {
    var cost = fraud[..low].sum() * desk.prices.missed_fraud, reviews = 0
    cost += honest[low..].sum() * desk.prices.lost_customer
    lowest = min(lowest, cost)
    for score in low..score_count {
      cases = honest[score] + fraud[score]
      reviews += cases
      cost += cases * desk.prices.review - honest[score] * desk.prices.lost_customer
      if reviews <= desk.capacity { lowest = min(lowest, cost) }
    }
  }

  lowest
}

test "the advice agrees with a slow model" (scenario: Scenario) {
  desk = scenario.desk()
  expect desk.people.everyone().total() == scenario.applications
  expect desk.cheapest().cost == lowest_cost_by_hand(desk)
}
