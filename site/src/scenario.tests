import ./cheapest { Quote }
import ./helpers { Sketch, histogram_with }
import ./histogram { score_count }

test "the frauds are the nearest whole number to the rate" {
  expect opening.distributions().people.everyone() == Counts { honest: 99_000, fraud: 1000 }
  expect Scenario { ..opening, applications: 149 }.frauds() == 1
  expect Scenario { ..opening, applications: 150 }.frauds() == 2
  expect Scenario { ..opening, applications: 1 }.frauds() == 0
}

test "the fraud wave swamps reviewers who coped before" {
  expect opening.desk().quote(opening.cutoffs).reviews <= 4800
  expect Scenario { ..opening, fraud_rate: 800 }.desk().quote(opening.cutoffs).reviews > 4800
}

// A slow model, which walks over the scores and uses no running totals. It lists every pair that
// fits, and takes the first in README.md's order.
fn cheapest_by_hand(desk: Desk) -> Quote? {
  honest = List.filled_by(score_count, score => desk.people.honest.at(score))
  fraud = List.filled_by(score_count, score => desk.people.fraud.at(score))
  var quotes = List<Quote>()
  for low in 0..=score_count {
    var cost = fraud[..low].sum() * desk.prices.missed_fraud, reviews = 0
    cost += honest[low..].sum() * desk.prices.lost_customer
    quotes.push(Quote { cutoffs: Cutoffs { review_from: low, decline_from: low }, cost, reviews })
    for score in low..score_count {
      cases = honest[score] + fraud[score]
      reviews += cases
      cost += cases * desk.prices.review - honest[score] * desk.prices.lost_customer
      cutoffs = Cutoffs { review_from: low, decline_from: score + 1 }
      if reviews <= desk.capacity { quotes.push(Quote { cutoffs, cost, reviews }) }
    }
  }

  quotes.min_by(it => (it.cost, it.reviews, -it.cutoffs.review_from, -it.cutoffs.decline_from))
}

test "the advice agrees with a slow model" (scenario: Scenario) {
  desk = scenario.desk()
  expect desk.people.everyone().total() == scenario.applications
  expect desk.cheapest() == cheapest_by_hand(desk)
}

test "the advice agrees with it for a back-test too" (scenario: Scenario, sketch: Sketch) {
  desk = Scenario { ..scenario, backtest: Backtest.of(sketch.bands()) }.desk()
  expect desk.people.everyone().total() == scenario.applications
  expect desk.cheapest() == cheapest_by_hand(desk)
}

// With so few cases and such small prices, most desks have several cheapest pairs.
type Few = Int where 0 <= it <= 3

test "ties are broken as the slow model breaks them" (
  cases: (Few, Few, Few, Few, Few, Few),
  costs: (Few, Few, Few),
  capacity: Few,
) {
  people = Population {
    honest: histogram_with([(0, cases.0), (50, cases.1), (99, cases.2)]),
    fraud: histogram_with([(0, cases.3), (50, cases.4), (99, cases.5)]),
  }

  prices = Prices { missed_fraud: costs.0, lost_customer: costs.1, review: costs.2 }
  desk = Desk { people, prices, capacity: 2 * capacity }
  expect desk.cheapest() == cheapest_by_hand(desk)
}

// The share of a group at each score, straight from the formula for a bell curve.
fn shares_by_hand(curve: Shape) -> List<F64> {
  var shares = List.filled(score_count, 0.0)
  for (hump, percent) in [
    (curve.main, 100 - curve.second_percent),
    (curve.second, curve.second_percent),
  ] {
    bell = List.filled_by(score_count, score => {
      (-50.0 * F64((score - hump.center).pow(2)) / F64(hump.spread.pow(2))).exp()
    })

    area = bell.sum()
    for score, height in bell { shares[score] += height / area * F64(percent) / 100.0 }
  }

  shares
}

// Half a case is for rounding to whole cases, and a two-hundredth is for the weights.
test "below every cutoff, the cases are what the bell curves give" (drawn: Scenario) {
  scenario = Scenario {
    ..drawn,
    applications: each(drawn.applications, 10_000_000),
    backtest: none,
  }

  people = scenario.distributions().people
  for (cases, curve) in [(people.honest, scenario.honest), (people.fraud, scenario.fraud)] {
    shares = shares_by_hand(curve)
    for cutoff in 0..=score_count {
      expect F64(cases.below(cutoff)).is_near(F64(cases.total()) * shares[..cutoff].sum(), 0.505)
    }
  }
}
