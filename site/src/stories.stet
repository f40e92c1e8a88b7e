// The scenario that the page opens with: a good score, and one fraud in a hundred.
import ./cutoffs { Cutoffs }
import ./population { Prices }
import ./scenario { Scenario }
import ./shape { Hump, Shape }

pub const opening = Scenario {
  honest: Shape { main: Hump { center: 32, spread: 120 }, second: Hump { center: 88, spread: 40 } },
  fraud: Shape { main: Hump { center: 66, spread: 120 }, second: Hump { center: 12, spread: 50 } },
  applications: 100_000,
  fraud_rate: 100,
  cutoffs: Cutoffs { review_from: 52, decline_from: 60 },
  prices: Prices { missed_fraud: 2500, lost_customer: 300, review: 25 },
  reviewers: 12,
  caseload: 400,
}
