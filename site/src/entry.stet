// What one move of any control does to the scenario.
import ./cutoffs { Cutoffs }
import ./histogram { Cutoff }
import ./population { Dollars }
import ./scenario { Applications, Caseload, FraudRate, Group, Reviewers, Scenario }
import ./shape { Hump, Part, SecondPercent }

pub type Entry =
  | fraud_rate(FraudRate)
  | applications(Applications)
  | second_hump(group: Group, percent: SecondPercent)
  | reviewers(Reviewers)
  | caseload(Caseload)
  | missed_fraud(Dollars)
  | lost_customer(Dollars)
  | review(Dollars)
  | review_from(Cutoff)
  | decline_from(Cutoff)
  | cutoffs(Cutoffs)
  | hump(group: Group, part: Part, hump: Hump)

pub fn with_entry(take scenario: Scenario, entry: Entry) -> Scenario {
  claim if entry is :fraud_rate(fraud_rate) { result == Scenario { ..old scenario, fraud_rate } }
  claim entry is :fraud_rate(_) or result.fraud_rate == old scenario.fraud_rate

  match entry {
    :fraud_rate(rate) => scenario.fraud_rate = rate
    :applications(count) => scenario.applications = count
    :second_hump(group, percent) => scenario.shape(group).second_percent = percent
    :reviewers(count) => scenario.reviewers = count
    :caseload(count) => scenario.caseload = count
    :missed_fraud(price) => scenario.prices.missed_fraud = price
    :lost_customer(price) => scenario.prices.lost_customer = price
    :review(price) => scenario.prices.review = price
    :review_from(cutoff) => scenario.cutoffs = scenario.cutoffs.reviewing_from(cutoff)
    :decline_from(cutoff) => scenario.cutoffs = scenario.cutoffs.declining_from(cutoff)
    :cutoffs(pair) => scenario.cutoffs = pair
    :hump(group, part, moved) => {
      edit hump = scenario.shape(group).hump(part)
      hump = moved
    }
  }

  scenario
}
