// What a field or a slider does to the scenario.
import ./population { Dollars }
import ./scenario { Applications, Caseload, FraudRate, Group, Reviewers, Scenario }
import ./shape { SecondPercent }

pub type Entry =
  | fraud_rate(FraudRate)
  | applications(Applications)
  | second_hump(group: Group, percent: SecondPercent)
  | reviewers(Reviewers)
  | caseload(Caseload)
  | missed_fraud(Dollars)
  | lost_customer(Dollars)
  | review(Dollars)

pub fn with_entry(take scenario: Scenario, entry: Entry) -> Scenario {
  claim if entry is :fraud_rate(fraud_rate) { result == Scenario { ..old scenario, fraud_rate } }

  match entry {
    :fraud_rate(rate) => scenario.fraud_rate = rate
    :applications(count) => scenario.applications = count
    :second_hump(group, percent) => scenario.shape(group).second_percent = percent
    :reviewers(count) => scenario.reviewers = count
    :caseload(count) => scenario.caseload = count
    :missed_fraud(price) => scenario.prices.missed_fraud = price
    :lost_customer(price) => scenario.prices.lost_customer = price
    :review(price) => scenario.prices.review = price
  }

  scenario
}
