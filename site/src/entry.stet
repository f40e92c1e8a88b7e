// What one move of any control does to the scenario.
import ./backtest { Backtest }
import ./cutoffs { Cutoffs, Line }
import ./histogram { Cutoff }
import ./population { Dollars, Group }
import ./rarity { FraudRate }
import ./scenario { Applications, Caseload, Reviewers, Scenario }
import ./shape { Hump, Part, SecondPercent }

pub type Entry =
  | fraud_rate(FraudRate)
  | applications(Applications)
  | second_hump(group: Group, percent: SecondPercent)
  | reviewers(Reviewers)
  | caseload(Caseload)
  | missed_fraud(Dollars)
  | lost_customer(Dollars)
  | review(Dollars)
  | cutoff(Line, Cutoff)
  | cutoffs(Cutoffs)
  | hump(group: Group, part: Part, hump: Hump)
  | backtest(Backtest)
  | drawn_curves

pub fn with_entry(take scenario: Scenario, entry: Entry) -> Scenario {
  claim if entry is :fraud_rate(fraud_rate) { result == Scenario { ..old scenario, fraud_rate } }
  claim entry is :fraud_rate(_) or result.fraud_rate == old scenario.fraud_rate
  claim if entry is :backtest(pasted) { result == Scenario { ..old scenario, backtest: pasted } }
  claim if entry is :drawn_curves { result == Scenario { ..old scenario, backtest: none } }
  claim entry is :backtest(_) | :drawn_curves or result.backtest == old scenario.backtest

  // Nothing changes the humps behind a back-test, so going back finds them as they were.
  claim if old scenario.backtest is not none {
    result.honest == old scenario.honest and result.fraud == old scenario.fraud
  }

  if scenario.backtest is not none and entry is :hump(_, _, _) | :second_hump(_, _) {
    return scenario
  }

  match entry {
    :fraud_rate(rate) => scenario.fraud_rate = rate
    :applications(count) => scenario.applications = count
    :second_hump(group, percent) => scenario.shape(group).second_percent = percent
    :reviewers(count) => scenario.reviewers = count
    :caseload(count) => scenario.caseload = count
    :missed_fraud(price) => scenario.prices.missed_fraud = price
    :lost_customer(price) => scenario.prices.lost_customer = price
    :review(price) => scenario.prices.review = price
    :cutoff(line, cutoff) => scenario.cutoffs = scenario.cutoffs.moved(line, cutoff)
    :cutoffs(pair) => scenario.cutoffs = pair
    :hump(group, part, moved) => {
      edit hump = scenario.shape(group).hump(part)
      hump = moved
    }
    :backtest(pasted) => scenario.backtest = pasted
    :drawn_curves => scenario.backtest = none
  }

  scenario
}
