// Everything that the committee can set.
import json { Json }
import ./backtest { Backtest }
import ./cheapest { Desk }
import ./cutoffs { Cutoffs }
import ./distributions { Distributions }
import ./histogram { Amount, rounded_share }
import ./population { Counts, Group, Population, Prices }
import ./rarity { FraudRate }
import ./shape { Hump, Shape }

pub type Applications = Int where 1 <= it <= 10_000_000

pub type Reviewers = Int where 0 <= it <= 10_000
pub type Caseload = Int where 1 <= it <= 100_000

// The applications and each reviewer's caseload are for one month. A back-test, if there is
// one, gives both shapes, and the drawn ones are only kept to go back to.
pub data Scenario {
  honest: Shape,
  fraud: Shape,
  applications: Applications,
  fraud_rate: FraudRate,
  cutoffs: Cutoffs,
  prices: Prices,
  reviewers: Reviewers,
  caseload: Caseload,
  backtest: Backtest? = none,
}

Scenario is Json { is_saved = true }

// The page opens with a good score, and one fraud in a hundred.
pub const opening = Scenario {
  honest: Shape { main: Hump { center: 32, spread: 120 }, second: Hump { center: 88, spread: 40 } },
  fraud: Shape { main: Hump { center: 66, spread: 120 }, second: Hump { center: 12, spread: 50 } },
  applications: 100_000,
  fraud_rate: 100,
  cutoffs: Cutoffs { review_from: 52, decline_from: 60 },
  prices: Prices { missed_fraud: 2500, lost_customer: 300, review: 25 },
  reviewers: 12,
  caseload: 400,
}

pub fn Scenario.shape(self, group: Group) -> edit Shape {
  match group {
    :honest => @honest
    :fraud => @fraud
  }
}

pub fn Scenario.frauds(self) -> Amount {
  claim (result * 10_000 - @applications * @fraud_rate).abs() <= 5000

  rounded_share(@applications, @fraud_rate, 10_000)
}

// Only here do the figures and the charts choose between drawn curves and a back-test.
pub fn Scenario.distributions(self) -> Distributions {
  month = Counts { honest: @applications - @frauds(), fraud: @frauds() }
  match @backtest {
    some(pasted) => Distributions.pasted(pasted, month)
    none => Distributions.drawn(@honest, @fraud, month)
  }
}

pub fn Scenario.desk(self) -> Desk {
  claim never panics
  claim terminates
  claim result.capacity == @reviewers * @caseload and result.prices == @prices

  @desk_for(@distributions().people)
}

// The same, for the page, which has already worked out the distributions.
pub fn Scenario.desk_for(self, people: Population) -> Desk {
  Desk { people, prices: @prices, capacity: @reviewers * @caseload }
}
