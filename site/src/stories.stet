// Ready-made scenarios, each of which makes one point.
import ./cutoffs { Cutoffs }
import ./population { Prices }
import ./scenario { Scenario }
import ./shape { Hump, Shape }

pub table Story | title: Str {
  pitch         | "The sales pitch"
  needle        | "Needle in a haystack"
  ring          | "A fraud ring"
  newcomers     | "Honest newcomers"
  wave          | "A fraud wave"
}

pub table moral(story: Story) -> Str {
  :pitch     => "A good score, and one fraud in a hundred. Can you place the cutoffs better?"
  :needle    => "Fraud is ten times rarer. The curves stay put, and the alarms turn false."
  :ring      => "A quarter of the fraudsters have learned to look cleaner than honest people."
  :newcomers => "People with no credit history get the worst scores of all."
  :wave      => "Fraud jumps to 8%, and last month's cutoffs swamp the reviewers."
}

pub const opening = Scenario {
  honest: Shape { main: Hump { center: 32, spread: 120 }, second: Hump { center: 88, spread: 40 } },
  fraud: Shape { main: Hump { center: 66, spread: 120 }, second: Hump { center: 12, spread: 50 } },
  applications: 100_000,
  fraud_rate: 100,
  cutoffs: Cutoffs { review_from: 52, decline_from: 60 },
  prices: Prices { missed_fraud: 2500, lost_customer: 300, review: 25 },
  reviewers: 12,
  caseload: 400,
}

pub fn Story.scenario(self) -> Scenario {
  match self {
    :pitch => opening
    :needle => Scenario { ..opening, fraud_rate: 10 }
    :ring => Scenario { ..opening, fraud: Shape { ..opening.fraud, second_percent: 25 } }
    :newcomers => Scenario { ..opening, honest: Shape { ..opening.honest, second_percent: 6 } }
    :wave => Scenario { ..opening, fraud_rate: 800 }
  }
}
