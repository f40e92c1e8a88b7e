// The text of the outcome table. It's kept apart from the view, so that it can be proved.
import fields
import ./cheapest { Desk }
import ./cutoffs { Cutoffs, Decision }
import ./population { Counts, Outcome, Prices }
import ./rounding { per_thousand }
import ./scenario { Applications }
import ./wording

pub data Row { decision: Text, scores: Text, honest: Text, fraud: Text, total: Text, cost: Text }
Row is fields.Fields

pub spec fn Row.shows(self, honest: Int, fraud: Int) -> Bool {
  @honest == decimal_with_commas(honest)
    and @fraud == decimal_with_commas(fraud)
    and @total == decimal_with_commas(honest + fraud)
}

pub spec fn Row.costs(self, dollars: Int) -> Bool {
  @cost == concat(["$", decimal_with_commas(dollars)])
}

fn row(decision: Str, scores: Str, counts: Counts, cost: Int) -> Row {
  claim result.decision == decision
  claim result.shows(counts.honest, counts.fraud) and result.costs(cost)

  Row {
    decision,
    scores,
    honest: counts.honest.with_commas(),
    fraud: counts.fraud.with_commas(),
    total: counts.total().with_commas(),
    cost: wording.dollars(cost),
  }
}

// A row for each decision, and then one for everyone.
pub fn outcome_rows(desk: Desk, cutoffs: Cutoffs) -> List<Row> {
  claim never panics
  claim terminates

  outcome = desk.people.outcome(cutoffs)
  rows = Decision.all.map(decision => {
    scores = wording.scores(cutoffs.span(decision))
    row(decision.label, scores, outcome.counts(decision), outcome.cost_of(decision, desk.prices))
  })

  rows + [row("All", "0–99", desk.people.everyone(), outcome.cost(desk.prices))]
}

// The honest for each decision, and then the frauds.
pub fn people_per_thousand(outcome: Outcome, applications: Applications) -> [Int; 6] {
  (a, r, d) = (outcome.accepted, outcome.reviewed, outcome.declined)
  per_thousand([a.honest, r.honest, d.honest, a.fraud, r.fraud, d.fraud], applications)
}

// The costs are one column, so the other is left empty.
pub fn costs_per_thousand(
  outcome: Outcome,
  prices: Prices,
  applications: Applications,
) -> [Int; 6] {
  require outcome.accepted.total() + outcome.reviewed.total() + outcome.declined.total()
    == applications

  spent = Decision.all.map(decision => outcome.cost_of(decision, prices))
  per_thousand([spent[0], spent[1], spent[2], 0, 0, 0], applications)
}

// The same rows, for every 1,000 applications.
pub fn rows_per_thousand(desk: Desk, cutoffs: Cutoffs) -> List<Row> {
  require 1 <= desk.people.everyone().total() <= 10_000_000
  claim never panics
  claim terminates

  (outcome, applications) = (desk.people.outcome(cutoffs), desk.people.everyone().total())
  people = people_per_thousand(outcome, applications)
  costs = costs_per_thousand(outcome, desk.prices, applications)
  rows = Decision.all.map(decision => {
    at = Int(decision)
    counts = Counts { honest: people[at], fraud: people[at + 3] }
    row(decision.label, wording.scores(cutoffs.span(decision)), counts, costs[at])
  })

  honest = people[0] + people[1] + people[2]
  fraud = people[3] + people[4] + people[5]
  rows + [row("All", "0–99", Counts { honest, fraud }, costs[0] + costs[1] + costs[2])]
}
