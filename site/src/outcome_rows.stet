// The text of the outcome table. It's kept apart from the view, so that it can be proved.
import fields
import ./cheapest { Desk }
import ./cutoffs { Cutoffs, Decision }
import ./population { Counts }
import ./rounding { per_thousand }
import ./wording

pub data Row { decision: Text, scores: Text, honest: Text, fraud: Text, total: Text, cost: Text }
Row is fields.Fields

pub spec fn Row.shows(self, honest: Int, fraud: Int) -> Bool {
  @honest == decimal_with_commas(honest)
    and @fraud == decimal_with_commas(fraud)
    and @total == decimal_with_commas(honest + fraud)
}

fn row(decision: Str, scores: Str, counts: Counts, cost: Int) -> Row {
  claim result.decision == decision
  claim result.shows(counts.honest, counts.fraud)

  Row {
    decision,
    scores,
    honest: counts.honest.with_commas(),
    fraud: counts.fraud.with_commas(),
    total: counts.total().with_commas(),
    cost: wording.dollars(cost),
  }
}

// A row for each decision, and then one for everyone.
pub fn outcome_rows(desk: Desk, cutoffs: Cutoffs) -> List<Row> {
  claim never panics
  claim terminates

  outcome = desk.people.outcome(cutoffs)
  rows = Decision.all.map(decision => {
    scores = wording.scores(cutoffs.span(decision))
    row(decision.label, scores, outcome.counts(decision), outcome.cost_of(decision, desk.prices))
  })

  rows + [row("All", "0–99", desk.people.everyone(), outcome.cost(desk.prices))]
}

// The same rows, for every 1,000 applications.
pub fn rows_per_thousand(desk: Desk, cutoffs: Cutoffs) -> List<Row> {
  require 1 <= desk.people.everyone().total() <= 10_000_000

  applications = desk.people.everyone().total()
  outcome = desk.people.outcome(cutoffs)
  (a, r, d) = (outcome.accepted, outcome.reviewed, outcome.declined)
  people = per_thousand([a.honest, r.honest, d.honest, a.fraud, r.fraud, d.fraud], applications)

  // The costs are one column, so the other is left empty.
  spent = Decision.all.map(decision => outcome.cost_of(decision, desk.prices))
  costs = per_thousand([spent[0], spent[1], spent[2], 0, 0, 0], applications)

  rows = Decision.all.map(decision => {
    at = Int(decision)
    counts = Counts { honest: people[at], fraud: people[at + 3] }
    row(decision.label, wording.scores(cutoffs.span(decision)), counts, costs[at])
  })

  everyone = Counts { honest: people[..3].sum(), fraud: people[3..].sum() }
  rows + [row("All", "0–99", everyone, costs.sum())]
}
