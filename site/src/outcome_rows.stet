// The text of the outcome table. It's kept apart from the view, so that it can be proved.
import fields
import ./cheapest { Desk }
import ./cutoffs { Cutoffs, Decision }
import ./rounding { Column, Grid, column_per_thousand, per_thousand }
import ./scenario { Applications }
import ./wording

pub data Row { decision: Text, scores: Text, honest: Text, fraud: Text, total: Text, cost: Text }
Row is fields.Fields

pub spec fn Row.shows(self, honest: Int, fraud: Int) -> Bool {
  @honest == decimal_with_commas(honest)
    and @fraud == decimal_with_commas(fraud)
    and @total == decimal_with_commas(honest + fraud)
}

pub spec fn Row.costs(self, dollars: Int) -> Bool {
  @cost == concat(["$", decimal_with_commas(dollars)])
}

fn row(decision: Str, scores: Str, honest: Int, fraud: Int, cost: Int) -> Row {
  claim result.decision == decision
  claim result.shows(honest, fraud) and result.costs(cost)

  Row {
    decision,
    scores,
    honest: honest.with_commas(),
    fraud: fraud.with_commas(),
    total: (honest + fraud).with_commas(),
    cost: wording.dollars(cost),
  }
}

// The table's numbers, without the totals.
pub data Tally { honest: Column, fraud: Column, cost: Column }

fn monthly_tally(desk: Desk, cutoffs: Cutoffs) -> Tally {
  outcome = desk.people.outcome(cutoffs)
  Tally {
    honest: Column.of(decision => outcome.counts(decision).honest),
    fraud: Column.of(decision => outcome.counts(decision).fraud),
    cost: Column.of(decision => outcome.cost_of(decision, desk.prices)),
  }
}

// People and costs are rounded separately.
pub fn tally_per_thousand(desk: Desk, cutoffs: Cutoffs) -> Tally {
  require Applications.of(desk.people.everyone().total()) is not none
  claim never panics
  claim terminates

  (month, applications) = (monthly_tally(desk, cutoffs), desk.people.everyone().total())
  people = per_thousand(Grid { left: month.honest, right: month.fraud }, applications)
  cost = column_per_thousand(month.cost, applications)
  Tally { honest: people.left, fraud: people.right, cost }
}

// A row for each decision, and then one for everyone.
fn Tally.rows(self, cutoffs: Cutoffs) -> List<Row> {
  rows = Decision.all.map(decision => {
    scores = wording.scores(cutoffs.span(decision))
    row(decision.label, scores, @honest.at(decision), @fraud.at(decision), @cost.at(decision))
  })

  rows + [row("All", "0–99", @honest.total(), @fraud.total(), @cost.total())]
}

pub fn outcome_rows(desk: Desk, cutoffs: Cutoffs) -> List<Row> {
  claim never panics
  claim terminates

  monthly_tally(desk, cutoffs).rows(cutoffs)
}

pub fn rows_per_thousand(desk: Desk, cutoffs: Cutoffs) -> List<Row> {
  require Applications.of(desk.people.everyone().total()) is not none
  claim never panics
  claim terminates

  tally_per_thousand(desk, cutoffs).rows(cutoffs)
}
