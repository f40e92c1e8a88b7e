// Where every application ends up.
import fields
import extra/data_table { column }
import ./cutoffs { Decision }
import ./population { Counts }
import ./session
import ./wording

data Row { decision: Text, scores: Text, honest: Text, fraud: Text, total: Text, cost: Text }
Row is fields.Fields

fn row(decision: Str, scores: Str, counts: Counts, cost: Int) -> Row {
  Row {
    decision,
    scores,
    honest: counts.honest.with_commas(),
    fraud: counts.fraud.with_commas(),
    total: counts.total().with_commas(),
    cost: wording.dollars(cost),
  }
}

fn decision_row(decision: Decision) -> Row {
  scores = wording.scores(session.scenario.cutoffs.span(decision))
  cost = session.outcome.cost_of(decision, session.scenario.prices)
  row(decision.label, scores, session.outcome.counts(decision), cost)
}

pub view OutcomeTable() {
  live total = row("All", "0–99", session.everyone, session.outcome.cost(session.scenario.prices))
  live columns = [
    column("decision", "Decision", sortable: false),
    column("scores", "Scores", sortable: false),
    column("honest", "Honest", sortable: false, numeric: true),
    column("fraud", "Fraud", sortable: false, numeric: true),
    column("total", "Total", sortable: false, numeric: true),
    column("cost", "Cost", sortable: false, numeric: true),
  ]
  live rows = Decision.all.map(decision => decision_row(decision)) + [@total]
  live table = data_table.table(@rows, it => it.decision, @columns)

  <section class="panel" id="outcomes">
    <header><h2>"Where every application ends up"</h2></header>
    <data_table.Table table={@table} label="Outcomes"/>
    <p class="hint">
      "Accepting costs you the frauds, declining costs you the honest customers, and each review "
      "has its price. A review is taken to find the truth, so a fraud is caught if it's reviewed "
      "or declined. An honest applicant who meets either is a false alarm."
    </p>
    if session.outcome.reviewed.total() > session.desk.capacity {
      <p class="alert danger">
        "The staff can't do all of these reviews, so this outcome is out of reach."
      </p>
    }
  </section>
}
