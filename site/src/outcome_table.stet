// Where every application ends up.
import extra/data_table { column }
import ./outcome_rows { outcome_rows }
import ./session

pub view OutcomeTable() {
  live columns = [
    column("decision", "Decision", sortable: false),
    column("scores", "Scores", sortable: false),
    column("honest", "Honest", sortable: false, numeric: true),
    column("fraud", "Fraud", sortable: false, numeric: true),
    column("total", "Total", sortable: false, numeric: true),
    column("cost", "Cost", sortable: false, numeric: true),
  ]
  live rows = outcome_rows(session.desk, session.scenario.cutoffs)
  live table = data_table.table(@rows, it => it.decision, @columns)

  <section class="panel" id="outcomes">
    <header><h2>"Where every application ends up"</h2></header>
    <data_table.Table table={@table} label="Outcomes" cards={false}/>
    <p class="hint">
      "Accepting costs you the frauds, declining costs you the honest customers, and each review "
      "has its price. A review is taken to find the truth, so a fraud is caught if it's reviewed "
      "or declined. An honest applicant who meets either is a false alarm."
    </p>
    if session.outcome.reviewed.total() > session.desk.capacity {
      <p class="alert danger">
        "The staff can't do all of these reviews, so this outcome is out of reach."
      </p>
    }
  </section>
}
