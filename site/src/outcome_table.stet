// Where every application ends up.
import extra/data_table { column }
import ./outcome_rows { outcome_rows, rows_per_thousand }
import ./session
import ./wording

table Basis | label: Str {
  month     | "A month"
  thousand  | "Per 1,000 applications"
}

// It's only a way of looking, so it's kept out of the scenario, its history and what's saved.
var basis = Basis.month

pub view OutcomeTable() {
  live columns = [
    column("decision", "Decision", sortable: false),
    column("scores", "Scores", sortable: false),
    column("honest", "Honest", sortable: false, numeric: true),
    column("fraud", "Fraud", sortable: false, numeric: true),
    column("total", "Total", sortable: false, numeric: true),
    column("cost", "Cost", sortable: false, numeric: true),
  ]
  live rows = match @basis {
    :month => outcome_rows(session.desk, session.scenario.cutoffs)
    :thousand => rows_per_thousand(session.desk, session.scenario.cutoffs)
  }

  live table = data_table.table(@rows, it => it.decision, @columns)
  live split = session.scenario.cutoffs.split_bands(session.distributions.spans)

  <section class="panel" id="outcomes">
    <header>
      <h2>"Where every application ends up"</h2>
      <BasisSwitch/>
    </header>
    <data_table.Table table={@table} label="Outcomes" cards={false}/>
    if not @split.is_empty() {
      <p id="own-split-bands">
        "Your cutoffs split the back-test's {wording.bands(@split)}, so their figures assume an even "
        "spread of cases there."
      </p>
    }
    <p class="hint">
      "Accepting costs you the frauds, declining costs you the honest customers, and each review "
      "has its price. A review is taken to find the truth, so a fraud is caught if it's reviewed "
      "or declined. An honest applicant who meets either is a false alarm."
      if @basis == :thousand {
        " Per 1,000, the figures are rounded to whole people and whole dollars that still add up, "
        "so a 0 may hide a rare case."
      }
    </p>
    if session.outcome.reviewed.total() > session.desk.capacity {
      <p class="alert danger">
        "The staff can't do all of these reviews, so this outcome is out of reach."
      </p>
    }
  </section>
}

view BasisSwitch() {
  // Switching changes neither the scenario nor its history.
  claim session.add_step never called and session.slide never called
  claim session.start_drag never called and session.drop_drag never called
  claim session.step_back never called and session.step_forward never called

  <div class="segmented" role="group" aria-label="Show the outcomes for">
    for choice in Basis.all {
      <button aria-pressed={choice == @basis} on.click={@basis = choice}>{choice.label}</button>
    }
  </div>
}
