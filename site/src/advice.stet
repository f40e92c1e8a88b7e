// The recommended cutoffs, and what more staff would be worth.
import ./cheapest { Desk }
import ./cutoffs { Decision }
import ./session
import ./wording { count, dollars }

live current = session.desk.quote(session.scenario.cutoffs)

fn comparison() -> Text {
  saving = @current.cost - session.advised.cost
  if @current.cutoffs == session.advised.cutoffs { return "You're using them." }
  if saving > 0 { return "That's {dollars(saving)} less than yours." }
  if @current.reviews <= session.desk.capacity { return "Yours cost just the same." }
  "Yours cost no more on paper, but need more reviews than the staff can do."
}

fn staffing() -> Text {
  unlimited = Desk { ..session.desk, capacity: session.scenario.applications }.cheapest()
  saving = session.advised.cost - unlimited.cost
  if saving == 0 {
    return "You have staff enough. More reviewers would save nothing."
  }

  needed = unlimited.reviews.ceil_div(session.scenario.caseload)
  "Staff is the limit. With {count(needed, "reviewer")}, you could save a further {dollars(saving)}."
}

pub view Advice() {
  live advised = session.advised

  <section class="panel" id="advice">
    <header><h2>"The cheapest cutoffs that your staff can handle"</h2></header>
    <ul class="decisions">
      for decision in Decision.all {
        <li class={decision.name}>
          "{decision.label} "<b>{wording.scores(@advised.cutoffs.span(decision))}</b>
        </li>
      }
    </ul>
    <p id="comparison">
      "They cost "
      <b>{dollars(@advised.cost)}</b>
      " a month, with {count(@advised.reviews, "review")}. "
      {comparison()}
    </p>
    <p id="staffing">{staffing()}</p>
    <button
      class="primary"
      disabled={@current.cutoffs == @advised.cutoffs}
      on.click={
        session.preview_cutoffs(@advised.cutoffs)
        session.settle()
      }
    >
      "Use these cutoffs"
    </button>
    <p class="hint">
      "All 5,151 pairs of whole scores are tried. Staff are paid for by the review, so idle time costs nothing here."
    </p>
  </section>
}
