// The recommended cutoffs, and what more staff would be worth.
import ./cutoffs { Decision }
import ./savings
import ./session
import ./wording { count, dollars }

// With fewer frauds than this in the month, the advice is called rough.
const enough_frauds = 50

fn comparison() -> Text {
  match savings.compare(session.desk, session.advised, session.scenario.cutoffs) {
    :in_use => "You're using them."
    :saves(saving) => "That's {dollars(saving)} less than yours."
    :same_cost => "Yours cost just the same."
    :yours_overload_staff =>
      "Yours cost no more on paper, but need more reviews than the staff can do."
  }
}

fn staffing() -> Text {
  hiring = savings.hiring(session.desk, session.advised, session.scenario.caseload)
    else return "You have staff enough. More reviewers would save nothing."
  (staff, saving) = (count(hiring.reviewers, "reviewer"), dollars(hiring.saving))
  "Staff is the limit. With {staff}, you could save a further {saving}."
}

pub view Advice() {
  live advised = session.advised
  live split = @advised.cutoffs.split_bands(session.distributions.spans)
  live frauds = session.everyone.fraud

  <section class="panel" id="advice">
    <header><h2>"The cheapest cutoffs that your staff can handle"</h2></header>
    <ul class="decisions">
      for decision in Decision.all {
        <li class={decision.name}>
          "{decision.label} "<b>{wording.scores(@advised.cutoffs.span(decision))}</b>
        </li>
      }
    </ul>
    <p id="comparison">
      "They cost "
      <b>{dollars(@advised.cost)}</b>
      " a month, with {count(@advised.reviews, "review")}. "
      {comparison()}
    </p>
    if @frauds < enough_frauds {
      <p id="few-frauds">
        "The month has "
        if @frauds == 0 { "no frauds" } else { {count(@frauds, "fraud")} }
        ". These cutoffs and their cost are rough, since they fit the rounding of so few cases."
      </p>
    }
    if not @split.is_empty() {
      <p id="split-bands">
        "They split the back-test's {wording.bands(@split)}, so the advice assumes an even spread of cases there."
      </p>
    }
    <p id="staffing">{staffing()}</p>
    <button
      class="primary"
      disabled={session.scenario.cutoffs == @advised.cutoffs}
      on.click={session.enter(:cutoffs(@advised.cutoffs))}
    >
      "Use these cutoffs"
    </button>
    <p class="hint">
      "All 5,151 pairs of whole scores are tried. Staff are paid for by the review, so idle time costs nothing here."
    </p>
  </section>
}
