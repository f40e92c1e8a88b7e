// The three rules of SPEC.md, and those for back-tests and the table per 1,000, each proved for
// every scenario that the page can hold. `Scenario.desk`, `Desk.cheapest`, `outcome_rows` and
// `rows_per_thousand` claim always to return, so none is left out. The claims about the rate's
// controls are in assumptions.stet and app.stet.
import ./backtest { Backtest, edges_are_nearest, total }
import ./cheapest { Desk }
import ./cutoffs { Cutoffs, Decision }
import ./histogram { Histogram, has_shape }
import ./outcome_rows { outcome_rows, rows_per_thousand, tally_per_thousand }
import ./population { Group, cases_given, outcome_counts_each_score }
import ./rarity { FraudRate }
import ./rounding { miss }
import ./scenario { Scenario }

// The next two proofs are about the table's text, at the cutoffs in use. This one is about the
// `Outcome` itself, which the four figures and the advice read too, at any pair of cutoffs.
pub proof fn counts_total_the_applications(scenario: Scenario, cutoffs: Cutoffs) {
  spec outcome = scenario.desk().people.outcome(cutoffs)
  claim outcome.accepted.total() + outcome.reviewed.total() + outcome.declined.total()
    == scenario.applications
  claim outcome.accepted.fraud + outcome.reviewed.fraud + outcome.declined.fraud
    == scenario.frauds()
}

// Each row of the table shows just the cases that get its decision.
pub proof fn rows_show_their_own_cases(desk: Desk, cutoffs: Cutoffs, decision: Decision) {
  spec row = outcome_rows(desk, cutoffs)[Int(decision)]
  claim row.decision == decision.label
  claim row.shows(
    cases_given(desk.people.honest, cutoffs, decision),
    cases_given(desk.people.fraud, cutoffs, decision),
  )

  outcome_counts_each_score(desk.people, cutoffs, decision)
}

spec fn column_sum(cases: Histogram, cutoffs: Cutoffs) -> Int {
  cases_given(cases, cutoffs, :accept)
    + cases_given(cases, cutoffs, :review)
    + cases_given(cases, cutoffs, :decline)
}

// Those rows add up to the last one, whose total is the applications.
pub proof fn the_table_totals_the_applications(scenario: Scenario) {
  spec people = scenario.desk().people
  spec rows = outcome_rows(scenario.desk(), scenario.cutoffs)
  spec honest = column_sum(people.honest, scenario.cutoffs)
  spec fraud = column_sum(people.fraud, scenario.cutoffs)
  claim rows.size == 4 and rows[3].decision == "All" and rows[3].shows(honest, fraud)
  claim honest + fraud == scenario.applications and fraud == scenario.frauds()

  outcome_counts_each_score(people, scenario.cutoffs, :accept)   // The first row,
  outcome_counts_each_score(people, scenario.cutoffs, :review)   // the second
  outcome_counts_each_score(people, scenario.cutoffs, :decline)  // and the third.

  // The three decisions' ranges cover every score once.
  prove honest == people.honest.total() and fraud == people.fraud.total()
}

// Per 1,000, each figure in a decision's row is less than one from its exact value.
pub proof fn rows_per_thousand_are_near(scenario: Scenario, decision: Decision) {
  spec desk = scenario.desk()
  spec applications = scenario.applications
  spec outcome = desk.people.outcome(scenario.cutoffs)
  spec month = outcome.counts(decision)
  spec row = rows_per_thousand(desk, scenario.cutoffs)[Int(decision)]
  spec tally = tally_per_thousand(desk, scenario.cutoffs)
  spec honest = tally.honest.at(decision)
  spec fraud = tally.fraud.at(decision)
  spec cost = tally.cost.at(decision)
  claim row.decision == decision.label and row.shows(honest, fraud) and row.costs(cost)
  claim miss(honest, month.honest, applications) < applications
  claim miss(fraud, month.fraud, applications) < applications
  claim miss(honest + fraud, month.total(), applications) < applications
  claim miss(cost, outcome.cost_of(decision, desk.prices), applications) < applications
}

// Those rows add up to the last one, which is as near, and whose total is exactly 1,000.
pub proof fn the_table_per_thousand_totals_a_thousand(scenario: Scenario) {
  spec desk = scenario.desk()
  spec applications = scenario.applications
  spec outcome = desk.people.outcome(scenario.cutoffs)
  spec rows = rows_per_thousand(desk, scenario.cutoffs)
  spec tally = tally_per_thousand(desk, scenario.cutoffs)
  spec honest = tally.honest.accept + tally.honest.review + tally.honest.decline
  spec fraud = tally.fraud.accept + tally.fraud.review + tally.fraud.decline
  spec cost = tally.cost.accept + tally.cost.review + tally.cost.decline
  claim rows.size == 4 and rows[3].decision == "All"
  claim rows[3].shows(honest, fraud) and rows[3].costs(cost)
  claim honest + fraud == 1000
  claim miss(honest, desk.people.honest.total(), applications) < applications
  claim miss(fraud, desk.people.fraud.total(), applications) < applications
  claim miss(cost, outcome.cost(desk.prices), applications) < applications

  // The exact total is 1,000, and no other whole number is less than one from that.
  prove desk.people.everyone().total() == applications
  prove miss(honest + fraud, applications, applications) < applications
  prove ((honest + fraud - 1000) * applications).abs() < applications
}

// This one is in terms of the outcomes that the page shows, for the advice and for any rival.
pub proof fn no_pair_that_fits_is_cheaper(desk: Desk, other: Cutoffs) {
  spec advised = desk.people.outcome(desk.cheapest().cutoffs)
  spec rival = desk.people.outcome(other)
  claim advised.reviewed.total() <= desk.capacity
  claim if rival.reviewed.total() <= desk.capacity {
    advised.cost(desk.prices) <= rival.cost(desk.prices)
  }

  prove advised.cost(desk.prices) == desk.cheapest().cost
  prove rival.cost(desk.prices) == desk.cost(other.review_from, other.decline_from)
  prove (rival.reviewed.total() <= desk.capacity)
    == desk.fits(other.review_from, other.decline_from)
}

// At any other rate, the whole cases still follow the very same two shapes.
pub proof fn rarity_changes_neither_shape(scenario: Scenario, fraud_rate: FraudRate) {
  spec people = Scenario { ..scenario, fraud_rate }.desk().people
  claim if scenario.backtest is some(backtest) {
    backtest.is_shape_of(people.honest, :honest) and backtest.is_shape_of(people.fraud, :fraud)
  } else {
    has_shape(people.honest, scenario.honest.weights())
      and has_shape(people.fraud, scenario.fraud.weights())
  }
}

// At any rate and volume, a group's count below either edge of a band is less than one case from
// the back-test's share. So if the group is as large as the back-test's, the band has its very
// count.
pub proof fn a_backtest_gives_its_shares(
  scenario: Scenario,
  backtest: Backtest,
  group: Group,
  at: Int,
) {
  require scenario.backtest == backtest and 0 <= at < backtest.bands.size

  spec people = scenario.desk().people
  spec cases = if group == :honest { people.honest } else { people.fraud }
  spec band = backtest.bands[at]
  spec whole = total(backtest.bands, group)
  spec before = total(backtest.bands[..at], group)
  claim (cases.below(band.span.low) * whole - cases.total() * before).abs() < whole
  claim (cases.below(band.span.high) * whole - cases.total() * (before + band.cases(group))).abs()
    < whole
  claim if cases.total() == whole {
    cases.between(band.span.low, band.span.high) == band.cases(group)
  }

  edges_are_nearest(backtest, cases, group, at)
}
