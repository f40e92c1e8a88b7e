// The three rules of SPEC.md, each proved for every scenario that the page can hold.
// `Scenario.desk` and `Desk.cheapest` claim never to panic, so no scenario is left out.
import ./cheapest { Desk }
import ./cutoffs { Cutoffs }
import ./histogram { has_shape }
import ./scenario { FraudRate, Scenario }

pub proof fn counts_total_the_applications(scenario: Scenario, cutoffs: Cutoffs) {
  spec outcome = scenario.desk().people.outcome(cutoffs)
  claim outcome.accepted.total() + outcome.reviewed.total() + outcome.declined.total()
    == scenario.applications
  claim outcome.accepted.fraud + outcome.reviewed.fraud + outcome.declined.fraud
    == scenario.frauds()
}

// This one is in terms of the outcomes that the page shows, for the advice and for any rival.
pub proof fn no_pair_that_fits_is_cheaper(desk: Desk, other: Cutoffs) {
  spec advised = desk.people.outcome(desk.cheapest().cutoffs)
  spec rival = desk.people.outcome(other)
  claim advised.reviewed.total() <= desk.capacity
  claim if rival.reviewed.total() <= desk.capacity {
    advised.cost(desk.prices) <= rival.cost(desk.prices)
  }

  prove advised.cost(desk.prices) == desk.cheapest().cost
  prove rival.cost(desk.prices) == desk.cost(other.review_from, other.decline_from)
  prove (rival.reviewed.total() <= desk.capacity)
    == desk.fits(other.review_from, other.decline_from)
}

// At any other rate, the whole cases still follow the very same two shapes.
pub proof fn rarity_changes_neither_shape(scenario: Scenario, fraud_rate: FraudRate) {
  spec people = Scenario { ..scenario, fraud_rate }.desk().people
  claim has_shape(people.honest, scenario.honest.weights())
  claim has_shape(people.fraud, scenario.fraud.weights())
}
