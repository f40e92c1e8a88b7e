// The three rules of SPEC.md, each proved for every scenario that the page can hold.
//
// They say `returns` because the prover isn't told that a bell curve, which is worked out in
// floating point, has some weight. shape.tests tries that for every hump there is.
import ./cheapest { Desk }
import ./cutoffs { Cutoffs }
import ./histogram { has_shape }
import ./scenario { FraudRate, Scenario }

pub proof fn counts_total_the_applications(scenario: Scenario, cutoffs: Cutoffs) {
  claim if scenario.desk() returns desk {
    outcome = desk.people.outcome(cutoffs)
    everyone = outcome.accepted.total() + outcome.reviewed.total() + outcome.declined.total()
    frauds = outcome.accepted.fraud + outcome.reviewed.fraud + outcome.declined.fraud
    everyone == scenario.applications and frauds == scenario.frauds()
  }
}

// This one is in terms of the outcomes that the page shows, for the advice and for any rival.
pub proof fn no_pair_that_fits_is_cheaper(desk: Desk, other: Cutoffs) {
  spec advised = desk.people.outcome(desk.cheapest().cutoffs)
  spec rival = desk.people.outcome(other)
  claim advised.reviewed.total() <= desk.capacity
  claim if rival.reviewed.total() <= desk.capacity {
    advised.cost(desk.prices) <= rival.cost(desk.prices)
  }

  prove advised.cost(desk.prices) == desk.cheapest().cost
  prove rival.cost(desk.prices) == desk.cost(other.review_from, other.decline_from)
  prove (rival.reviewed.total() <= desk.capacity)
    == desk.fits(other.review_from, other.decline_from)
}

// At any other rate, the whole cases still follow the very same two shapes.
pub proof fn rarity_changes_neither_shape(scenario: Scenario, fraud_rate: FraudRate) {
  spec changed = Scenario { ..scenario, fraud_rate }
  claim if changed.desk() returns desk {
    has_shape(desk.people.honest, scenario.honest.weights())
      and has_shape(desk.people.fraud, scenario.fraud.weights())
  }
}
