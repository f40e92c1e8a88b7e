import ./helpers { histogram_with, small_town }
import ./scenario { Scenario }
import ./stories { opening }

fn flags_for(people: Population) -> List<Flag> {
  (honest, fraud) = (people.honest.scaled_to(max_weight), people.fraud.scaled_to(max_weight))
  flags(Population { honest, fraud }, people)
}

test "a score with 20% of the frauds and 9% of the honest is still mostly honest" {
  expect flags_for(small_town()) == [:mostly_honest(Span { low: 50, high: 51 })]
}

test "frauds that hide below the honest run backwards, even across empty scores" {
  people = Population {
    honest: histogram_with([(40, 100)]),
    fraud: histogram_with([(5, 3), (90, 7)]),
  }

  expect flags_for(people).map(flag => flag.span()) == [Span { low: 5, high: 41 }]
  expect flags_for(people)[0] is :backwards(_, _)
}

test "an orderly score isn't flagged when half of everyone is a fraud" {
  even = Scenario { ..opening, fraud_rate: 5000, applications: each(2, 30, 100_000) }
  expect flags(even.weights(), even.population()).is_empty()
}

test "whatever is flagged is true of the counts" (scenario: Scenario) {
  (weights, people) = (scenario.weights(), scenario.population())
  for flag in flags(weights, people) {
    match flag {
      :mostly_honest(span) => {
        expect 2 * people.within(span).honest > people.within(span).total()
        for score in span.low..span.high {
          expect weights.fraud.at(score) > weights.honest.at(score)
        }
      }
      :backwards(lower, higher) => {
        (below, above) = (people.within(lower), people.within(higher))
        expect lower.high == higher.low
        expect below.fraud * above.total() > above.fraud * below.total()
      }
    }
  }
}
