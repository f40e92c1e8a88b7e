// Finds the ranges where a score doesn't mean what it seems to. They're looked for in the smooth
// weights, so that rounding to whole cases can't invent one, and then confirmed in the counts.
import ./cutoffs { Span }
import ./histogram { Score, max_weight, score_count }
import ./population { Population }
import ./scenario { Scenario }

pub type Flag =
  // Fraud's curve is the taller one here, and yet most of the applicants are honest.
  | mostly_honest(Span)
  // The lower scores are more often fraud than the higher ones next to them.
  | backwards(lower: Span, higher: Span)

// A range that holds under 1% of the fraud curve is too slight to mention.
const least_fraud_weight = max_weight / 100

// So is a dent whose area is under 0.05% of the chart of catches against false alarms.
const least_dent = max_weight * max_weight / 1000

pub fn Flag.span(self) -> Span {
  match self {
    :mostly_honest(span) => span
    :backwards(lower, higher) => Span { low: lower.low, high: higher.high }
  }
}

// What the page says of a flag.
spec fn Flag.is_true(self, weights: Population, people: Population) -> Bool {
  match self {
    :mostly_honest(span) => 2 * people.within(span).honest > people.within(span).total()
      and every score in span.low..span.high { weights.fraud.at(score) > weights.honest.at(score) }
    :backwards(lower, higher) => {
      (below, above) = (people.within(lower), people.within(higher))
      lower.high == higher.low and below.fraud * above.total() > above.fraud * below.total()
    }
  }
}

pub fn flags(weights: Population, people: Population) -> List<Flag> {
  claim never panics
  claim every flag in result { flag.is_true(weights, people) }

  var found = List<Flag>()
  for pool in pools(weights) {
    invariant every flag in found { flag.is_true(weights, people) }

    (lower, higher) = worst_split(weights, pool) else continue
    if dent(weights, lower, higher) >= least_dent and dent(people, lower, higher) > 0 {
      found.push(:backwards(lower, higher))
    }
  }

  for span in runs(score => only_looks_guilty(weights, people, score)) {
    invariant every flag in found { flag.is_true(weights, people) }

    counts = people.within(span)
    if weights.within(span).fraud >= least_fraud_weight and counts.honest > counts.fraud {
      found.push(:mostly_honest(span))
    }
  }

  found.sorted_by(flag => flag.span().low)
}

fn only_looks_guilty(weights: Population, people: Population, score: Score) -> Bool {
  (honest, fraud) = (weights.honest.at(score), weights.fraud.at(score))
  fraud > honest and honest * people.honest.total() > fraud * people.fraud.total()
}

// The longest runs of scores that pass the test.
fn runs(passes: fn(Score) -> Bool) -> List<Span> {
  claim every span in result {
    every score in span.low..span.high { passes(score) }
  }

  var found = List<Span>(), low = 0
  for high in 0..=score_count {
    invariant every span in found {
      every score in span.low..span.high { passes(score) }
    }

    invariant every score in low..high { score < score_count and passes(score) }

    if high < score_count and passes(high) { continue }
    if low < high { found.push(Span { low, high }) }
    low = high + 1
  }

  found
}

// This is positive if `lower` has the greater share of fraud. It's twice the area of the dent that
// the two ranges then put in the curve of catches against false alarms.
fn dent(people: Population, lower: Span, higher: Span) -> Int {
  (below, above) = (people.within(lower), people.within(higher))
  below.fraud * above.honest - above.fraud * below.honest
}

// Merges neighboring scores until the share of fraud rises from each pool to the next. Wherever the
// score runs backwards then lies inside one pool.
fn pools(weights: Population) -> List<Span> {
  claim every pool in result { pool.low < pool.high }

  var found = List<Span>()
  for score in 0..score_count {
    invariant every earlier in found { earlier.low < earlier.high <= score }

    var pool = Span { low: score, high: score + 1 }
    if weights.within(pool).total() == 0 { continue }
    while found.last() is some(previous) and dent(weights, previous, pool) >= 0 {
      invariant every earlier in found { earlier.low < earlier.high <= score }
      invariant pool.low < pool.high and pool.high == score + 1

      pool.low = previous.low
      _ = found.pop()
    }

    found.push(pool)
  }

  found
}

fn worst_split(weights: Population, pool: Span) -> (Span, Span)? {
  require pool.low < pool.high
  claim if result is some((lower, higher)) { lower.high == higher.low }

  splits = List.filled_by(pool.high - pool.low - 1, i => {
    middle = pool.low + i + 1
    (Span { low: pool.low, high: middle }, Span { low: middle, high: pool.high })
  })

  splits.max_by(((lower, higher)) => dent(weights, lower, higher))
}

// The chance that an applicant is a fraud, at each score. It's none where nobody is expected. It
// takes the curves' own heights, since far out in two tails a ratio of weights is all rounding.
pub fn fraud_chances(scenario: Scenario) -> List<F64?> {
  (honest_heights, fraud_heights) = (scenario.honest.heights(), scenario.fraud.heights())
  List.filled_by(score_count, score => {
    fraud = fraud_heights[score] * F64(scenario.frauds())
    honest = honest_heights[score] * F64(scenario.applications - scenario.frauds())
    is_expected = fraud + honest >= F64(scenario.applications) / F64(max_weight)
    if is_expected { some(fraud / (fraud + honest)) } else { none }
  })
}
