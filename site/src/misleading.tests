import ./backtest { Backtest, Band, total }
import ./helpers { Sketch, band, histogram_with, small_town, weights_of }
import ./histogram { Amount, Cutoff, Score, max_weight }
import ./scenario { Scenario, opening }
import ./shape { Hump, Shape }
import ./spans { single_scores }

fn weights_and_people(scenario: Scenario) -> (Population, Population) {
  both = scenario.distributions()
  (both.weights, both.people)
}

fn flags_for(people: Population) -> List<Flag> {
  (honest, fraud) = (people.honest.scaled_to(max_weight), people.fraud.scaled_to(max_weight))
  flags(Population { honest, fraud }, people, single_scores)
}

test "a score with 20% of the frauds and 9% of the honest is still mostly honest" {
  expect flags_for(small_town()) == [:mostly_honest(Span { low: 50, high: 51 })]
}

test "frauds that hide below the honest run backwards, even across empty scores" {
  people = Population {
    honest: histogram_with([(40, 100)]),
    fraud: histogram_with([(5, 3), (90, 7)]),
  }

  expect flags_for(people).map(flag => flag.span()) == [Span { low: 5, high: 41 }]
  expect flags_for(people)[0] is :backwards(_, _)
}

test "an orderly score isn't flagged when half of everyone is a fraud" {
  even = Scenario { ..opening, fraud_rate: 5000, applications: each(2, 30, 100_000) }
  (weights, people) = weights_and_people(even)
  expect flags(weights, people, single_scores).is_empty()
}

// 100,000 applications, with these weights in billionths.
fn flags_with(honest: [(Score, Amount)], fraud: [(Score, Amount)], frauds: Amount) -> List<Flag> {
  weights = Population { honest: histogram_with(honest), fraud: histogram_with(fraud) }
  people = Population {
    honest: weights.honest.scaled_to(100_000 - frauds),
    fraud: weights.fraud.scaled_to(frauds),
  }

  flags(weights, people, single_scores)
}

fn flags_for_middle_weight(weight: Amount) -> List<Flag> {
  flags_with([(10, 995_000_000), (50, 5_000_000)], [(50, weight), (90, max_weight - weight)], 1000)
}

test "a mostly honest range is flagged from 1% of the fraud curve" {
  expect flags_for_middle_weight(10_000_000) == [:mostly_honest(Span { low: 50, high: 51 })]
  expect flags_for_middle_weight(9_999_999).is_empty()
}

// The dent is a triangle that's as wide as the chart, so its area is half of the hidden share.
fn flags_for_hidden_weight(weight: Amount, frauds: Amount) -> List<Flag> {
  flags_with([(40, max_weight)], [(39, weight), (90, max_weight - weight)], frauds)
}

test "a dent is flagged from 0.05% of the chart, if a whole case shows it" {
  expect flags_for_hidden_weight(1_000_000, 1000)
    == [:backwards(Span { low: 39, high: 40 }, Span { low: 40, high: 41 })]
  expect flags_for_hidden_weight(999_999, 1000).is_empty()
  expect flags_for_hidden_weight(1_000_000, 100).is_empty()
}

test "whatever is flagged is true of the counts" (drawn: Scenario) {
  scenario = Scenario { ..drawn, backtest: none }
  (weights, people) = weights_and_people(scenario)
  for flag in flags(weights, people, single_scores) {
    match flag {
      :mostly_honest(span) => {
        expect 2 * people.within(span).honest > people.within(span).total()
        for score in span.low..span.high {
          expect weights.fraud.at(score) > weights.honest.at(score)
        }
      }
      :backwards(lower, higher) => {
        (below, above) = (people.within(lower), people.within(higher))
        expect lower.high == higher.low
        expect below.fraud * above.total() > above.fraud * below.total()
      }
    }
  }
}

// What follows is a slow model of README.md's rule. It has its own thresholds, and tries
// every range where `flags` makes one pass.
fn mostly_honest_by_hand(weights: Population, people: Population) -> List<Flag> {
  (honest, frauds) = (people.honest.total(), people.fraud.total())
  misleads = List.filled_by(score_count, score => {
    is_taller = weights.fraud.at(score) > weights.honest.at(score)
    is_taller and weights.fraud.at(score) * frauds < weights.honest.at(score) * honest
  })

  var found = List<Flag>()
  for low in 0..score_count {
    for high in low + 1..=score_count {
      if not misleads[high - 1] { break }
      if misleads.get(low - 1) == true or misleads.get(high) == true { continue }
      if weights.fraud.between(low, high) < 10_000_000 { continue }
      if people.honest.between(low, high) > people.fraud.between(low, high) {
        found.push(:mostly_honest(Span { low, high }))
      }
    }
  }

  found
}

// Twice the area by which the curve of catches against false alarms, at `middle`, sags below the
// straight line between the other two cutoffs.
fn sag(people: Population, low: Cutoff, middle: Cutoff, high: Cutoff) -> Int {
  people.fraud.between(low, middle) * people.honest.between(low, high)
    - people.fraud.between(low, high) * people.honest.between(low, middle)
}

// Whether every range that ends at a cutoff is less often fraud than every range that starts there.
fn is_in_order(weights: Population, cutoff: Cutoff) -> Bool {
  for low in 0..cutoff {
    if weights.within(Span { low, high: cutoff }).total() == 0 { continue }
    for high in cutoff + 1..=score_count {
      if weights.within(Span { low: cutoff, high }).total() == 0 { continue }
      if sag(weights, low, cutoff, high) >= 0 { return false }
    }
  }

  true
}

fn backwards_by_hand(weights: Population, people: Population) -> List<Flag> {
  var found = List<Flag>(), low = 0
  for high in 1..=score_count {
    if not is_in_order(weights, high) { continue }
    var middle = low
    for cutoff in low..high {
      if sag(weights, low, cutoff, high) > sag(weights, low, middle, high) { middle = cutoff }
    }

    if sag(weights, low, middle, high) >= 1_000_000_000_000_000
        and sag(people, low, middle, high) > 0 {
      found.push(:backwards(Span { low, high: middle }, Span { low: middle, high }))
    }

    low = high
  }

  found
}

fn expect_the_models_flags(scenario: Scenario) {
  (weights, people) = weights_and_people(scenario)
  found = flags(weights, people, single_scores)
  expect found.filter(flag => flag is :mostly_honest(_)) == mostly_honest_by_hand(weights, people)
  expect found.filter(flag => flag is :backwards(_, _)) == backwards_by_hand(weights, people)
}

test "every range that misleads is flagged, and no other" (drawn: Scenario) {
  expect_the_models_flags(Scenario { ..drawn, backtest: none })
}

// Drawn scenarios often have too few cases to mislead, so these have plenty.
test "the flags agree with the model for second humps all over the scale" {
  second = Hump { center: each(5, 30, 50, 70, 95), spread: 40 }
  expect_the_models_flags(Scenario {
    ..opening,
    honest: Shape {
      ..opening.honest,
      second: each(second, opening.honest.second),
      second_percent: 6,
    },
    fraud: Shape { ..opening.fraud, second, second_percent: each(1, 25) },
  })
}

// The same rule for a back-test. This model goes by the positions of its bands, and by their own
// counts in place of any weights.
fn own(bands: [Band], from: Int, to: Int) -> (i128, i128) {
  (i128(total(bands[from..to], :honest)), i128(total(bands[from..to], :fraud)))
}

fn own_sag(bands: [Band], from: Int, middle: Int, to: Int) -> i128 {
  (part, whole) = (own(bands, from, middle), own(bands, from, to))
  part.1 * whole.0 - whole.1 * part.0
}

fn scores_of(bands: [Band], from: Int, to: Int) -> Span {
  Span { low: bands[from].span.low, high: bands[to - 1].span.high }
}

fn mostly_honest_bands_by_hand(bands: [Band], people: Population) -> List<Flag> {
  (honest, frauds) = own(bands, 0, bands.size)
  misleads = bands.map(it => {
    frauds * it.honest < honest * it.fraud
      and frauds * it.honest * people.honest.total() > honest * it.fraud * people.fraud.total()
  })

  var found = List<Flag>()
  for from in 0..bands.size {
    for to in from + 1..=bands.size {
      if misleads[from..to].has(false) { break }
      if misleads.get(from - 1) == true or misleads.get(to) == true { continue }
      counts = people.within(scores_of(bands, from, to))
      if 100 * own(bands, from, to).1 >= frauds and counts.honest > counts.fraud {
        found.push(:mostly_honest(scores_of(bands, from, to)))
      }
    }
  }

  found
}

fn are_bands_in_order(bands: [Band], edge: Int) -> Bool {
  for from in 0..edge {
    for to in edge + 1..=bands.size {
      if own(bands, from, edge) == (0, 0) or own(bands, edge, to) == (0, 0) { continue }
      if own_sag(bands, from, edge, to) >= 0 { return false }
    }
  }

  true
}

fn backwards_bands_by_hand(bands: [Band], people: Population) -> List<Flag> {
  (honest, frauds) = own(bands, 0, bands.size)
  var found = List<Flag>(), from = 0
  for to in 1..=bands.size {
    if not are_bands_in_order(bands, to) { continue }
    var middle = from
    for edge in from..to {
      if own_sag(bands, from, edge, to) > own_sag(bands, from, middle, to) { middle = edge }
    }

    if 1000 * own_sag(bands, from, middle, to) >= honest * frauds {
      (lower, higher) = (scores_of(bands, from, middle), scores_of(bands, middle, to))
      if sag(people, lower.low, lower.high, higher.high) > 0 {
        found.push(:backwards(lower, higher))
      }
    }

    from = to
  }

  found
}

// The second choice has so few cases that bands often tie.
test "a back-test's flags are those that its own bands give" (sketch: Sketch) {
  few = Sketch { starts: sketch.starts.map(it => (it.0, it.1 % 4, it.2 % 4)) }
  bands = each(sketch, few).bands()
  backtest = Backtest.of(bands)
  people = Population {
    honest: backtest.scaled_to(:honest, 99_000),
    fraud: backtest.scaled_to(:fraud, each(7, 1000, 99_000)),
  }

  found = flags(weights_of(backtest), people, backtest.spans())
  expect found.filter(flag => flag is :mostly_honest(_))
    == mostly_honest_bands_by_hand(bands, people)
  expect found.filter(flag => flag is :backwards(_, _)) == backwards_bands_by_hand(bands, people)
}

// In billionths, the middle band's third of the frauds would round to more than its third of the
// honest.
test "a band with the same share of both groups doesn't look guilty" {
  backtest = Backtest.of([band(0, 32, 2, 1), band(33, 65, 1, 1), band(66, 99, 0, 1)])
  people = Population {
    honest: backtest.scaled_to(:honest, 99_000),
    fraud: backtest.scaled_to(:fraud, 1000),
  }

  expect flags(weights_of(backtest), people, backtest.spans()).is_empty()
}
