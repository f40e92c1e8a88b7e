import ./helpers { Sketch, band }

test "bands are put in order" (sketch: Sketch) {
  bands = sketch.bands()
  expect Backtest.of(bands.reversed()).bands == bands
}

// Spans between these few edges often fit together, and often just fail to.
type Edge = Int where 0 <= it <= 4

test "the lowest score that isn't covered once is named" (pairs: List<(Edge, Edge)>) {
  edges = [0, 1, 50, 99, 100]
  bands = pairs.filter(it => it.0 < it.1).map(it => band(edges[it.0], edges[it.1] - 1, 1, 1))
  for score in 0..score_count {
    covers = bands.count(it => it.span.low <= score < it.span.high)
    if covers == 1 { continue }
    flaw = if covers == 0 { Flaw.missing(score) } else { Flaw.covered_twice(score) }
    _ = Backtest.of(bands) catch found {
      expect found == flaw
      return
    }

    panic("the score {score} is covered {covers} times")
  }

  expect Backtest.of(bands).bands.size == bands.size
}

test "an empty group is named, but only if the scores are right" {
  expect Backtest.of([band(0, 99, 500, 0)]) fails Flaw.no_frauds
  expect Backtest.of([band(0, 99, 0, 500)]) fails Flaw.no_honest
  expect Backtest.of([band(0, 99, 0, 0)]) fails Flaw.no_cases
  expect Backtest.of([band(0, 98, 0, 0)]) fails Flaw.missing(99)
}

test "bands that make no back-test aren't read from what was saved" {
  text = json.encode(Backtest.of([band(0, 49, 9, 0), band(50, 99, 1, 7)]))
  expect json.try_decode<Backtest>(text) is not none
  (right, wrong) = each(
    (`"low":0`, `"low":1`),
    (`"low":50`, `"low":49`),
    (`"high":100`, `"high":99`),
    (`"fraud":7`, `"fraud":0`),
  )
  expect json.try_decode<Backtest>(text.replace(right, wrong)) is none
}

test "a band's cases are spread evenly, and a half is rounded up" {
  backtest = Backtest.of([band(0, 2, 5, 1), band(3, 3, 0, 0), band(4, 99, 1, 1)])
  cases = backtest.scaled_to(:honest, 9)
  expect List.filled_by(5, cutoff => cases.below(cutoff)) == [0, 3, 5, 8, 8]
  expect backtest.heights(:fraud)[2..5] == [1.0 / 6.0, 0.0, 1.0 / 192.0]
}

// The slow model adds up a share of a band for each score, in floats.
test "below every cutoff, the cases are what the bands give" (sketch: Sketch, count: u32) {
  (bands, group) = (sketch.bands(), each(Group.all))
  cases = Backtest.of(bands).scaled_to(group, count)
  var so_far = 0.0
  for it in bands {
    for score in it.span.low..it.span.high {
      so_far += F64(it.cases(group)) / F64(it.span.high - it.span.low)
      expected = F64(count) * so_far / F64(total(bands, group))
      expect F64(cases.below(score + 1)).is_near(expected, 0.5001)
    }
  }
}

test "at its own totals, even the largest back-test gives back its very counts" (sketch: Sketch) {
  full = List.filled_by(score_count, score => band(score, score, 100_000_000, 100_000_000 - score))
  (bands, group) = (each(sketch.bands(), full), each(Group.all))
  (backtest, whole) = (Backtest.of(bands), total(bands, group))
  (cases, weights) = (backtest.scaled_to(group, whole), backtest.weights(group))
  for it in bands {
    expect cases.between(it.span.low, it.span.high) == it.cases(group)
    expect weights.between(it.span.low, it.span.high) == it.cases(group) * (weights.total() / whole)
  }
}

test "its rate is rounded first, and then has to be from 0.01% to 50%" {
  counts: List<(Cases, Cases)> = [
    (20_000, 1), (19_999, 1), (19_997, 3), (10_000, 10_001), (9999, 10_001),
  ]
  expect counts.map(it => Backtest.of([band(0, 99, it.0, it.1)]).fraud_rate())
    == [none, 1, 2, 5000, none]
}
