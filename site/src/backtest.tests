import ./helpers { Sketch, band }

test "bands are put in order" (sketch: Sketch) {
  bands = sketch.bands()
  expect Backtest.of(bands.reversed()).bands == bands
}

// Spans between these few edges often fit together, and often just fail to.
type Edge = Int where 0 <= it <= 4

test "the lowest score that isn't covered once is named" (pairs: List<(Edge, Edge)>) {
  edges = [0, 1, 50, 99, 100]
  bands = pairs.filter(it => it.0 < it.1).map(it => band(edges[it.0], edges[it.1] - 1, 1, 1))
  for score in 0..score_count {
    covers = bands.count(it => it.span.low <= score < it.span.high)
    if covers == 1 { continue }
    flaw = if covers == 0 { Flaw.missing(score) } else { Flaw.covered_twice(score) }
    _ = Backtest.of(bands) catch found {
      expect found == flaw
      return
    }

    panic("the score {score} is covered {covers} times")
  }

  expect Backtest.of(bands).bands.size == bands.size
}

test "an empty group is named, but only if the scores are right" {
  expect Backtest.of([band(0, 99, 500, 0)]) fails Flaw.no_frauds
  expect Backtest.of([band(0, 99, 0, 500)]) fails Flaw.no_honest
  expect Backtest.of([band(0, 99, 0, 0)]) fails Flaw.no_cases
  expect Backtest.of([band(0, 98, 0, 0)]) fails Flaw.missing(99)
}

test "bands that make no back-test aren't read from what was saved" {
  text = json.encode(Backtest.of([band(0, 49, 9, 0), band(50, 99, 1, 7)]))
  expect json.try_decode<Backtest>(text) is not none
  (right, wrong) = each(
    (`"low":0`, `"low":1`),
    (`"low":50`, `"low":49`),
    (`"high":100`, `"high":99`),
    (`"fraud":7`, `"fraud":0`),
  )
  expect json.try_decode<Backtest>(text.replace(right, wrong)) is none
}
