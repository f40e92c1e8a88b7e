// A real score's record: how many honest and fraudulent cases fell in each band of scores.
import json { Json }
import ./cutoffs { Span }
import ./histogram { Amount, Histogram, Score, max_weight, rounded_share, score_count }
import ./scenario { FraudRate, Group }

pub type Cases = Int where 0 <= it <= 100_000_000

pub data Band { span: Span, honest: Cases, fraud: Cases } where span.low < span.high
Band is Json

pub fn Band.width(self) -> Int { @span.high - @span.low }

pub fn Band.cases(self, group: Group) -> Cases {
  match group {
    :honest => @honest
    :fraud => @fraud
  }
}

// The bands are in order and cover each score once, and neither group is empty.
pub type Backtest { pub readonly bands: List<Band> }
  claim 1 <= @bands.size <= score_count
  claim @bands[0].span.low == 0 and @bands[@bands.size - 1].span.high == score_count
  claim every i in 1..@bands.size { @bands[i].span.low == @bands[i - 1].span.high }
  claim total(@bands, :honest) > 0 and total(@bands, :fraud) > 0

pub Backtest is Json

pub fn total(bands: [Band], group: Group) -> Int { bands.sum(band => Int(band.cases(group))) }

// Why some bands don't make a back-test.
pub type Flaw = missing(Score) | covered_twice(Score) | no_honest | no_frauds | no_cases

// Takes bands in any order. It names the lowest score that's wrong, or else the empty group.
pub fn Backtest.of(take bands: List<Band>) -> Backtest {
  bands.sort_by(band => band.span.low)
  var covered = 0
  for band in bands {
    if band.span.low > covered { fail Flaw.missing(covered) }
    if band.span.low < covered { fail Flaw.covered_twice(band.span.low) }
    covered = band.span.high
  }

  if covered < score_count { fail Flaw.missing(covered) }
  match (total(bands, :honest), total(bands, :fraud)) {
    (0, 0) => fail Flaw.no_cases
    (0, _) => fail Flaw.no_honest
    (_, 0) => fail Flaw.no_frauds
    else => Backtest { bands }
  }
}

pub fn Backtest.spans(self) -> List<Span> { @bands.map(band => band.span) }

pub fn Backtest.frauds(self) -> Int { total(@bands, :fraud) }

// The frauds of the bands that lie wholly in a range.
pub fn Backtest.frauds_within(self, span: Span) -> Int {
  total(@bands.filter(band => span.low <= band.span.low and band.span.high <= span.high), :fraud)
}

pub fn Backtest.cases(self) -> Int { total(@bands, :honest) + @frauds() }

// To the nearest 0.01%, with a half rounded up. It's none if that isn't a rate that can be entered.
pub fn Backtest.fraud_rate(self) -> FraudRate? {
  FraudRate.of(rounded_share(10_000, @frauds(), @cases()))
}

// Shares out `count` whole cases as the group's own are, and evenly over each band's scores. It's
// the running totals that are rounded, each straight from the exact share.
pub fn Backtest.scaled_to(self, group: Group, count: Amount) -> Histogram {
  whole = total(@bands, group)
  var totals: List<Amount> = [0], before = 0
  for band in @bands {
    for step in 1..=band.width() {
      part = before * band.width() + band.cases(group) * step
      totals.push(rounded_share(count, part, whole * band.width()))
    }

    before += band.cases(group)
  }

  Histogram.of_totals(totals)
}

// These are as fine as a drawn curve's. They're a whole multiple of the group's own cases, so each
// band's share is exact, and rounding can't make or break a tie between two bands.
pub fn Backtest.weights(self, group: Group) -> Histogram {
  whole = total(@bands, group)
  @scaled_to(group, whole * max_weight.ceil_div(whole))
}

// The share of the group at each score.
pub fn Backtest.heights(self, group: Group) -> List<F64> {
  whole = total(@bands, group)
  @bands.flat_map(band => {
    List.filled(band.width(), F64(band.cases(group)) / F64(whole * band.width()))
  })
}
