// A real score's record: how many honest and fraudulent cases fell in each band of scores.
import json { Json }
import ./cutoffs { Span }
import ./histogram { Score, score_count }
import ./scenario { Group }

pub type Cases = Int where 0 <= it <= 100_000_000

pub data Band { span: Span, honest: Cases, fraud: Cases } where span.low < span.high
Band is Json

pub fn Band.cases(self, group: Group) -> Cases {
  match group {
    :honest => @honest
    :fraud => @fraud
  }
}

// The bands are in order and cover each score once, and neither group is empty.
pub type Backtest { pub readonly bands: List<Band> }
  claim 1 <= @bands.size <= score_count
  claim @bands[0].span.low == 0 and @bands[@bands.size - 1].span.high == score_count
  claim every i in 1..@bands.size { @bands[i].span.low == @bands[i - 1].span.high }
  claim total(@bands, :honest) > 0 and total(@bands, :fraud) > 0

Backtest is Json

pub fn total(bands: [Band], group: Group) -> Int { bands.sum(band => Int(band.cases(group))) }

// Why some bands don't make a back-test.
pub type Flaw = missing(Score) | covered_twice(Score) | no_honest | no_frauds | no_cases

// Takes bands in any order. It names the lowest score that's wrong, or else the empty group.
pub fn Backtest.of(take bands: List<Band>) -> Backtest {
  bands.sort_by(band => band.span.low)
  var covered = 0
  for band in bands {
    if band.span.low > covered { fail Flaw.missing(covered) }
    if band.span.low < covered { fail Flaw.covered_twice(band.span.low) }
    covered = band.span.high
  }

  if covered < score_count { fail Flaw.missing(covered) }
  match (total(bands, :honest), total(bands, :fraud)) {
    (0, 0) => fail Flaw.no_cases
    (0, _) => fail Flaw.no_honest
    (_, 0) => fail Flaw.no_frauds
    else => Backtest { bands }
  }
}
