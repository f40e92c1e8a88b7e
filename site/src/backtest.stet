// A real score's record: how many honest and fraudulent cases fell in each band of scores.
import json { Json }
import ./histogram { Amount, Histogram, Score, max_weight, rounded_share, score_count }
import ./population { Group }
import ./rarity { FraudRate }
import ./spans { Span, cover_the_scores }

pub type Cases = Int where 0 <= it <= 100_000_000

pub data Band { span: Span, honest: Cases, fraud: Cases } where span.low < span.high
Band is Json

pub fn Band.width(self) -> Int { @span.high - @span.low }

pub fn Band.cases(self, group: Group) -> Cases {
  match group {
    :honest => @honest
    :fraud => @fraud
  }
}

// The bands are in order and cover each score once, and neither group is empty.
pub type Backtest { pub readonly bands: List<Band> }
  claim 1 <= @bands.size <= score_count
  claim @bands[0].span.low == 0 and @bands[@bands.size - 1].span.high == score_count
  claim every i in 1..@bands.size { @bands[i].span.low == @bands[i - 1].span.high }
  // allow(slow-guard): there are at most 100 bands.
  claim every i in 0..@bands.size {
    every earlier in 0..i { @bands[earlier].span.high <= @bands[i].span.low }
  }
  claim total(@bands, :honest) > 0 and total(@bands, :fraud) > 0

pub Backtest is Json

pub fn total(bands: [Band], group: Group) -> Amount {
  require bands.size <= score_count
  claim never panics
  claim result == bands.sum(band => Int(band.cases(group)))

  var sum = 0
  for at, band in bands {
    invariant sum == bands[..at].sum(it => Int(it.cases(group))) and 0 <= sum <= at * 100_000_000

    sum += band.cases(group)
  }

  sum
}

// Why some bands don't make a back-test.
pub type Flaw = missing(Score) | covered_twice(Score) | no_honest | no_frauds | no_cases

// Takes bands in any order. It names the lowest score that's wrong, or else the empty group.
pub fn Backtest.of(take bands: List<Band>) -> Backtest {
  claim if succeeds { is_permutation(result.bands, old bands) }

  bands.sort_by(band => band.span.low)
  var covered = 0
  for at, band in bands {
    invariant covered == if at == 0 { 0 } else { bands[at - 1].span.high }
    invariant at == 0 or bands[0].span.low == 0
    invariant every i in 1..at { bands[i].span.low == bands[i - 1].span.high }

    if band.span.low > covered { fail Flaw.missing(covered) }
    if band.span.low < covered { fail Flaw.covered_twice(band.span.low) }
    covered = band.span.high
  }

  if covered < score_count { fail Flaw.missing(covered) }
  match (total(bands, :honest), total(bands, :fraud)) {
    (0, 0) => fail Flaw.no_cases
    (0, _) => fail Flaw.no_honest
    (_, 0) => fail Flaw.no_frauds
    else => Backtest { bands }
  }
}

pub fn Backtest.spans(self) -> List<Span> {
  claim cover_the_scores(result)

  @bands.map(band => band.span)
}

pub fn Backtest.frauds(self) -> Int { total(@bands, :fraud) }

// The frauds of the bands that lie wholly in a range.
pub fn Backtest.frauds_within(self, span: Span) -> Int {
  total(@bands.filter(band => span.low <= band.span.low and band.span.high <= span.high), :fraud)
}

pub fn Backtest.cases(self) -> Int { total(@bands, :honest) + @frauds() }

// To the nearest 0.01%, with a half rounded up. It's none if that isn't a rate that can be entered.
pub fn Backtest.fraud_rate(self) -> FraudRate? {
  claim if result is some(rate) {
    -@cases() < 2 * (rate * @cases() - 10_000 * @frauds()) <= @cases()
  }

  claim (result is not none) == (@cases() <= 20_000 * @frauds() < 10_001 * @cases())

  FraudRate.of(rounded_share(10_000, @frauds(), @cases()))
}

// Whether `below` is the nearest whole number to the share of `count` that the back-test puts below
// a cutoff, which is in the band at position `at`, or at either edge of it.
spec fn Backtest.gives(self, group: Group, count: Int, at: Int, cutoff: Int, below: Int) -> Bool {
  band = @bands[at]
  width = band.span.high - band.span.low
  part = total(@bands[..at], group) * width + band.cases(group) * (cutoff - band.span.low)
  is_nearest(below, count * part, total(@bands, group) * width)
}

spec fn is_nearest(number: Int, numerator: Int, denominator: Int) -> Bool {
  -denominator < 2 * (number * denominator - numerator) <= denominator
}

// Below every cutoff, `cases` is within half a case of the share that the group has there.
pub spec fn Backtest.is_shape_of(self, cases: Histogram, group: Group) -> Bool {
  every at, band in @bands {
    every cutoff in band.span.low..=band.span.high {
      @gives(group, cases.total(), at, cutoff, cases.below(cutoff))
    }
  }
}

// Shares out `count` whole cases as the group's own are, and evenly over each band's scores. It's
// the running totals that are rounded, each straight from the exact share.
pub fn Backtest.scaled_to(self, group: Group, count: Amount) -> Histogram {
  claim never panics
  claim terminates
  claim result.total() == count and @is_shape_of(result, group)

  whole = total(@bands, group)
  var totals: List<Amount> = [0], before = 0
  for at, band in @bands {
    invariant before == total(@bands[..at], group)
    invariant totals.size == 1 + if at == 0 { 0 } else { @bands[at - 1].span.high }
    invariant totals[0] == 0 and every i in 1..totals.size { totals[i - 1] <= totals[i] }
    invariant is_nearest(totals[totals.size - 1], count * before, whole)
    invariant every done in 0..at {
      every cutoff in @bands[done].span.low..=@bands[done].span.high {
        cutoff < totals.size and @gives(group, count, done, cutoff, totals[cutoff])
      }
    }

    spec earlier = totals
    prove before + band.cases(group) == total(@bands[..at + 1], group)
    prove before + band.cases(group) <= whole
    proof widening_keeps_nearest(totals[band.span.low], count * before, whole, band.width())
    for step in 1..=band.width() {
      invariant totals.size == band.span.low + step
      invariant every i in 0..earlier.size { totals[i] == earlier[i] }
      invariant every i in 1..totals.size { totals[i - 1] <= totals[i] }
      invariant every cutoff in band.span.low..totals.size {
        @gives(group, count, at, cutoff, totals[cutoff])
      }

      part = before * band.width() + band.cases(group) * step
      totals.push(rounded_share(count, part, whole * band.width()))
      proof nearest_keeps_order(
        totals[totals.size - 2],
        count * (part - band.cases(group)),
        totals[totals.size - 1],
        count * part,
        whole * band.width(),
      )
    }

    before += band.cases(group)
    proof widening_keeps_nearest(totals[band.span.high], count * before, whole, band.width())
  }

  Histogram.of_totals(totals)
}

// At a band's edges, its width cancels out.
pub proof fn edges_are_nearest(backtest: Backtest, cases: Histogram, group: Group, at: Int) {
  require backtest.is_shape_of(cases, group) and 0 <= at < backtest.bands.size

  spec band = backtest.bands[at]
  spec whole = total(backtest.bands, group)
  spec before = total(backtest.bands[..at], group)
  spec low = cases.below(band.span.low)
  spec high = cases.below(band.span.high)
  claim is_nearest(low, cases.total() * before, whole)
  claim is_nearest(high, cases.total() * (before + band.cases(group)), whole)

  prove backtest.gives(group, cases.total(), at, band.span.low, low)
  prove backtest.gives(group, cases.total(), at, band.span.high, high)
}

proof fn widening_keeps_nearest(number: Int, numerator: Int, denominator: Int, width: Int) {
  require width > 0
  claim is_nearest(number, numerator, denominator)
    == is_nearest(number, numerator * width, denominator * width)
}

proof fn nearest_keeps_order(low: Int, less: Int, high: Int, more: Int, denominator: Int) {
  require less <= more
    and is_nearest(low, less, denominator)
    and is_nearest(high, more, denominator)
  claim low <= high
}

// These are as fine as a drawn curve's. They're a whole multiple of the group's own cases, so each
// band's share is exact, and rounding can't make or break a tie between two bands.
pub fn Backtest.weights(self, group: Group) -> Histogram {
  whole = total(@bands, group)
  @scaled_to(group, whole * max_weight.ceil_div(whole))
}

// The share of the group at each score.
pub fn Backtest.heights(self, group: Group) -> List<F64> {
  whole = total(@bands, group)
  @bands.flat_map(band => {
    List.filled(band.width(), F64(band.cases(group)) / F64(whole * band.width()))
  })
}
