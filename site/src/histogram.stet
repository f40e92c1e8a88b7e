// How an amount is spread over the scores, in whole numbers.

pub const score_count = 100

// A higher score is meant to be more suspicious.
pub type Score = Int where 0 <= it < score_count

// A cutoff lies just below the score of the same number, so 100 lies above every score.
pub type Cutoff = Int where 0 <= it <= score_count

// The weight of a whole drawn curve. It's a hundred times the most applications that there can be,
// so that rounding a weight can't lose a case.
pub const max_weight = 1_000_000_000

// A number of cases, or a weight. The most is a back-test's, with a full band for each score.
pub type Amount = Int where 0 <= it <= 10_000_000_000

// It keeps running totals, so that any range of scores is one subtraction.
pub type Histogram { totals: List<Amount> }
  claim @totals.size == score_count + 1 and @totals[0] == 0
  claim every high in 0..=score_count {
    every low in 0..=high { @totals[low] <= @totals[high] }
  }

pub fn Histogram.of(weights: [Amount]) -> Histogram {
  require weights.size == score_count and weights.sum() <= max_weight
  claim never panics
  claim every score: Score { result.at(score) == weights[score] }
  claim every cutoff: Cutoff { result.below(cutoff) == weights[..cutoff].sum() }

  var totals: List<Amount> = [0]
  for score, weight in weights { totals.push(totals[score] + weight) }
  Histogram { totals }
}

pub fn Histogram.of_totals(take totals: List<Amount>) -> Histogram {
  require totals.size == score_count + 1 and totals[0] == 0
  proved require every score in 0..score_count { totals[score] <= totals[score + 1] }
  claim every cutoff: Cutoff { result.below(cutoff) == old totals[cutoff] }

  Histogram { totals }
}

pub fn Histogram.below(self, cutoff: Cutoff) -> Amount { @totals[cutoff] }

pub fn Histogram.total(self) -> Amount { @below(score_count) }

// The amount from the score `low` up to, but not including, the score `high`.
pub fn Histogram.between(self, low: Cutoff, high: Cutoff) -> Amount {
  require low <= high

  @below(high) - @below(low)
}

pub fn Histogram.at(self, score: Score) -> Amount { @between(score, score + 1) }

pub fn Histogram.at_or_above(self, cutoff: Cutoff) -> Amount { @between(cutoff, score_count) }

// Spreads `count` whole cases in the same proportions. Rounding the running totals, and not each
// score, means that no case is lost and that the errors never add up.
pub fn Histogram.scaled_to(self, count: Amount) -> Histogram {
  require @total() > 0
  claim result.total() == count
  claim has_shape(result, self)

  whole = @total()
  Histogram { totals: @totals.map(part => rounded_share(count, part, whole)) }
}

// Below every cutoff, `cases` is within half a case of the share that `shape` has there.
pub spec fn has_shape(cases: Histogram, shape: Histogram) -> Bool {
  every cutoff: Cutoff {
    error = cases.below(cutoff) * shape.total() - cases.total() * shape.below(cutoff)
    2 * error.abs() <= shape.total()
  }
}

// The whole number nearest to `part / whole` of `count`. A half is rounded up.
pub fn rounded_share(count: Amount, part: Size, whole: Size) -> Amount {
  require part <= whole and whole > 0
  claim -whole < 2 * (result * whole - count * part) <= whole
  claim result <= count

  Amount((2 * i128(count) * part + whole) / (2 * whole))
}
