// Finds the ranges where a score doesn't mean what it seems to. They're looked for in the smooth
// weights, so that rounding to whole cases can't invent one, and then confirmed in the counts.
// The search goes a band at a time, and the two groups' weights may have different totals.
import ./histogram { score_count }
import ./population { Population }
import ./spans { Span, cover_the_scores }

pub type Flag =
  // Fraud's curve is the taller one here, and yet most of the applicants are honest.
  | mostly_honest(Span)
  // The lower scores are more often fraud than the higher ones next to them.
  | backwards(lower: Span, higher: Span)

// A range that holds under 1% of the fraud curve is too slight to mention.
fn holds_enough_fraud(weights: Population, span: Span) -> Bool {
  100 * weights.within(span).fraud >= weights.fraud.total()
}

// So is a dent whose area is under 0.05% of the chart of catches against false alarms.
fn is_deep_enough(weights: Population, lower: Span, higher: Span) -> Bool {
  1000 * dent(weights, lower, higher) >= i128(weights.honest.total()) * weights.fraud.total()
}

pub fn Flag.span(self) -> Span {
  match self {
    :mostly_honest(span) => span
    :backwards(lower, higher) => Span { low: lower.low, high: higher.high }
  }
}

// What the page says of a flag.
spec fn Flag.is_true(self, weights: Population, people: Population, bands: [Span]) -> Bool {
  match self {
    :mostly_honest(span) => 2 * people.within(span).honest > people.within(span).total()
      and every band in bands {
        if span.low <= band.low < span.high {
          weights.within(band).fraud * weights.honest.total()
            > weights.within(band).honest * weights.fraud.total()
        }
      }
    :backwards(lower, higher) => {
      (below, above) = (people.within(lower), people.within(higher))
      lower.high == higher.low and below.fraud * above.total() > above.fraud * below.total()
    }
  }
}

// Both ends of a flag, and where it's divided, are edges of bands.
spec fn Flag.keeps_to(self, bands: [Span]) -> Bool {
  match self {
    :mostly_honest(span) => keeps_to(span, bands)
    :backwards(lower, higher) => keeps_to(lower, bands) and keeps_to(higher, bands)
  }
}

spec fn keeps_to(span: Span, bands: [Span]) -> Bool {
  every band in bands {
    not (band.low < span.low < band.high) and not (band.low < span.high < band.high)
  }
}

pub fn flags(weights: Population, people: Population, bands: [Span]) -> List<Flag> {
  proved require cover_the_scores(bands)
  claim never panics
  claim every flag in result {
    flag.is_true(weights, people, bands) and flag.keeps_to(bands)
  }

  var found = List<Flag>()
  for pool in pools(weights, bands) {
    invariant every flag in found {
      flag.is_true(weights, people, bands) and flag.keeps_to(bands)
    }

    (lower, higher) = worst_split(weights, pool, bands) else continue
    if is_deep_enough(weights, lower, higher) and dent(people, lower, higher) > 0 {
      found.push(:backwards(lower, higher))
    }
  }

  for span in runs(bands, band => only_looks_guilty(weights, people, band)) {
    invariant every flag in found {
      flag.is_true(weights, people, bands) and flag.keeps_to(bands)
    }

    counts = people.within(span)
    if holds_enough_fraud(weights, span) and counts.honest > counts.fraud {
      found.push(:mostly_honest(span))
    }
  }

  found.sorted_by(flag => flag.span().low)
}

fn only_looks_guilty(weights: Population, people: Population, band: Span) -> Bool {
  // These are each group's share, over one denominator.
  honest = i128(weights.within(band).honest) * weights.fraud.total()
  fraud = i128(weights.within(band).fraud) * weights.honest.total()
  fraud > honest and honest * people.honest.total() > fraud * people.fraud.total()
}

// The longest runs of bands that pass the test.
fn runs(bands: [Span], passes: fn(Span) -> Bool) -> List<Span> {
  proved require cover_the_scores(bands)
  claim every span in result {
    keeps_to(span, bands) and every band in bands {
      if span.low <= band.low < span.high { passes(band) }
    }
  }

  var found = List<Span>(), low = 0
  for at, band in bands {
    invariant 0 <= low <= score_count and every other in bands { not other.is_split_by(low) }
    invariant every other in bands[..at] {
      if low <= other.low { passes(other) }
    }

    if passes(band) { continue }
    if low < band.low { found.push(Span { low, high: band.low }) }
    low = band.high
  }

  if low < score_count { found.push(Span { low, high: score_count }) }
  found
}

// This is positive if `lower` has the greater share of fraud. It's twice the area of the dent that
// the two ranges then put in the curve of catches against false alarms.
fn dent(people: Population, lower: Span, higher: Span) -> i128 {
  (below, above) = (people.within(lower), people.within(higher))
  i128(below.fraud) * above.honest - i128(above.fraud) * below.honest
}

// Merges neighboring bands until the share of fraud rises from each pool to the next. Wherever the
// score runs backwards then lies inside one pool.
fn pools(weights: Population, bands: [Span]) -> List<Span> {
  proved require cover_the_scores(bands)
  claim every pool in result { keeps_to(pool, bands) }

  var found = List<Span>()
  for band in bands {
    var pool = band
    if weights.within(pool).total() == 0 { continue }
    while found.last() is some(previous) and dent(weights, previous, pool) >= 0 {
      invariant every earlier in found { keeps_to(earlier, bands) and earlier.high <= band.high }

      pool.low = previous.low
      _ = found.pop()
    }

    found.push(pool)
  }

  found
}

fn worst_split(weights: Population, pool: Span, bands: [Span]) -> (Span, Span)? {
  proved require cover_the_scores(bands) and keeps_to(pool, bands)
  claim if result is some((lower, higher)) {
    lower.high == higher.low and keeps_to(lower, bands) and keeps_to(higher, bands)
  }

  splits = bands.filter(band => pool.is_split_by(band.low)).map(band => {
    (Span { low: pool.low, high: band.low }, Span { low: band.low, high: pool.high })
  })

  splits.max_by(((lower, higher)) => dent(weights, lower, higher))
}
