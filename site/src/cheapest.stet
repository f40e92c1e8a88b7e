// The search for the cheapest cutoffs that the review staff can handle.
import ./cutoffs { Cutoffs, accept_everyone }
import ./histogram { Cutoff, score_count }
import ./population { Population, Prices }

// `capacity` is how many reviews the staff can do.
pub data Desk { people: Population, prices: Prices, capacity: Size }

pub data Quote { cutoffs: Cutoffs, cost: Size, reviews: Size }

// These say what's being searched for. They are written apart from `Population.outcome`, so that a
// slip in either place is caught by the proof.
pub spec fn Desk.reviews(self, low: Cutoff, high: Cutoff) -> Int {
  honest = @people.honest.below(high) - @people.honest.below(low)
  fraud = @people.fraud.below(high) - @people.fraud.below(low)
  honest + fraud
}

pub spec fn Desk.fits(self, low: Cutoff, high: Cutoff) -> Bool {
  low <= high and @reviews(low, high) <= @capacity
}

pub spec fn Desk.cost(self, low: Cutoff, high: Cutoff) -> Int {
  missed = @people.fraud.below(low)
  lost = @people.honest.total() - @people.honest.below(high)
  reviewing = @reviews(low, high) * @prices.review
  missed * @prices.missed_fraud + lost * @prices.lost_customer + reviewing
}

// Whether `quote` is at least as good as a pair. The cost decides, and then the fewest reviews, the
// highest review cutoff and the highest decline cutoff.
pub spec fn Desk.prefers(self, quote: Quote, low: Cutoff, high: Cutoff) -> Bool {
  if quote.cost != @cost(low, high) { return quote.cost < @cost(low, high) }
  if quote.reviews != @reviews(low, high) { return quote.reviews < @reviews(low, high) }
  if quote.cutoffs.review_from != low { return quote.cutoffs.review_from > low }
  quote.cutoffs.decline_from >= high
}

pub fn Desk.quote(self, cutoffs: Cutoffs) -> Quote {
  claim result.cutoffs == cutoffs
  claim result.cost == @cost(cutoffs.review_from, cutoffs.decline_from)
  claim result.reviews == @reviews(cutoffs.review_from, cutoffs.decline_from)

  outcome = @people.outcome(cutoffs)
  Quote { cutoffs, cost: outcome.cost(@prices), reviews: outcome.reviewed.total() }
}

// Tries all 5,151 pairs. There's always an answer, since equal cutoffs need no reviews. Among pairs
// that cost the same, it takes the one with the fewest reviews, and then the highest cutoffs.
pub fn Desk.cheapest(self) -> Quote {
  claim never panics
  claim terminates
  claim @fits(result.cutoffs.review_from, result.cutoffs.decline_from)
  claim result.cost == @cost(result.cutoffs.review_from, result.cutoffs.decline_from)
  claim every low: Cutoff {
    every high: Cutoff { not @fits(low, high) or result.cost <= @cost(low, high) }
  }

  claim result.reviews == @reviews(result.cutoffs.review_from, result.cutoffs.decline_from)
  claim every low: Cutoff {
    every high: Cutoff { not @fits(low, high) or @prefers(result, low, high) }
  }

  // Taking the advice never swamps the staff, and is never worse than having no score at all.
  claim @people.outcome(result.cutoffs).reviewed.total() <= @capacity
  claim result.cost <= @people.fraud.total() * @prices.missed_fraud
  claim result.cost <= @people.honest.total() * @prices.lost_customer

  var best = @quote(accept_everyone)
  for review_from in 0..=score_count {
    for decline_from in review_from..=score_count {
      invariant every low in 0..review_from {
        every high: Cutoff { not @fits(low, high) or @prefers(best, low, high) }
      }

      invariant every high in 0..decline_from {
        not @fits(review_from, high) or @prefers(best, review_from, high)
      }

      next = @quote(Cutoffs { review_from, decline_from })
      if next.reviews <= @capacity and (next.cost, next.reviews) <= (best.cost, best.reviews) {
        best = next
      }
    }
  }

  best
}
