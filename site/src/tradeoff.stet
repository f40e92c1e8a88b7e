// Catches against false alarms. These take the two shapes' weights, so rarity can't affect them.
import ./histogram { Cutoff }
import ./population { Population }
import ./spans { Span }

// The share of each group that scores at or above a cutoff.
pub data Rates { false_alarms: F64, catches: F64 }

pub fn rates_at(weights: Population, cutoff: Cutoff) -> Rates {
  Rates {
    false_alarms: F64(weights.honest.at_or_above(cutoff)) / F64(weights.honest.total()),
    catches: F64(weights.fraud.at_or_above(cutoff)) / F64(weights.fraud.total()),
  }
}

// Among all pairs of a fraud and an honest applicant, how many have the fraud scoring higher, with
// a tie as half. That's the area under the curve, which is often sold as a score's accuracy.
pub data Ranking { right: i128, pairs: i128 }

// Within a band both groups are spread alike, so half of its pairs are right.
pub fn ranking(weights: Population, bands: [Span]) -> Ranking {
  var right: i128 = 0
  for band in bands {
    inside = weights.within(band)
    right += i128(inside.fraud) * (2 * weights.honest.below(band.low) + inside.honest)
  }

  Ranking { right, pairs: 2 * i128(weights.fraud.total()) * weights.honest.total() }
}
