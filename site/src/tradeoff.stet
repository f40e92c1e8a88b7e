// Catches against false alarms. These take the two shapes' weights, so rarity can't affect them.
import ./histogram { Cutoff, score_count }
import ./population { Population }

// The share of each group that scores at or above a cutoff.
pub data Rates { false_alarms: F64, catches: F64 }

pub fn rates_at(weights: Population, cutoff: Cutoff) -> Rates {
  Rates {
    false_alarms: F64(weights.honest.at_or_above(cutoff)) / F64(weights.honest.total()),
    catches: F64(weights.fraud.at_or_above(cutoff)) / F64(weights.fraud.total()),
  }
}

// Among all pairs of a fraud and an honest applicant, how many have the fraud scoring higher, with
// a tie as half. That's the area under the curve, which is often sold as a score's accuracy.
pub data Ranking { right: Int, pairs: Int }

pub fn ranking(weights: Population) -> Ranking {
  var right = 0
  for score in 0..score_count {
    right += weights.fraud.at(score) * (2 * weights.honest.below(score) + weights.honest.at(score))
  }

  Ranking { right, pairs: 2 * weights.fraud.total() * weights.honest.total() }
}
