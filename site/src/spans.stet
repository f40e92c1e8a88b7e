// Ranges of scores.
import json { Json }
import ./histogram { Cutoff, score_count }

// The scores from `low` up to, but not including, `high`.
pub data Span { low: Cutoff, high: Cutoff } where low <= high
Span is Json

pub fn Span.is_split_by(self, cutoff: Cutoff) -> Bool { @low < cutoff < @high }

// A back-test says nothing finer than its bands. A drawn curve has a band for each score.
pub const single_scores = List.filled_by(score_count, score => Span { low: score, high: score + 1 })

// Whether some bands are in order, and cover each score once.
pub spec fn cover_the_scores(bands: [Span]) -> Bool {
  bands.size > 0
    and bands[0].low == 0
    and bands[bands.size - 1].high == score_count
    and every i in 0..bands.size {
      bands[i].low < bands[i].high
        and (i == 0 or bands[i].low == bands[i - 1].high)
        and every earlier in 0..i { bands[earlier].high <= bands[i].low }
    }
}
