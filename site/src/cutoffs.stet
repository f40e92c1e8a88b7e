// The two cutoffs, and what they decide for each score.
import json { Json }
import ./histogram { Cutoff, Score, score_count }
import ./spans { Span }

pub table Decision | label: Str {
  accept           | "Accept"
  review           | "Review"
  decline          | "Decline"
}

// Which of the two cutoffs. Each is named for the decision that starts at it.
pub table Line | decision: Decision {
  review       | :review
  decline      | :decline
}

// When the two are equal, nobody is reviewed.
pub data Cutoffs { review_from: Cutoff, decline_from: Cutoff } where review_from <= decline_from
Cutoffs is Json

pub const accept_everyone = Cutoffs { review_from: score_count, decline_from: score_count }

// This is the definition that the counting is held to.
pub spec fn decision_for(cutoffs: Cutoffs, score: Score) -> Decision {
  if score >= cutoffs.decline_from { return :decline }
  if score >= cutoffs.review_from { :review } else { :accept }
}

pub fn Cutoffs.span(self, decision: Decision) -> Span {
  claim every score: Score {
    (result.low <= score < result.high) == (decision_for(self, score) == decision)
  }

  match decision {
    :accept => Span { low: 0, high: @review_from }
    :review => Span { low: @review_from, high: @decline_from }
    :decline => Span { low: @decline_from, high: score_count }
  }
}

pub fn Cutoffs.split_bands(self, bands: [Span]) -> List<Span> {
  // These are just the bands whose scores don't all get the same decision.
  claim every band in bands {
    result.has(band) == any score in band.low..band.high {
      decision_for(self, score) != decision_for(self, band.low)
    }
  }

  bands.filter(band => band.is_split_by(@review_from) or band.is_split_by(@decline_from))
}

pub fn Cutoffs.at(self, line: Line) -> Cutoff {
  match line {
    :review => @review_from
    :decline => @decline_from
  }
}

// A cutoff that's moved past the other one pushes it along.
pub fn Cutoffs.moved(self, line: Line, cutoff: Cutoff) -> Cutoffs {
  match line {
    :review => Cutoffs { review_from: cutoff, decline_from: max(cutoff, @decline_from) }
    :decline => Cutoffs { review_from: min(cutoff, @review_from), decline_from: cutoff }
  }
}
