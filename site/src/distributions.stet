// How the two groups' scores are spread, in one form whether they were drawn or pasted.
import ./backtest { Backtest }
import ./histogram { max_weight, score_count }
import ./population { Counts, Group, Population }
import ./shape { Part, Shape }
import ./spans { Span, cover_the_scores, single_scores }

// One group's curve on the chart. `heights` has the share of the group at each score, and `parts`
// are the humps that can be dragged.
pub data Outline { heights: List<F64>, is_stepped: Bool, parts: List<Part> }

pub type Distributions {
  pub readonly honest: Outline,
  pub readonly fraud: Outline,
  // The scores of each band.
  pub readonly spans: List<Span>,
  // The two shapes, as if there were a billion people or more in each.
  pub readonly weights: Population,
  // The month's whole cases. Rarity changes only these, by how many are poured into each shape.
  pub readonly people: Population,
}
  claim cover_the_scores(@spans)

pub fn Distributions.drawn(honest: Shape, fraud: Shape, month: Counts) -> Distributions {
  weights = Population { honest: honest.weights(), fraud: fraud.weights() }
  Distributions {
    honest: Outline { heights: honest.heights(), is_stepped: false, parts: honest.parts() },
    fraud: Outline { heights: fraud.heights(), is_stepped: false, parts: fraud.parts() },
    spans: single_scores,
    weights,
    people: Population {
      honest: weights.honest.scaled_to(month.honest),
      fraud: weights.fraud.scaled_to(month.fraud),
    },
  }
}

pub fn Distributions.pasted(backtest: Backtest, month: Counts) -> Distributions {
  Distributions {
    honest: Outline { heights: backtest.heights(:honest), is_stepped: true, parts: [] },
    fraud: Outline { heights: backtest.heights(:fraud), is_stepped: true, parts: [] },
    spans: backtest.spans(),
    weights: Population { honest: backtest.weights(:honest), fraud: backtest.weights(:fraud) },
    people: Population {
      honest: backtest.scaled_to(:honest, month.honest),
      fraud: backtest.scaled_to(:fraud, month.fraud),
    },
  }
}

pub fn Distributions.outline(self, group: Group) -> read Outline {
  match group {
    :honest => @honest
    :fraud => @fraud
  }
}

// The chance that an applicant is a fraud, at each score. It's none where nobody is expected. It
// takes the curves' own heights, since far out in two tails a ratio of weights is all rounding.
pub fn Distributions.fraud_chances(self) -> List<F64?> {
  month = @people.everyone()
  List.filled_by(score_count, score => {
    fraud = @fraud.heights[score] * F64(month.fraud)
    honest = @honest.heights[score] * F64(month.honest)
    is_expected = fraud + honest >= F64(month.total()) / F64(max_weight)
    if is_expected { some(fraud / (fraud + honest)) } else { none }
  })
}
