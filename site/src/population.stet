// A month's applications, and what a pair of cutoffs does to them.
import json { Json }
import ./cutoffs { Cutoffs, Decision, decision_for }
import ./histogram { Amount, Cutoff, Histogram, score_count }
import ./spans { Span }

pub table Group | label: Str {
  honest        | "Honest"
  fraud         | "Fraud"
}

pub data Population { honest: Histogram, fraud: Histogram }

pub data Counts { honest: Amount, fraud: Amount }

pub fn Counts.total(self) -> Int { @honest + @fraud }

pub fn Population.everyone(self) -> Counts {
  Counts { honest: @honest.total(), fraud: @fraud.total() }
}

pub fn Population.within(self, span: Span) -> Counts {
  Counts {
    honest: @honest.between(span.low, span.high),
    fraud: @fraud.between(span.low, span.high),
  }
}

// `flagged` is whoever was reviewed or declined. Its frauds are the catches, since a review is
// taken to find the truth, and its honest applicants are the false alarms.
pub data Outcome { accepted: Counts, reviewed: Counts, declined: Counts, flagged: Counts }

// The cases that get a decision, counted one score at a time.
pub spec fn cases_given(cases: Histogram, cutoffs: Cutoffs, decision: Decision) -> Int {
  given_below(cases, cutoffs, decision, score_count)
}

spec fn given_below(cases: Histogram, cutoffs: Cutoffs, decision: Decision, end: Cutoff) -> Int {
  range_list(0, end).sum(score => {
    if decision_for(cutoffs, score) == decision { cases.at(score) } else { 0 }
  })
}

proof fn a_span_holds_its_cases(
  cases: Histogram,
  cutoffs: Cutoffs,
  decision: Decision,
  end: Cutoff,
) {
  spec span = cutoffs.span(decision)
  claim given_below(cases, cutoffs, decision, end)
    == cases.below(min(span.high, end)) - cases.below(min(span.low, end))

  if end > 0 { a_span_holds_its_cases(cases, cutoffs, decision, end - 1) }
}

pub proof fn outcome_counts_each_score(people: Population, cutoffs: Cutoffs, decision: Decision) {
  spec counts = people.outcome(cutoffs).counts(decision)
  claim counts.honest == cases_given(people.honest, cutoffs, decision)
  claim counts.fraud == cases_given(people.fraud, cutoffs, decision)

  // The same induction serves for both groups.
  a_span_holds_its_cases(people.honest, cutoffs, decision, score_count)
  a_span_holds_its_cases(people.fraud, cutoffs, decision, score_count)
}

pub fn Population.outcome(self, cutoffs: Cutoffs) -> Outcome {
  claim result.accepted.honest + result.flagged.honest == @honest.total()
  claim result.accepted.fraud + result.flagged.fraud == @fraud.total()
  claim result.flagged.honest == result.reviewed.honest + result.declined.honest
  claim result.flagged.fraud == result.reviewed.fraud + result.declined.fraud

  Outcome {
    accepted: @within(cutoffs.span(:accept)),
    reviewed: @within(cutoffs.span(:review)),
    declined: @within(cutoffs.span(:decline)),
    flagged: @within(Span { low: cutoffs.review_from, high: score_count }),
  }
}

pub fn Outcome.counts(self, decision: Decision) -> Counts {
  match decision {
    :accept => @accepted
    :review => @reviewed
    :decline => @declined
  }
}

pub type Dollars = Int where 0 <= it <= 1_000_000

pub data Prices { missed_fraud: Dollars, lost_customer: Dollars, review: Dollars }
Prices is Json

pub fn Outcome.cost_of(self, decision: Decision, prices: Prices) -> Int {
  match decision {
    :accept => @accepted.fraud * prices.missed_fraud
    :review => @reviewed.total() * prices.review
    :decline => @declined.honest * prices.lost_customer
  }
}

pub fn Outcome.cost(self, prices: Prices) -> Int {
  @cost_of(:accept, prices) + @cost_of(:review, prices) + @cost_of(:decline, prices)
}
