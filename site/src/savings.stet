// What the advice would save, and what more staff would. advice.stet puts these into words.
import ./cheapest { Desk, Quote }
import ./cutoffs { Cutoffs }
import ./scenario { Caseload }

// How the advice compares with the cutoffs that are set.
pub type Comparison = in_use | saves(Int) | same_cost | yours_overload_staff

// `advised` is `desk.cheapest()`, which the page has already worked out.
pub fn compare(desk: Desk, advised: Quote, yours: Cutoffs) -> Comparison {
  claim never panics

  current = desk.quote(yours)
  if yours == advised.cutoffs { return :in_use }
  if current.cost > advised.cost { return :saves(current.cost - advised.cost) }
  if current.reviews <= desk.capacity { :same_cost } else { :yours_overload_staff }
}

// `reviewers` counts those who are there already.
pub data Hiring { reviewers: Int, saving: Int }

// Returns none if more reviewers would save nothing.
pub fn hiring(desk: Desk, advised: Quote, caseload: Caseload) -> Hiring? {
  claim never panics

  unlimited = Desk { ..desk, capacity: desk.people.everyone().total() }.cheapest()
  saving = advised.cost - unlimited.cost
  if saving == 0 { return none }
  Hiring { reviewers: unlimited.reviews.ceil_div(caseload), saving }
}

pub proof fn the_comparison_is_true(desk: Desk, yours: Cutoffs) {
  spec advised = desk.cheapest()
  spec extra = desk.cost(yours.review_from, yours.decline_from) - advised.cost
  spec fits = desk.fits(yours.review_from, yours.decline_from)
  claim match compare(desk, advised, yours) {
    :in_use => yours == advised.cutoffs
    :saves(saving) => saving == extra and extra > 0
    :same_cost => yours != advised.cutoffs and extra == 0 and fits
    :yours_overload_staff => extra <= 0 and not fits
  }
}

// `other` is the same desk with any number of reviewers. None saves more than is said. Those named
// save all of it, and fewer save less.
pub proof fn the_hiring_is_true(desk: Desk, caseload: Caseload, reviewers: Size, other: Desk) {
  require other == Desk { ..desk, capacity: other.capacity }
  require other.capacity == reviewers * caseload

  spec saved = desk.cheapest().cost - other.cheapest().cost
  spec answer = hiring(desk, desk.cheapest(), caseload)
  claim if answer is none { saved <= 0 }
  claim if answer is some(named) {
    named.saving > 0 and named.reviewers * caseload > desk.capacity
  }

  claim if answer is some(named) {
    if reviewers >= named.reviewers { saved == named.saving } else { saved < named.saving }
  }

  spec unlimited = Desk { ..desk, capacity: desk.people.everyone().total() }
  beats_any_advice_that_fits(unlimited, desk)
  beats_any_advice_that_fits(desk, unlimited)
  beats_any_advice_that_fits(unlimited, other)
  beats_any_advice_that_fits(other, unlimited)
}

proof fn beats_any_advice_that_fits(desk: Desk, other: Desk) {
  require other == Desk { ..desk, capacity: other.capacity }

  spec ours = desk.cheapest()
  spec theirs = other.cheapest()
  claim theirs.reviews <= other.capacity and theirs.reviews <= desk.people.everyone().total()
  claim if theirs.reviews <= desk.capacity {
    ours.cost < theirs.cost or (ours.cost == theirs.cost and ours.reviews <= theirs.reviews)
  }

  prove if theirs.reviews <= desk.capacity {
    desk.fits(theirs.cutoffs.review_from, theirs.cutoffs.decline_from)
  }
}
