import ./helpers { histogram_with, small_town, town_prices }

fn best_in_town(capacity: Size) -> Quote {
  Desk { people: small_town(), prices: town_prices, capacity }.cheapest()
}

test "with staff to spare, both doubtful scores are reviewed" {
  best = best_in_town(119)
  expect best.cutoffs == Cutoffs { review_from: 50, decline_from: 100 }
  expect (best.cost, best.reviews) == (1000 + 1190, 119)
}

test "one review short of that, the top score is declined" {
  best = best_in_town(118)
  expect best.cutoffs == Cutoffs { review_from: 50, decline_from: 90 }
  expect (best.cost, best.reviews) == (1000 + 940 + 1000, 94)
}

test "with no staff, the cutoffs meet" {
  best = best_in_town(0)
  expect best.cutoffs == Cutoffs { review_from: 90, decline_from: 90 }
  expect best.cost == 5000 + 1000
}

test "when nothing costs anything, nobody is bothered" {
  free = Prices { missed_fraud: 0, lost_customer: 0, review: 0 }
  desk = Desk { people: small_town(), prices: free, capacity: 5000 }
  expect desk.cheapest().cutoffs == accept_everyone
}

test "with no fraud, everyone is accepted" {
  people = Population { ..small_town(), fraud: histogram_with([]) }
  desk = Desk { people, prices: town_prices, capacity: 5000 }
  expect desk.cheapest().cutoffs == accept_everyone
}

// Reviewing the top score's 25 cases costs $1,000, and so does declining its 10 honest ones.
test "among equal costs, fewer reviews come before higher cutoffs" {
  prices = Prices { missed_fraud: 100, lost_customer: 100, review: 40 }
  desk = Desk { people: small_town(), prices, capacity: 5000 }
  expect desk.quote(Cutoffs { review_from: 90, decline_from: 100 }).cost == 1500
  expect desk.cheapest()
    == Quote { cutoffs: Cutoffs { review_from: 90, decline_from: 90 }, cost: 1500, reviews: 0 }
}
