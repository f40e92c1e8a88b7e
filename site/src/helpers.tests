import test_tabs { BrowserTab, css }
import ./histogram { Amount, Histogram, Score, score_count }
import ./population { Population, Prices }

// A histogram that is empty but for the given scores.
pub fn histogram_with(amounts: [(Score, Amount)]) -> Histogram {
  var weights: List<Amount> = List.filled(score_count, 0)
  for (score, amount) in amounts { weights[score] = amount }
  Histogram.of(weights)
}

// There are 1,000 honest applicants and 20 frauds, at three scores, so sums can be done by hand.
pub fn small_town() -> Population {
  Population {
    honest: histogram_with([(10, 900), (50, 90), (90, 10)]),
    fraud: histogram_with([(10, 1), (50, 4), (90, 15)]),
  }
}

pub const town_prices = Prices { missed_fraud: 1000, lost_customer: 100, review: 10 }

pub fn fill_in(tab: BrowserTab, label: Str, text: Str) {
  tab.type(label, text)
  tab.press("enter")
}

pub fn table_rows(tab: BrowserTab) -> List<Text> {
  tab.texts(css("#outcomes td")).chunks(6).map(row => row.join(" "))
}
