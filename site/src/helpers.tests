// Sample data for the tests, and ways to fill in and read the page. The figures that the page tests
// expect were worked out separately, from the formula for a bell curve or from a back-test's bands.
import json
import test_tabs { BrowserTab, css }
import ./backtest { Backtest, Band, Cases }
import ./histogram { Amount, Histogram, Score, score_count }
import ./population { Population, Prices }
import ./scenario { Scenario }
import ./spans { Span }

// A histogram that is empty but for the given scores.
pub fn histogram_with(amounts: [(Score, Amount)]) -> Histogram {
  var weights: List<Amount> = List.filled(score_count, 0)
  for (score, amount) in amounts { weights[score] = amount }
  Histogram.of(weights)
}

// There are 1,000 honest applicants and 20 frauds, at three scores, so sums can be done by hand.
pub fn small_town() -> Population {
  Population {
    honest: histogram_with([(10, 900), (50, 90), (90, 10)]),
    fraud: histogram_with([(10, 1), (50, 4), (90, 15)]),
  }
}

pub const town_prices = Prices { missed_fraud: 1000, lost_customer: 100, review: 10 }

// README.md's sample.
pub const two_bands = "From,To,Honest,Fraud\n0,49,9000,20\n50,99,800,180"

pub const ten_bands = """
  From,To,Honest,Fraud
  0,9,61000,120
  10,19,17000,80
  20,29,8500,60
  30,39,5000,80
  40,49,3200,100
  50,59,2000,140
  60,69,1200,180
  70,79,650,260
  80,89,330,380
  90,99,120,600
  """

// The same cases, in wide bands.
pub const three_bands = "0,39,91500,340\n40,69,6400,420\n70,99,1100,1240"

pub fn band(lowest: Int, highest: Int, honest: Cases, fraud: Cases) -> Band {
  Band { span: Span { low: lowest, high: highest + 1 }, honest, fraud }
}

pub fn weights_of(backtest: Backtest) -> Population {
  Population { honest: backtest.weights(:honest), fraud: backtest.weights(:fraud) }
}

// Generated bands would hardly ever fit together, so tests generate where each one starts.
pub data Sketch { starts: List<(Score, Cases, Cases)> }

// These are in order, and always make a back-test.
pub fn Sketch.bands(self) -> List<Band> {
  counts = Map.of([(Score(0), Cases(0), Cases(0))] + @starts, it => (Int(it.0), (it.1, it.2)))
  edges = counts.keys().sorted() + [score_count]
  var bands = List.filled_by(counts.size, i => {
    (honest, fraud) = counts.get(edges[i]) else panic("a band starts there")
    band(edges[i], edges[i + 1] - 1, honest, fraud)
  })

  if bands.all(it => it.honest == 0) { bands[0].honest = 1 }
  if bands.all(it => it.fraud == 0) { bands[bands.size - 1].fraud = 1 }
  bands
}

pub fn fill_in(tab: BrowserTab, label: Str, text: Str) {
  tab.type(label, text)
  tab.press("enter")
}

pub fn paste(tab: BrowserTab, text: Str) {
  tab.type("Back-test", text)
  tab.click("Use this back-test")
}

pub fn table_rows(tab: BrowserTab) -> List<Text> {
  tab.texts(css("#outcomes td")).chunks(6).map(row => row.join(" "))
}

pub fn zones(tab: BrowserTab) -> Text { tab.texts(css(".zone-label")).join(", ") }

pub const opening_zones = "Accept 0–51, Review 52–59, Decline 60–99"

pub fn cost(tab: BrowserTab) -> Text { tab.texts(css("#cost .amount")).join(" ") }

pub fn accuracy(tab: BrowserTab) -> Text {
  lead = tab.texts(css(".lead"))[0]
  lead.strip_prefix("The score is “")?.strip_suffix(" accurate”") else panic("it says: {lead}")
}

pub fn hump(tab: BrowserTab, peak: Str) -> Text { tab.attribute(peak, "aria-valuetext") else "" }

// The scenario that a reload would give.
pub fn saved(tab: BrowserTab) -> Scenario {
  json.decode<Scenario>(tab.stored(:session, "scenario") else panic("it's saved as it opens"))
}
