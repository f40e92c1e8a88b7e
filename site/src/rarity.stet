// The fraud rate, and the ways that it's entered and described.

// Frauds in every 10,000 applications.
pub type FraudRate = Int where 1 <= it <= 5000

type Percentage = Decimal(2)

pub fn as_percentage(rate: FraudRate) -> Text {
  Percentage.units(rate).text().without_trailing_zeros()
}

pub fn read_percentage(text: Str) -> FraudRate? {
  number = text.trim().strip_suffix("%") else text
  percentage = try Percentage.read(number.replace(",", ".").trim())
  FraudRate.of(percentage.units)
}

// The slider's stops are round rates, spaced about evenly on a log scale.
pub const stops: List<FraudRate> = [
  1, 2, 3, 5, 7, 10, 15, 20, 30, 50, 70, 100, 150, 200, 300, 500, 800, 1000, 1500, 2000, 3000, 5000,
]

// A position on the slider.
pub type Stop = Int where 0 <= it < stops.size

pub fn nearest_stop(rate: FraudRate) -> Stop {
  var nearest: Stop = 0
  for i, stop in stops {
    if (stop - rate).abs() < (stops[nearest] - rate).abs() { nearest = i }
  }

  nearest
}

pub fn odds(rate: FraudRate) -> Text {
  if 10_000 % rate == 0 { return "1 in {(10_000 / rate).with_commas()}" }
  if rate > 1000 { return "about {(rate + 50) / 100} in 100" }
  "about 1 in {((10_000 + rate / 2) / rate).with_commas()}"
}

expect [odds(1), odds(150), odds(4000)] == ["1 in 10,000", "about 1 in 67", "about 40 in 100"]
expect stops[nearest_stop(130)] == 150
expect read_percentage("1,5 %") == 150 and as_percentage(150) == "1.5"
expect ["0", "0.005", "50.01", ""].all(text => read_percentage(text) is none)
expect read_percentage("1%5") is none

test "every rate reads back as it's shown" {
  for rate in 1..=5000 { expect read_percentage(as_percentage(rate)) == rate }
}
