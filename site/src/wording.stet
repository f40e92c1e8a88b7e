// How numbers are put into words.
import ./spans { Span }

pub fn dollars(amount: Int) -> Text { "${amount.with_commas()}" }

pub fn count(number: Int, noun: Str) -> Text {
  if number == 1 { "1 {noun}" } else { "{number.with_commas()} {noun}s" }
}

// A share is only called 0% or 100% if it's exactly that.
pub fn percent(part: i128, whole: i128, decimals: Int = 1) -> Text {
  if whole == 0 { return "–" }
  all = 100 * 10.pow(decimals)
  units = Int((2 * i128(all) * part + whole) / (2 * whole))
  if units == 0 and part > 0 { return "<{decimal(1, decimals)}%" }
  if units == all and part < whole { return ">{decimal(all - 1, decimals)}%" }
  "{decimal(units, decimals)}%"
}

fn decimal(units: Int, decimals: Int) -> Text {
  one = 10.pow(decimals)
  "{units / one}.{(units % one).zero_pad(decimals)}".without_trailing_zeros()
}

// The fewest decimals at which two shares that differ also read differently.
pub fn decimals_between(part: Int, whole: Int, other_part: Int, other_whole: Int) -> Int {
  var decimals = 1
  if part * other_whole == other_part * whole { return decimals }
  while percent(part, whole, decimals) == percent(other_part, other_whole, decimals) {
    decimals += 1
  }

  decimals
}

pub fn scores(span: Span) -> Text {
  match span.high - span.low {
    0 => "none"
    1 => "{span.low}"
    else => "{span.low}–{span.high - 1}"
  }
}

pub fn bands(spans: [Span]) -> Text {
  noun = if spans.size == 1 { "band" } else { "bands" }
  "{noun} {spans.map(span => scores(span)).join(" and ")}"
}

expect dollars(1_234_567) == "$1,234,567"
expect [percent(2, 3), percent(1, 2), percent(0, 5), percent(0, 0)] == ["66.7%", "50%", "0%", "–"]
expect [percent(1, 9999), percent(9998, 9999), percent(7, 7)] == ["<0.1%", ">99.9%", "100%"]

expect [percent(1, 99_999, 2), percent(1, 2000, 3), percent(99_998, 99_999, 2)]
  == ["<0.01%", "0.05%", ">99.99%"]

expect [decimals_between(1, 2, 2, 3), decimals_between(1, 2, 2, 4)] == [1, 1]

// These are about the nearest shares that 10,000,000 applications can give.
expect decimals_between(4_999_999, 5_000_000, 4_999_998, 4_999_999) == 12
expect scores(Span { low: 60, high: 100 }) == "60–99"
expect scores(Span { low: 60, high: 61 }) == "60"
