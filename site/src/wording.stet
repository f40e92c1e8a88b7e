// How numbers are put into words.
import ./cutoffs { Span }

pub fn dollars(amount: Int) -> Text { "${amount.with_commas()}" }

pub fn count(number: Int, noun: Str) -> Text {
  if number == 1 { "1 {noun}" } else { "{number.with_commas()} {noun}s" }
}

// A share is only called 0% or 100% if it's exactly that.
pub fn percent(part: Int, whole: Int) -> Text {
  if whole == 0 { return "–" }
  tenths = (2000 * part + whole) / (2 * whole)
  if tenths == 0 and part > 0 { return "<0.1%" }
  if tenths == 1000 and part < whole { return ">99.9%" }
  if tenths % 10 == 0 { "{tenths / 10}%" } else { "{tenths / 10}.{tenths % 10}%" }
}

pub fn scores(span: Span) -> Text {
  match span.high - span.low {
    0 => "none"
    1 => "{span.low}"
    else => "{span.low}–{span.high - 1}"
  }
}

expect dollars(1_234_567) == "$1,234,567"
expect [percent(2, 3), percent(1, 2), percent(0, 5), percent(0, 0)] == ["66.7%", "50%", "0%", "–"]
expect [percent(1, 9999), percent(9998, 9999), percent(7, 7)] == ["<0.1%", ">99.9%", "100%"]
expect scores(Span { low: 60, high: 100 }) == "60–99"
expect scores(Span { low: 60, high: 61 }) == "60"
