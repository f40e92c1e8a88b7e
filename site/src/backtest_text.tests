import ./helpers { Sketch, band, ten_bands }

fn refusal_of(text: Str) -> Text {
  _ = read(text) catch refusal { return refusal.sentence() }
  "taken"
}

test "each field of a line goes where it belongs" {
  bands = read(ten_bands).bands
  expect bands.size == 10 and bands[0] == band(0, 9, 61_000, 120)
  expect bands[9] == band(90, 99, 120, 600)
  expect write(read(ten_bands)) == ten_bands
}

test "a heading can't change the columns' order" {
  expect read("From,To,Fraud,Honest\n0,99,20,9000").bands == [band(0, 99, 20, 9000)]
}

test "what's offered for editing reads back the same" (sketch: Sketch) {
  backtest = Backtest.of(sketch.bands())
  expect read(write(backtest)) == backtest
}

test "order, tabs, spaces, blank lines and a heading make no difference" (
  sketch: Sketch,
  has_tabs: Bool,
  has_heading: Bool,
) {
  (space, ending) = each(("", "\n"), (" ", "\r\n"), ("\u{a0}", "\t\n \t\n"))
  var text = if has_heading { "{ending}low high good bad{ending}" } else { "" }
  for it in sketch.bands().sorted_by(it => (it.fraud, it.honest)) {
    numbers: List<Int> = [it.span.low, it.span.high - 1, it.honest, it.fraud]
    fields = numbers.map(n => "{space}{if has_tabs { n.with_commas() } else { "{n}" }}{space}")
    text.add(fields.join(if has_tabs { "\t" } else { "," }) + ending)
  }

  expect read(text).bands == sketch.bands()
}

test "a bad line is named, with what's wrong" {
  (line, mistake) = each(
    ("0,99,5", Mistake.fields(3)),
    ("0,99,61,000,120", Mistake.fields(5)),
    ("0 99 5 5", Mistake.fields(1)),
    ("Total", Mistake.fields(1)),
    ("From,To,Honest,Fraud", Mistake.lowest_score),
    ("-1,99,5,5", Mistake.lowest_score),
    ("0,100,5,5", Mistake.highest_score),
    ("0,9.5,5,5", Mistake.highest_score),
    ("10,9,5,5", Mistake.reversed),
    ("0,99,,5", Mistake.count(:honest)),
    ("0,99,100000001,5", Mistake.count(:honest)),
    ("0,99,99999999999999999999,5", Mistake.count(:honest)),
    ("0,99,5,-5", Mistake.count(:fraud)),
    ("0,99,5,8.5", Mistake.count(:fraud)),
    ("0\t99\t5\t8,5", Mistake.count(:fraud)),
  )

  // It comes before a later bad line and a score that's covered twice, and every line is counted.
  refusal = Refusal.bad_line(6, mistake)
  expect refusal_of("\nHeading\r\n0,5,1,1\n0,5,1,1\n\n{line}\nworse") == refusal.sentence()
}

test "only a first line with no digits is a heading" {
  expect refusal_of("Q3 back-test\n0,99,5,5").starts_with("Line 1: a band has 4 fields, not 1")
  expect refusal_of("0,99,5,5\nThe end").starts_with("Line 2: ")
  expect refusal_of(each("", " \n", "Heading")).starts_with("The score 0 is missing.")
}

expect read("0,99,100000000,1").bands == [band(0, 99, 100_000_000, 1)]

test "no text makes reading panic" (text: Text) { _ = refusal_of(text) }
