import test_tabs { css, open_tab }

with test_tabs

test "the slider moves the zones and their labels" {
  tab = open_tab("/")
  expect tab.value("Review from") == "52" and tab.value("Decline from") == "60"
  tab.type("Decline from", "80")
  tab.type("Review from", "45")
  expect tab.texts(css(".zone-label")) == ["Accept 0–44", "Review 45–79", "Decline 80–99"]
  expect tab.attribute(css(".zone.review"), "x") == "45"
  expect tab.attribute(css(".zone.review"), "width") == "35"
}

// A spread of 12 puts 3.3% at the peak, and the top of the chart is 4.8%.
test "each curve peaks at its own center, and the true size is a 99th as high" {
  tab = open_tab("/")
  expect (tab.attribute(css(".curve.honest .line"), "d") else "").contains("L32.50,30.50")
  expect (tab.attribute(css(".curve.fraud .line"), "d") else "").contains("L66.50,30.56")
  expect (tab.attribute(css(".true-size"), "d") else "").contains("L66.50,99.30")
}
