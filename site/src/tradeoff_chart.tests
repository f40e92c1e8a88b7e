import test_tabs { css, open_tab }

with test_tabs

test "each cutoff's dot is on the curve, which rarity doesn't move" {
  tab = open_tab("/")
  line = tab.attribute(css("#tradeoff .line"), "d") else ""
  (review, decline) = ("5.22,11.37", "1.10,29.47")
  expect tab.attribute(css("#tradeoff g.review"), "transform") == "translate({review})"
  expect tab.attribute(css("#tradeoff g.decline"), "transform") == "translate({decline})"
  expect line.contains("L{review}") and line.contains("L{decline}")
  tab.type("How common fraud is", "0")
  expect tab.attribute(css("#tradeoff .line"), "d") == line
}
