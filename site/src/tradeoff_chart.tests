import test_tabs { css, open_tab }
import ./helpers { paste }

with test_tabs

test "each cutoff's dot is on the curve, which rarity doesn't move" {
  tab = open_tab("/")
  line = tab.attribute(css("#tradeoff .line"), "d") else ""
  (review, decline) = ("5.22,11.37", "1.10,29.47")
  expect tab.attribute(css("#tradeoff g.review"), "transform") == "translate({review})"
  expect tab.attribute(css("#tradeoff g.decline"), "transform") == "translate({decline})"
  expect line.contains("L{review}") and line.contains("L{decline}")
  tab.type("How common fraud is", "0")
  expect tab.attribute(css("#tradeoff .line"), "d") == line
}

// The cutoffs at 52 and 60 flag 96% and 80% of the upper band.
test "the dots follow a back-test smoothly, however few cases it has" {
  tab = open_tab("/")
  paste(tab, "0,49,3,1\n50,99,1,1")
  expect tab.attribute(css("#tradeoff g.review"), "transform") == "translate(24.00,52.00)"
  expect tab.attribute(css("#tradeoff g.decline"), "transform") == "translate(20.00,60.00)"
}
