import test_tabs { css, open_tab }
import ./helpers { fill_in }

with test_tabs

test "taking the advice gives the cost and the workload that it promised" {
  tab = open_tab("/")
  zones: List<Text> = ["Accept 0–52", "Review 53–70", "Decline 71–99"]
  expect tab.texts(css("#advice li")) == zones
  expect tab.has_text(
    css("#comparison"),
    "$467,200 a month, with 4,796 reviews. That's $250,475 less",
  )
  tab.click("Use these cutoffs")
  expect tab.texts(css(".zone-label")) == zones
  expect tab.texts(css(".amount"))[2..] == ["4,796", "$467,200"]
  expect tab.is_disabled("Use these cutoffs")
}

test "hiring the reviewers that it names saves what it says" {
  tab = open_tab("/")
  expect tab.has_text(css("#staffing"), "With 20 reviewers, you could save a further $54,500.")
  fill_in(tab, "Reviewers", "20")
  expect tab.texts(css("#comparison b")) == ["$412,700"]
  expect tab.has_text(css("#staffing"), "More reviewers would save nothing.")
}

test "cheaper cutoffs that the staff can't handle aren't advised" {
  tab = open_tab("/")
  fill_in(tab, "Reviewers", "0")
  expect tab.texts(css("#advice li")) == ["Accept 0–59", "Review none", "Decline 60–99"]
  expect tab.has_text(css("#comparison"), "need more reviews than the staff can do")
}
