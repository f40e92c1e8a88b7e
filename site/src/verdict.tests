import test_tabs { css, open_tab }

with test_tabs

test "the verdict sets the accuracy beside the false alarms, if there are any" {
  tab = open_tab("/")
  accuracy = "The score is “97.7% accurate”"
  expect tab.texts(css(".lead")) == [accuracy, "85.4% of its alarms are honest people"]
  expect tab.count(css(".dots .fraud")) == 15
  tab.type("Decline from", "100")
  tab.type("Review from", "100")
  expect tab.texts(css(".lead")) == [accuracy, "These cutoffs raise no alarms"]
}
