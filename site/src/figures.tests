import test_tabs { css, open_tab }
import ./helpers { fill_in }

with test_tabs

test "the figures give the catches, the false alarms, the workload and the cost" {
  tab = open_tab("/")
  expect tab.texts(css("#caught dd")) == ["886", "88.6% of 1,000 frauds"]
  expect tab.texts(css("#false-alarms dd")) == ["5,169", "5.2% of honest applicants"]
  expect tab.texts(css("#workload dd")) == ["4,263", "The staff can handle 4,800"]
  expect tab.texts(css("#cost dd")) == ["$717,675", "$2,500,000 if all are accepted"]
}

test "more reviews than the staff can do are called out" {
  tab = open_tab("/")
  expect tab.count(css("#outcomes .alert")) == 0
  tab.type("Review from", "0")
  tab.type("Decline from", "100")
  expect tab.texts(css("#workload dd")) == ["100,000", "95,200 over the staff's 4,800"]
  expect tab.count(css("#outcomes .alert")) == 1
}

test "reviews that just fill the staff's month fit, and one more doesn't" {
  tab = open_tab("/")
  fill_in(tab, "Reviewers", "1")
  fill_in(tab, "Monthly cases each", "4263")
  expect tab.texts(css("#workload dd")) == ["4,263", "The staff can handle 4,263"]
  expect tab.count(css("#outcomes .alert")) == 0
  fill_in(tab, "Monthly cases each", "4262")
  expect tab.texts(css("#workload dd")) == ["4,263", "1 over the staff's 4,262"]
  expect tab.count(css("#outcomes .alert")) == 1
}
