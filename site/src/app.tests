// The figures in the page tests were worked out separately, from the formula for a bell curve.
import test_tabs { css, open_tab }
import ./helpers { fill_in, table_rows }

with test_tabs

test "the outcome table has every application" {
  tab = open_tab("/")
  expect tab.texts(css("#outcomes th"))
    == ["Decision", "Scores", "Honest", "Fraud", "Total", "Cost"]
  expect table_rows(tab) == [
    "Accept 0–51 93,831 114 93,945 $285,000",
    "Review 52–59 4,082 181 4,263 $106,575",
    "Decline 60–99 1,087 705 1,792 $326,100",
    "All 0–99 99,000 1,000 100,000 $717,675",
  ]
}

test "the figures give the catches, the false alarms, the workload and the cost" {
  tab = open_tab("/")
  expect tab.texts(css("#caught dd")) == ["886", "88.6% of 1,000 frauds"]
  expect tab.texts(css("#false-alarms dd")) == ["5,169", "5.2% of honest applicants"]
  expect tab.texts(css("#workload dd")) == ["4,263", "The staff can handle 4,800"]
  expect tab.texts(css("#cost dd")) == ["$717,675", "$2,500,000 if all are accepted"]
}

test "more reviews than the staff can do are called out" {
  tab = open_tab("/")
  expect tab.count(css("#outcomes .alert")) == 0
  tab.type("Review from", "0")
  tab.type("Decline from", "100")
  expect tab.texts(css("#workload dd")) == ["100,000", "95,200 over the staff's 4,800"]
  expect tab.count(css("#outcomes .alert")) == 1
}

test "reviews that just fill the staff's month fit, and one more doesn't" {
  tab = open_tab("/")
  fill_in(tab, "Reviewers", "1")
  fill_in(tab, "Monthly cases each", "4263")
  expect tab.texts(css("#workload dd")) == ["4,263", "The staff can handle 4,263"]
  expect tab.count(css("#outcomes .alert")) == 0
  fill_in(tab, "Monthly cases each", "4262")
  expect tab.texts(css("#workload dd")) == ["4,263", "1 over the staff's 4,262"]
  expect tab.count(css("#outcomes .alert")) == 1
}

test "the verdict sets the accuracy beside the false alarms, if there are any" {
  tab = open_tab("/")
  accuracy = "The score is “97.7% accurate”"
  expect tab.texts(css(".lead")) == [accuracy, "85.4% of its alarms are honest people"]
  expect tab.count(css(".dots .fraud")) == 15
  tab.type("Decline from", "100")
  tab.type("Review from", "100")
  expect tab.texts(css(".lead")) == [accuracy, "These cutoffs raise no alarms"]
}

test "below the figures come the advice, the table and then the back-test's box" {
  tab = open_tab("/")
  tab.resize(each(390, 1280), 720)
  panels = [".figures", "#advice", "#outcomes", "#backtest"].map(it => tab.bounding_box(css(it)))
  for i in 1..panels.size { expect panels[i - 1].y + panels[i - 1].height <= panels[i].y }
}

test "on a projector, the score chart and the four figures are in sight without scrolling" {
  tab = open_tab("/")
  tab.resize(1280, 720)
  expect tab.texts(css(".amount")) == ["886", "5,169", "4,263", "$717,675"]
  boxes = tab.bounding_boxes(css("#scores, .figures, .amount"))
  expect boxes.size == 6
  for box in boxes {
    expect 0.0 <= box.y and box.y + box.height <= 720.0
    expect 0.0 <= box.x and box.x + box.width <= 1280.0
  }
}
