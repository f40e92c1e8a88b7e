// The page as a whole. Each panel has its tests beside its own file.
import test_tabs { css, open_tab }
import ./helpers { accuracy, cost, opening_zones, paste, two_bands, zones }

with test_tabs

test "README.md's example runs as shown" {
  tab = open_tab("/")
  expect tab.value("Applications a month") == "100000" and tab.is_visible("1 in 100")
  expect accuracy(tab) == "97.7%" and tab.is_visible("85.4% of its alarms are honest people")
  expect zones(tab) == opening_zones and tab.texts(css("#caught .amount")) == ["886"]
  expect cost(tab) == "$717,675"

  tab.click("Use these cutoffs")
  expect zones(tab) == "Accept 0–52, Review 53–70, Decline 71–99" and cost(tab) == "$467,200"
  expect tab.texts(css("#workload dd")) == ["4,796", "The staff can handle 4,800"]

  tab.click("Undo")
  paste(tab, two_bands)
  expect accuracy(tab) == "90.9%" and cost(tab) == "$2,315,425"
  expect tab.texts(css("#advice b")) == ["0–73", "74–99", "none", "$1,446,750"]
  expect tab.count(css("#split-bands, #own-split-bands")) == 2

  tab.click("Back to drawn curves")
  expect cost(tab) == "$717,675"
}

test "below the figures come the advice, the table and then the back-test's box" {
  tab = open_tab("/")
  tab.resize(each(390, 1280), 720)
  panels = [".figures", "#advice", "#outcomes", "#backtest"].map(it => tab.bounding_box(css(it)))
  for i in 1..panels.size { expect panels[i - 1].y + panels[i - 1].height <= panels[i].y }
}

test "on a projector, the score chart and the four figures are in sight without scrolling" {
  tab = open_tab("/")
  tab.resize(1280, 720)
  expect tab.texts(css(".amount")) == ["886", "5,169", "4,263", "$717,675"]
  boxes = tab.bounding_boxes(css("#scores, .figures, .amount"))
  expect boxes.size == 6
  for box in boxes {
    expect 0.0 <= box.y and box.y + box.height <= 720.0
    expect 0.0 <= box.x and box.x + box.width <= 1280.0
  }
}

test "no clicking or typing makes the page panic" {
  set_time_limit(120s)
  tab = open_tab("/")
  tab.run_random_steps(60)
  expect tab.count(css("#outcomes tbody tr")) == 4
}
