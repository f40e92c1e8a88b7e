// The page as a whole. Each panel has its tests beside its own file.
import test_tabs { css, open_tab }

with test_tabs

test "below the figures come the advice, the table and then the back-test's box" {
  tab = open_tab("/")
  tab.resize(each(390, 1280), 720)
  panels = [".figures", "#advice", "#outcomes", "#backtest"].map(it => tab.bounding_box(css(it)))
  for i in 1..panels.size { expect panels[i - 1].y + panels[i - 1].height <= panels[i].y }
}

test "on a projector, the score chart and the four figures are in sight without scrolling" {
  tab = open_tab("/")
  tab.resize(1280, 720)
  expect tab.texts(css(".amount")) == ["886", "5,169", "4,263", "$717,675"]
  boxes = tab.bounding_boxes(css("#scores, .figures, .amount"))
  expect boxes.size == 6
  for box in boxes {
    expect 0.0 <= box.y and box.y + box.height <= 720.0
    expect 0.0 <= box.x and box.x + box.width <= 1280.0
  }
}

test "no clicking or typing makes the page panic" {
  set_time_limit(120s)
  tab = open_tab("/")
  tab.run_random_steps(60)
  expect tab.count(css("#outcomes tbody tr")) == 4
}
