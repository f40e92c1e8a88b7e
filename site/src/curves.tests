import test_tabs { BrowserTab, css, open_tab }

with test_tabs

// `x` and `y` are percentages of the plot, from its top left corner.
fn pixels(tab: BrowserTab, x: F64, y: F64) -> (F64, F64) {
  box = tab.bounding_box(css("#plot"))
  (box.width * x / 100.0, box.height * y / 100.0)
}

fn point(tab: BrowserTab, x: F64, y: F64) {
  (left, down) = pixels(tab, x, y)
  tab.point_at(css("#plot"), left, down)
}

fn grab(tab: BrowserTab, x: F64, y: F64) {
  point(tab, x, y)
  tab.pointer_down()
}

fn zones(tab: BrowserTab) -> Text { tab.texts(css(".zone-label")).join(", ") }

const opening_zones = "Accept 0–51, Review 52–59, Decline 60–99"

test "a dragged cutoff pushes the other, and the whole drag is one step to undo" {
  tab = open_tab("/")
  grab(tab, 52.0, 50.0)
  point(tab, 75.0, 50.0)
  expect zones(tab) == "Accept 0–74, Review none, Decline 75–99"
  point(tab, 40.0, 50.0)
  tab.pointer_up()
  point(tab, 20.0, 50.0)
  expect zones(tab) == "Accept 0–39, Review 40–59, Decline 60–99"
  expect tab.value("Review from") == "40"
  tab.click("Undo")
  expect zones(tab) == opening_zones and tab.is_disabled("Undo")
  tab.click("Redo")
  expect tab.value("Review from") == "40" and tab.is_disabled("Redo")
}

test "a cutoff that's let go outside the chart stops at the end" {
  tab = open_tab("/")
  grab(tab, 60.0, 50.0)
  point(tab, 103.0, 110.0)
  tab.pointer_up()
  point(tab, 70.0, 50.0)
  expect zones(tab) == "Accept 0–51, Review 52–99, Decline none"
}

test "Escape drops a drag" {
  tab = open_tab("/")
  grab(tab, 60.0, 50.0)
  point(tab, 80.0, 50.0)
  tab.press("escape")
  point(tab, 90.0, 50.0)
  tab.pointer_up()
  expect zones(tab) == opening_zones and tab.is_disabled("Undo")
}

test "a second finger doesn't disturb a drag, and an interruption drops it" {
  tab = test_tabs.open_blank_tab()
  tab.add_touch_screen()
  tab.visit("/")
  (step, y) = pixels(tab, 1.0, 50.0)
  tab.finger_down(css("#plot"), 60.0 * step, y)
  tab.finger_move(css("#plot"), 80.0 * step, y)
  tab.finger_down(css("#plot"), 52.0 * step, y, finger: 2)
  tab.finger_move(css("#plot"), 30.0 * step, y, finger: 2)
  expect zones(tab) == "Accept 0–51, Review 52–79, Decline 80–99"
  tab.cancel_touch()
  expect zones(tab) == opening_zones
}

test "a rate that's set in the middle of a drag is kept, whether the drag is finished or dropped" {
  tab = open_tab("/")
  is_dropped = each(false, true)
  grab(tab, 60.0, 50.0)
  point(tab, 70.0, 50.0)
  tab.press_in("How common fraud is", "right")
  point(tab, 80.0, 50.0)
  if is_dropped { tab.press("escape") }
  tab.pointer_up()
  expect tab.value("Fraud rate, %") == "1.5"
  expect zones(tab)
    == if is_dropped { opening_zones } else { "Accept 0–51, Review 52–79, Decline 80–99" }
}

// The peak starts 69.4% of the way up, so 83.3% is a fifth higher.
test "a peak follows the pointer, and narrows as it rises" {
  tab = open_tab("/")
  grab(tab, 66.5, 30.6)
  point(tab, 72.5, 16.7)
  tab.pointer_up()
  expect tab.attribute("Fraud main peak", "aria-valuetext") == "Score 72, spread 10.0"
  expect tab.attribute("Honest main peak", "aria-valuetext") == "Score 32, spread 12.0"
}

test "a curve can be dragged by its body, and a mere click changes nothing" {
  tab = open_tab("/")
  grab(tab, 25.0, 80.0)
  tab.pointer_up()
  expect tab.is_disabled("Undo")
  grab(tab, 25.0, 80.0)
  point(tab, 35.0, 80.0)
  tab.pointer_up()
  expect tab.attribute("Honest main peak", "aria-valuetext") == "Score 42, spread 12.0"
}

test "the keyboard moves a peak, and undoes that" {
  tab = open_tab("/")
  tab.press_in("Honest main peak", "left")
  tab.press_in("Honest main peak", "up")
  expect tab.attribute("Honest main peak", "aria-valuetext") == "Score 31, spread 11.5"
  tab.press("ctrl+z")
  expect tab.attribute("Honest main peak", "aria-valuetext") == "Score 31, spread 12.0"
}
