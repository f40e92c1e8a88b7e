import test_tabs { BrowserTab, css, open_tab }
import ./helpers { backtest_a, fill_in, opening_zones, table_rows, zones }

with test_tabs

// `x` and `y` are percentages of the plot, from its top left corner.
fn pixels(tab: BrowserTab, x: F64, y: F64) -> (F64, F64) {
  box = tab.bounding_box(css("#plot"))
  (box.width * x / 100.0, box.height * y / 100.0)
}

fn point(tab: BrowserTab, x: F64, y: F64) {
  (left, down) = pixels(tab, x, y)
  tab.point_at(css("#plot"), left, down)
}

fn grab(tab: BrowserTab, x: F64, y: F64) {
  point(tab, x, y)
  tab.pointer_down()
}

test "a dragged cutoff pushes the other, and the whole drag is one step to undo" {
  tab = open_tab("/")
  grab(tab, 52.0, 50.0)
  point(tab, 75.0, 50.0)
  expect zones(tab) == "Accept 0–74, Review none, Decline 75–99"
  point(tab, 40.0, 50.0)
  tab.pointer_up()
  point(tab, 20.0, 50.0)
  expect zones(tab) == "Accept 0–39, Review 40–59, Decline 60–99"
  expect tab.value("Review from") == "40"
  tab.click("Undo")
  expect zones(tab) == opening_zones and tab.is_disabled("Undo")
  tab.click("Redo")
  expect tab.value("Review from") == "40" and tab.is_disabled("Redo")
}

test "a cutoff that's let go outside the chart stops at the end" {
  tab = open_tab("/")
  grab(tab, 60.0, 50.0)
  point(tab, 103.0, 110.0)
  tab.pointer_up()
  point(tab, 70.0, 50.0)
  expect zones(tab) == "Accept 0–51, Review 52–99, Decline none"
}

test "Escape drops a drag" {
  tab = open_tab("/")
  grab(tab, 60.0, 50.0)
  point(tab, 80.0, 50.0)
  tab.press("escape")
  point(tab, 90.0, 50.0)
  tab.pointer_up()
  expect zones(tab) == opening_zones and tab.is_disabled("Undo")
}

test "a second finger doesn't disturb a drag, and an interruption drops it" {
  tab = test_tabs.open_blank_tab()
  tab.add_touch_screen()
  tab.visit("/")
  (step, y) = pixels(tab, 1.0, 50.0)
  tab.finger_down(css("#plot"), 60.0 * step, y)
  tab.finger_move(css("#plot"), 80.0 * step, y)
  tab.finger_down(css("#plot"), 52.0 * step, y, finger: 2)
  tab.finger_move(css("#plot"), 30.0 * step, y, finger: 2)
  expect zones(tab) == "Accept 0–51, Review 52–79, Decline 80–99"
  tab.cancel_touch()
  expect zones(tab) == opening_zones
}

test "a rate that's set in the middle of a drag is kept, whether the drag is finished or dropped" {
  tab = open_tab("/")
  is_dropped = each(false, true)
  grab(tab, 60.0, 50.0)
  point(tab, 70.0, 50.0)
  tab.press_in("How common fraud is", "right")
  point(tab, 80.0, 50.0)
  if is_dropped { tab.press("escape") }
  tab.pointer_up()
  expect tab.value("Fraud rate, %") == "1.5"
  expect zones(tab)
    == if is_dropped { opening_zones } else { "Accept 0–51, Review 52–79, Decline 80–99" }
}

// The peak starts 69.4% of the way up, so 83.3% is a fifth higher.
test "a peak follows the pointer, and narrows as it rises" {
  tab = open_tab("/")
  grab(tab, 66.5, 30.6)
  point(tab, 72.5, 16.7)
  tab.pointer_up()
  expect tab.attribute("Fraud main peak", "aria-valuetext") == "Score 72, spread 10.0"
  expect tab.attribute("Honest main peak", "aria-valuetext") == "Score 32, spread 12.0"
}

test "a curve can be dragged by its body, and a mere click changes nothing" {
  tab = open_tab("/")
  grab(tab, 25.0, 80.0)
  tab.pointer_up()
  expect tab.is_disabled("Undo")
  grab(tab, 25.0, 80.0)
  point(tab, 35.0, 80.0)
  tab.pointer_up()
  expect tab.attribute("Honest main peak", "aria-valuetext") == "Score 42, spread 12.0"
}

test "the keyboard moves a peak, and undoes that" {
  tab = open_tab("/")
  tab.press_in("Honest main peak", "left")
  tab.press_in("Honest main peak", "up")
  expect tab.attribute("Honest main peak", "aria-valuetext") == "Score 31, spread 11.5"
  tab.press("ctrl+z")
  expect tab.attribute("Honest main peak", "aria-valuetext") == "Score 31, spread 12.0"
}

test "with Shift, a key changes a spread by a tenth" {
  tab = open_tab("/")
  tab.press_in("Honest main peak", "shift+down")
  expect hump(tab, "Honest main peak") == "Score 32, spread 12.1"
}

// The plain keys go by five tenths, so these are all the spreads in between, on both sides.
test "the keys reach any spread that a drag can" {
  wanted = each(115..=125)
  tab = open_tab("/")
  tab.focus("Fraud main peak")
  for _ in 0..(wanted - 120).abs() {
    tab.press(if wanted > 120 { "shift+down" } else { "shift+up" })
  }

  expect hump(tab, "Fraud main peak") == "Score 66, spread {wanted / 10}.{wanted % 10}"
}

// Moves a peak by percentages of the plot, to the right and upward.
fn drag_peak(tab: BrowserTab, label: Str, right: F64, up: F64 = 0.0) {
  (plot, peak) = (tab.bounding_box(css("#plot")), tab.bounding_box(label))
  x = 100.0 * (peak.x + peak.width / 2.0 - plot.x) / plot.width
  y = 100.0 * (peak.y + peak.height / 2.0 - plot.y) / plot.height
  grab(tab, x, y)
  point(tab, x + right, y - up)
  tab.pointer_up()
}

fn hump(tab: BrowserTab, label: Str) -> Text { tab.attribute(label, "aria-valuetext") else "" }

fn advice(tab: BrowserTab) -> List<Text> { tab.texts(css("#advice li, #comparison, #staffing")) }

test "the table and the advice follow a dragged curve, and its undoing" {
  tab = open_tab("/")
  before = table_rows(tab) + advice(tab)
  drag_peak(tab, "Fraud main peak", -10.0)
  expect hump(tab, "Fraud main peak") == "Score 56, spread 12.0"
  expect table_rows(tab) == [
    "Accept 0–51 93,831 354 94,185 $885,000",
    "Review 52–59 4,082 261 4,343 $108,575",
    "Decline 60–99 1,087 385 1,472 $326,100",
    "All 0–99 99,000 1,000 100,000 $1,319,675",
  ]
  expect advice(tab) == [
    "Accept 0–52",
    "Review 53–70",
    "Decline 71–99",
    "They cost $1,101,825 a month, with 4,781 reviews. That's $217,850 less than yours.",
    "Staff is the limit. With 39 reviewers, you could save a further $289,425.",
  ]
  tab.click("Undo")
  expect table_rows(tab) + advice(tab) == before
}

test "the table, the figures and the advice keep up before a drag is let go" {
  tab = open_tab("/")
  grab(tab, 60.0, 50.0)
  point(tab, 80.0, 50.0)
  expect table_rows(tab)[1] == "Review 52–79 5,165 758 5,923 $148,075"
  expect tab.texts(css("#workload .amount")) == ["5,923"]
  tab.press("escape")
  tab.pointer_up()

  grab(tab, 66.5, 30.6)
  point(tab, 56.5, 30.6)
  expect table_rows(tab)[0] == "Accept 0–51 93,831 354 94,185 $885,000"
  expect tab.texts(css("#caught .amount")) == ["646"]
  expect tab.texts(css("#comparison b")) == ["$1,101,825"]
}

test "the table and the advice follow a curve that the keys move and widen" {
  tab = open_tab("/")
  tab.press_in("Honest main peak", "right")
  tab.press_in("Honest main peak", "down")
  expect table_rows(tab) == [
    "Accept 0–51 92,106 114 92,220 $285,000",
    "Review 52–59 5,207 181 5,388 $134,700",
    "Decline 60–99 1,687 705 2,392 $506,100",
    "All 0–99 99,000 1,000 100,000 $925,800",
  ]
  expect advice(tab) == [
    "Accept 0–54",
    "Review 55–74",
    "Decline 75–99",
    "They cost $555,725 a month, with 4,789 reviews. That's $370,075 less than yours.",
    "Staff is the limit. With 26 reviewers, you could save a further $89,450.",
  ]
}

test "a second hump is dragged alone, and the table and the advice follow" {
  tab = open_tab("/")
  tab.type("Fraud in disguise", "25")
  drag_peak(tab, "Fraud second peak", 30.0)
  expect hump(tab, "Fraud second peak") == "Score 42, spread 5.0"
  expect hump(tab, "Fraud main peak") == "Score 66, spread 12.0"
  expect table_rows(tab) == [
    "Accept 0–51 93,831 328 94,159 $820,000",
    "Review 52–59 4,082 143 4,225 $105,625",
    "Decline 60–99 1,087 529 1,616 $326,100",
    "All 0–99 99,000 1,000 100,000 $1,251,725",
  ]
  expect advice(tab) == [
    "Accept 0–52",
    "Review 53–73",
    "Decline 74–99",
    "They cost $985,025 a month, with 4,777 reviews. That's $266,700 less than yours.",
    "Staff is the limit. With 56 reviewers, you could save a further $107,675.",
  ]
}

// This peak starts 41.6% of the way up. Pulled 10.4% further, it's a quarter higher.
test "a second hump narrows as it rises, and keeps its share" {
  tab = open_tab("/")
  tab.type("Unusual honest people", "20")
  drag_peak(tab, "Honest second peak", -10.0, up: 10.4)
  expect hump(tab, "Honest second peak") == "Score 78, spread 3.2"
  expect hump(tab, "Honest main peak") == "Score 32, spread 12.0"
  expect table_rows(tab)[2] == "Decline 60–99 20,670 705 21,375 $6,201,000"
}

test "undoing a rate that was set during a drag moves no curve" {
  tab = open_tab("/")
  grab(tab, 66.5, 30.6)
  point(tab, 56.5, 30.6)
  tab.press_in("How common fraud is", "right")
  tab.press("escape")
  tab.pointer_up()
  tab.click("Undo")
  expect hump(tab, "Fraud main peak") == "Score 66, spread 12.0"
  expect tab.value("Fraud rate, %") == "1" and tab.is_disabled("Undo")
}

test "a cutoff that's set while the other is dragged is kept" {
  tab = open_tab("/")
  grab(tab, 52.0, 50.0)
  point(tab, 45.0, 50.0)
  tab.press_in("Decline from", "right")
  point(tab, 44.0, 50.0)
  tab.pointer_up()
  expect zones(tab) == "Accept 0–43, Review 44–60, Decline 61–99"
}

test "the Undo button drops a drag, so that Escape can't bring back what was undone" {
  tab = open_tab("/")
  tab.press_in("Fraud main peak", "left")
  grab(tab, 65.5, 30.6)
  point(tab, 56.5, 30.6)
  tab.press_in("Undo", "enter")
  tab.press("escape")
  tab.pointer_up()
  expect hump(tab, "Fraud main peak") == "Score 66, spread 12.0" and tab.is_enabled("Redo")
}

// The browser reports no change for a thumb that's let go where it was picked up.
test "a rate that's slid back to the nearest stop isn't undone along with the next move" {
  tab = open_tab("/")
  fill_in(tab, "Fraud rate, %", "1.1")
  slider = "How common fraud is"
  box = tab.bounding_box(slider)
  (thumb, y) = (8.0 + (box.width - 16.0) * 11.0 / 21.0, box.height / 2.0)
  tab.point_at(slider, thumb, y)
  tab.pointer_down()
  tab.point_at(slider, thumb + 40.0, y)
  tab.point_at(slider, thumb, y)
  tab.pointer_up()
  tab.press_in("Fraud main peak", "left")
  tab.click("Undo")
  expect hump(tab, "Fraud main peak") == "Score 66, spread 12.0"
  expect tab.value("Fraud rate, %") == "1"
}

// Where each drag starts and ends, as percentages of the plot. The decline line pushes the other.
table Gesture  | start_x: F64 | start_y: F64 | end_x: F64 {
  review_line  | 52.0         | 50.0         | 45.0
  decline_line | 60.0         | 50.0         | 40.0
  fraud_peak   | 66.5         | 30.6         | 56.5
}

type Interruption =
  | rate
  | field
  | second_hump
  | other_cutoff
  | advice
  | other_peak
  | undo
  | redo
  | stray_tap
  | stray_touch_cancelled

fn interrupt(tab: BrowserTab, gesture: Gesture, interruption: Interruption) {
  match interruption {
    :rate => tab.press_in("How common fraud is", "right")
    :field => fill_in(tab, "Reviewers", "3")
    :second_hump => tab.press_in("Unusual honest people", "right")
    :other_cutoff if gesture == :decline_line => tab.press_in("Review from", "home")
    :other_cutoff => tab.press_in("Decline from", "end")
    :advice => tab.press_in("Use these cutoffs", "enter")
    :other_peak => tab.press_in("Honest main peak", "left")
    :undo => tab.press_in("Undo", "enter")
    :redo => tab.press_in("Redo", "enter")
    :stray_tap => tab.tap("Honest main peak")
    :stray_touch_cancelled => {
      tab.finger_down(css("#plot"), 10.0, 10.0)
      tab.cancel_touch()
    }
  }
}

// The page starts with a step to undo and a step to redo. The window is tall enough that no
// control scrolls the chart away when it gets the focus.
fn tab_with_history() -> BrowserTab {
  tab = open_tab("/")
  tab.resize(1280, 1700)
  tab.press_in("How common fraud is", "left")
  tab.press("left")
  tab.press("ctrl+z")
  tab
}

// Every scenario that Redo and Undo reach, after the one that shows.
fn every_step(tab: BrowserTab) -> List<List<Text>> {
  figures = css("#outcomes tbody tr, #workload")
  var steps: List<List<Text>> = [tab.texts(figures)]
  while tab.is_enabled("Redo") { tab.press_in("Redo", "enter") }
  loop {
    steps.push(tab.texts(figures))
    if tab.is_disabled("Undo") { return steps }
    tab.press_in("Undo", "enter")
  }
}

// Undo and Redo drop a drag, as Escape does, and a dropped drag leaves no trace.
test "whatever is done in the middle of a drag counts as if it had come before it" {
  set_time_limit(10m)
  (gesture, interruption) = (each(Gesture.all), each(Interruption.all))
  is_escaped = each(false, true)

  mixed = tab_with_history()
  grab(mixed, gesture.start_x, gesture.start_y)

  // The button takes the advice that's on the screen, which a curve that had moved would change.
  if (gesture, interruption) != (:fraud_peak, :advice) {
    point(mixed, gesture.end_x + 2.0, gesture.start_y)
  }

  interrupt(mixed, gesture, interruption)
  point(mixed, gesture.end_x, gesture.start_y)
  if is_escaped { mixed.press("escape") }
  mixed.pointer_up()
  found = every_step(mixed)
  mixed.close()

  in_turn = tab_with_history()
  interrupt(in_turn, gesture, interruption)
  if not is_escaped and interruption is not :undo | :redo {
    start_x = match gesture {
      :review_line => in_turn.value("Review from").to_float() else panic("it's a number")
      :decline_line => in_turn.value("Decline from").to_float() else panic("it's a number")
      :fraud_peak => gesture.start_x
    }

    grab(in_turn, start_x, gesture.start_y)
    point(in_turn, gesture.end_x, gesture.start_y)
    in_turn.pointer_up()
  }

  expect found == every_step(in_turn)
}

test "a finger that brushes the chart and scrolls doesn't drop the mouse's drag" {
  tab = open_tab("/")
  (x, y) = pixels(tab, 95.0, 50.0)
  grab(tab, 60.0, 50.0)
  point(tab, 80.0, 50.0)
  tab.finger_down(css("#plot"), x, y)
  tab.finger_move(css("#plot"), x, y - 80.0)
  tab.finger_up()
  tab.pointer_up()
  expect zones(tab) == "Accept 0–51, Review 52–79, Decline 80–99"
}

test "a paste in the middle of a drag drops a peak, but not a cutoff" {
  tab = open_tab("/")
  tab.resize(1280, 2100)
  gesture = each(Gesture.fraud_peak, Gesture.review_line)
  tab.type("Back-test", backtest_a)
  grab(tab, gesture.start_x, gesture.start_y)
  point(tab, gesture.end_x, gesture.start_y)
  tab.press_in("Use this back-test", "enter")
  point(tab, 45.0, 130.0)
  tab.pointer_up()

  // The cutoffs can still be dragged.
  grab(tab, 60.0, 50.0)
  point(tab, 80.0, 50.0)
  tab.pointer_up()
  tab.click("Back to drawn curves")
  review_from = if gesture == :fraud_peak { 52 } else { 45 }
  expect zones(tab) == "Accept 0–{review_from - 1}, Review {review_from}–79, Decline 80–99"
  expect tab.attribute("Fraud main peak", "aria-valuetext") == "Score 66, spread 12.0"
}
