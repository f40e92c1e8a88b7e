import test_tabs { BrowserTab, css, open_tab }
import ./gestures { drag, grab, let_go, middle, move_to, on_plot, open_window }
import ./helpers { accuracy, cost, fill_in, hump, opening_zones, table_rows, ten_bands, zones }

with test_tabs

test "a dragged cutoff pushes the other, and the whole drag is one step to undo" {
  tab = open_tab("/")
  grab(tab, on_plot(tab, 52.0))
  move_to(tab, on_plot(tab, 75.0))
  expect zones(tab) == "Accept 0–74, Review none, Decline 75–99"
  move_to(tab, on_plot(tab, 40.0))
  let_go(tab)
  move_to(tab, on_plot(tab, 20.0))
  expect zones(tab) == "Accept 0–39, Review 40–59, Decline 60–99"
  expect tab.value("Review from") == "40"
  tab.click("Undo")
  expect zones(tab) == opening_zones and tab.is_disabled("Undo")
  tab.click("Redo")
  expect tab.value("Review from") == "40" and tab.is_disabled("Redo")
}

test "a cutoff that's let go outside the chart stops at the end" {
  tab = open_tab("/")
  grab(tab, on_plot(tab, 60.0))
  move_to(tab, on_plot(tab, 103.0, 110.0))
  let_go(tab)
  move_to(tab, on_plot(tab, 70.0))
  expect zones(tab) == "Accept 0–51, Review 52–99, Decline none"
}

test "Escape drops a drag" {
  tab = open_tab("/")
  grab(tab, on_plot(tab, 60.0))
  move_to(tab, on_plot(tab, 80.0))
  tab.press("escape")
  move_to(tab, on_plot(tab, 90.0))
  let_go(tab)
  expect zones(tab) == opening_zones and tab.is_disabled("Undo")
}

test "a second finger doesn't disturb a drag, and an interruption drops it" {
  tab = open_window(:finger)
  grab(tab, on_plot(tab, 60.0), :finger)
  move_to(tab, on_plot(tab, 80.0), :finger)
  grab(tab, on_plot(tab, 52.0), :second_finger)
  move_to(tab, on_plot(tab, 30.0), :second_finger)
  expect zones(tab) == "Accept 0–51, Review 52–79, Decline 80–99"
  tab.cancel_touch()
  expect zones(tab) == opening_zones
}

test "a rate that's set in the middle of a drag is kept, whether the drag is finished or dropped" {
  tab = open_tab("/")
  is_dropped = each(false, true)
  grab(tab, on_plot(tab, 60.0))
  move_to(tab, on_plot(tab, 70.0))
  tab.press_in("How common fraud is", "right")
  move_to(tab, on_plot(tab, 80.0))
  if is_dropped { tab.press("escape") }
  let_go(tab)
  expect tab.value("Fraud rate, %") == "1.5"
  expect zones(tab)
    == if is_dropped { opening_zones } else { "Accept 0–51, Review 52–79, Decline 80–99" }
}

// The peak starts 69.4% of the way up, so 83.3% is a fifth higher.
test "a peak follows the pointer, and narrows as it rises" {
  tab = open_tab("/")
  grab(tab, on_plot(tab, 66.5, 30.6))
  move_to(tab, on_plot(tab, 72.5, 16.7))
  let_go(tab)
  expect hump(tab, "Fraud main peak") == "Score 72, spread 10.0"
  expect hump(tab, "Honest main peak") == "Score 32, spread 12.0"
}

test "a curve can be dragged by its body, and a mere click changes nothing" {
  tab = open_tab("/")
  grab(tab, on_plot(tab, 25.0, 80.0))
  let_go(tab)
  expect tab.is_disabled("Undo")
  grab(tab, on_plot(tab, 25.0, 80.0))
  move_to(tab, on_plot(tab, 35.0, 80.0))
  let_go(tab)
  expect hump(tab, "Honest main peak") == "Score 42, spread 12.0"
}

test "the keyboard moves a peak, and undoes that" {
  tab = open_tab("/")
  tab.press_in("Honest main peak", "left")
  tab.press_in("Honest main peak", "up")
  expect hump(tab, "Honest main peak") == "Score 31, spread 11.5"
  tab.press("ctrl+z")
  expect hump(tab, "Honest main peak") == "Score 31, spread 12.0"
}

test "with Shift, a key changes a spread by a tenth" {
  tab = open_tab("/")
  tab.press_in("Honest main peak", "shift+down")
  expect hump(tab, "Honest main peak") == "Score 32, spread 12.1"
}

// The plain keys go by five tenths, so these are all the spreads in between, on both sides.
test "the keys reach any spread that a drag can" {
  wanted = each(115..=125)
  tab = open_tab("/")
  tab.focus("Fraud main peak")
  for _ in 0..(wanted - 120).abs() {
    tab.press(if wanted > 120 { "shift+down" } else { "shift+up" })
  }

  expect hump(tab, "Fraud main peak") == "Score 66, spread {wanted / 10}.{wanted % 10}"
}

test "near the end of the scale a drag widens a curve, and the keys don't" {
  dragged = open_window()
  drag(dragged, middle(dragged, "Honest main peak"), -20.0)
  expect hump(dragged, "Honest main peak") == "Score 12, spread 15.0"
  expect accuracy(dragged) == "99.7%" and cost(dragged) == "$328,750"
  dragged.close()

  keyed = open_window()
  for _ in 0..20 { keyed.press_in("Honest main peak", "left") }
  expect hump(keyed, "Honest main peak") == "Score 12, spread 12.0"
  expect accuracy(keyed) == "99.9%" and cost(keyed) == "$292,075"
}

test "the keys stop at the narrowest spread, and a press that changes nothing is no step" {
  tab = open_window()
  for _ in 0..25 { tab.press_in("Fraud main peak", "up") }
  expect hump(tab, "Fraud main peak") == "Score 66, spread 2.0" and cost(tab) == "$428,175"
  tab.press("ctrl+z")
  expect hump(tab, "Fraud main peak") == "Score 66, spread 2.5" and cost(tab) == "$428,250"
  tab.press("ctrl+shift+z")
  expect hump(tab, "Fraud main peak") == "Score 66, spread 2.0"
}

fn advice(tab: BrowserTab) -> List<Text> { tab.texts(css("#advice li, #comparison, #staffing")) }

test "the table and the advice follow a dragged curve, and its undoing" {
  tab = open_tab("/")
  before = table_rows(tab) + advice(tab)
  drag(tab, middle(tab, "Fraud main peak"), -10.0)
  expect hump(tab, "Fraud main peak") == "Score 56, spread 12.0"
  expect table_rows(tab) == [
    "Accept 0–51 93,831 354 94,185 $885,000",
    "Review 52–59 4,082 261 4,343 $108,575",
    "Decline 60–99 1,087 385 1,472 $326,100",
    "All 0–99 99,000 1,000 100,000 $1,319,675",
  ]
  expect advice(tab) == [
    "Accept 0–52",
    "Review 53–70",
    "Decline 71–99",
    "They cost $1,101,825 a month, with 4,781 reviews. That's $217,850 less than yours.",
    "Staff is the limit. With 39 reviewers, you could save a further $289,425.",
  ]
  tab.click("Undo")
  expect table_rows(tab) + advice(tab) == before
}

test "the table, the figures and the advice keep up before a drag is let go" {
  tab = open_tab("/")
  grab(tab, on_plot(tab, 60.0))
  move_to(tab, on_plot(tab, 80.0))
  expect table_rows(tab)[1] == "Review 52–79 5,165 758 5,923 $148,075"
  expect tab.texts(css("#workload .amount")) == ["5,923"]
  tab.press("escape")
  let_go(tab)

  grab(tab, on_plot(tab, 66.5, 30.6))
  move_to(tab, on_plot(tab, 56.5, 30.6))
  expect table_rows(tab)[0] == "Accept 0–51 93,831 354 94,185 $885,000"
  expect tab.texts(css("#caught .amount")) == ["646"]
  expect tab.texts(css("#comparison b")) == ["$1,101,825"]
}

test "the table and the advice follow a curve that the keys move and widen" {
  tab = open_tab("/")
  tab.press_in("Honest main peak", "right")
  tab.press_in("Honest main peak", "down")
  expect table_rows(tab) == [
    "Accept 0–51 92,106 114 92,220 $285,000",
    "Review 52–59 5,207 181 5,388 $134,700",
    "Decline 60–99 1,687 705 2,392 $506,100",
    "All 0–99 99,000 1,000 100,000 $925,800",
  ]
  expect advice(tab) == [
    "Accept 0–54",
    "Review 55–74",
    "Decline 75–99",
    "They cost $555,725 a month, with 4,789 reviews. That's $370,075 less than yours.",
    "Staff is the limit. With 26 reviewers, you could save a further $89,450.",
  ]
}

test "a second hump is dragged alone, and the table and the advice follow" {
  tab = open_tab("/")
  tab.type("Fraud in disguise", "25")
  drag(tab, middle(tab, "Fraud second peak"), 30.0)
  expect hump(tab, "Fraud second peak") == "Score 42, spread 5.0"
  expect hump(tab, "Fraud main peak") == "Score 66, spread 12.0"
  expect table_rows(tab) == [
    "Accept 0–51 93,831 328 94,159 $820,000",
    "Review 52–59 4,082 143 4,225 $105,625",
    "Decline 60–99 1,087 529 1,616 $326,100",
    "All 0–99 99,000 1,000 100,000 $1,251,725",
  ]
  expect advice(tab) == [
    "Accept 0–52",
    "Review 53–73",
    "Decline 74–99",
    "They cost $985,025 a month, with 4,777 reviews. That's $266,700 less than yours.",
    "Staff is the limit. With 56 reviewers, you could save a further $107,675.",
  ]
}

// This peak starts 41.6% of the way up. Pulled 10.4% further, it's a quarter higher.
test "a second hump narrows as it rises, and keeps its share" {
  tab = open_tab("/")
  tab.type("Unusual honest people", "20")
  drag(tab, middle(tab, "Honest second peak"), -10.0, up: 10.4)
  expect hump(tab, "Honest second peak") == "Score 78, spread 3.2"
  expect hump(tab, "Honest main peak") == "Score 32, spread 12.0"
  expect table_rows(tab)[2] == "Decline 60–99 20,670 705 21,375 $6,201,000"
}

test "undoing a rate that was set during a drag moves no curve" {
  tab = open_tab("/")
  grab(tab, on_plot(tab, 66.5, 30.6))
  move_to(tab, on_plot(tab, 56.5, 30.6))
  tab.press_in("How common fraud is", "right")
  tab.press("escape")
  let_go(tab)
  tab.click("Undo")
  expect hump(tab, "Fraud main peak") == "Score 66, spread 12.0"
  expect tab.value("Fraud rate, %") == "1" and tab.is_disabled("Undo")
}

test "a cutoff that's set while the other is dragged is kept" {
  tab = open_tab("/")
  grab(tab, on_plot(tab, 52.0))
  move_to(tab, on_plot(tab, 45.0))
  tab.press_in("Decline from", "right")
  move_to(tab, on_plot(tab, 44.0))
  let_go(tab)
  expect zones(tab) == "Accept 0–43, Review 44–60, Decline 61–99"
}

test "the Undo button drops a drag, so that Escape can't bring back what was undone" {
  tab = open_tab("/")
  tab.press_in("Fraud main peak", "left")
  grab(tab, on_plot(tab, 65.5, 30.6))
  move_to(tab, on_plot(tab, 56.5, 30.6))
  tab.press_in("Undo", "enter")
  tab.press("escape")
  let_go(tab)
  expect hump(tab, "Fraud main peak") == "Score 66, spread 12.0" and tab.is_enabled("Redo")
}

// Where each drag starts and ends, as percentages of the plot. The decline line pushes the other.
table Gesture  | start_x: F64 | start_y: F64 | end_x: F64 {
  review_line  | 52.0         | 50.0         | 45.0
  decline_line | 60.0         | 50.0         | 40.0
  fraud_peak   | 66.5         | 30.6         | 56.5
}

type Interruption =
  | rate
  | field
  | second_hump
  | other_cutoff
  | advice
  | other_peak
  | undo
  | redo
  | stray_tap
  | stray_touch_cancelled

fn interrupt(tab: BrowserTab, gesture: Gesture, interruption: Interruption) {
  match interruption {
    :rate => tab.press_in("How common fraud is", "right")
    :field => fill_in(tab, "Reviewers", "3")
    :second_hump => tab.press_in("Unusual honest people", "right")
    :other_cutoff if gesture == :decline_line => tab.press_in("Review from", "home")
    :other_cutoff => tab.press_in("Decline from", "end")
    :advice => tab.press_in("Use these cutoffs", "enter")
    :other_peak => tab.press_in("Honest main peak", "left")
    :undo => tab.press_in("Undo", "enter")
    :redo => tab.press_in("Redo", "enter")
    :stray_tap => tab.tap("Honest main peak")
    :stray_touch_cancelled => {
      grab(tab, on_plot(tab, 1.5, 3.0), :finger)
      tab.cancel_touch()
    }
  }
}

// The page starts with a step to undo and a step to redo. The window is tall enough that no
// control scrolls the chart away when it gets the focus.
fn tab_with_history() -> BrowserTab {
  tab = open_window(height: 1700)
  tab.press_in("How common fraud is", "left")
  tab.press("left")
  tab.press("ctrl+z")
  tab
}

// Every scenario that Redo and Undo reach, after the one that shows.
fn every_step(tab: BrowserTab) -> List<List<Text>> {
  figures = css("#outcomes tbody tr, #workload")
  var steps: List<List<Text>> = [tab.texts(figures)]
  while tab.is_enabled("Redo") { tab.press_in("Redo", "enter") }
  loop {
    steps.push(tab.texts(figures))
    if tab.is_disabled("Undo") { return steps }
    tab.press_in("Undo", "enter")
  }
}

// Undo and Redo drop a drag, as Escape does, and a dropped drag leaves no trace.
test "whatever is done in the middle of a drag counts as if it had come before it" {
  set_time_limit(10m)
  (gesture, interruption) = (each(Gesture.all), each(Interruption.all))
  is_escaped = each(false, true)

  mixed = tab_with_history()
  grab(mixed, on_plot(mixed, gesture.start_x, gesture.start_y))

  // The button takes the advice that's on the screen, which a curve that had moved would change.
  if (gesture, interruption) != (:fraud_peak, :advice) {
    move_to(mixed, on_plot(mixed, gesture.end_x + 2.0, gesture.start_y))
  }

  interrupt(mixed, gesture, interruption)
  move_to(mixed, on_plot(mixed, gesture.end_x, gesture.start_y))
  if is_escaped { mixed.press("escape") }
  let_go(mixed)
  found = every_step(mixed)
  mixed.close()

  in_turn = tab_with_history()
  interrupt(in_turn, gesture, interruption)
  if not is_escaped and interruption is not :undo | :redo {
    start_x = match gesture {
      :review_line => in_turn.value("Review from").to_float() else panic("it's a number")
      :decline_line => in_turn.value("Decline from").to_float() else panic("it's a number")
      :fraud_peak => gesture.start_x
    }

    grab(in_turn, on_plot(in_turn, start_x, gesture.start_y))
    move_to(in_turn, on_plot(in_turn, gesture.end_x, gesture.start_y))
    let_go(in_turn)
  }

  expect found == every_step(in_turn)
}

test "a finger that brushes the chart and scrolls doesn't drop the mouse's drag" {
  tab = open_tab("/")
  grab(tab, on_plot(tab, 60.0))
  move_to(tab, on_plot(tab, 80.0))
  brushed = on_plot(tab, 95.0)
  grab(tab, brushed, :finger)
  move_to(tab, brushed.moved(0.0, up: 80.0), :finger)
  let_go(tab, :finger)
  let_go(tab)
  expect zones(tab) == "Accept 0–51, Review 52–79, Decline 80–99"
}

test "a paste in the middle of a drag drops a peak, but not a cutoff" {
  tab = open_window(height: 2100)
  gesture = each(Gesture.fraud_peak, Gesture.review_line)
  tab.type("Back-test", ten_bands)
  grab(tab, on_plot(tab, gesture.start_x, gesture.start_y))
  move_to(tab, on_plot(tab, gesture.end_x, gesture.start_y))
  tab.press_in("Use this back-test", "enter")
  move_to(tab, on_plot(tab, 45.0, 130.0))
  let_go(tab)

  // The cutoffs can still be dragged.
  grab(tab, on_plot(tab, 60.0))
  move_to(tab, on_plot(tab, 80.0))
  let_go(tab)
  tab.click("Back to drawn curves")
  review_from = if gesture == :fraud_peak { 52 } else { 45 }
  expect zones(tab) == "Accept 0–{review_from - 1}, Review {review_from}–79, Decline 80–99"
  expect hump(tab, "Fraud main peak") == "Score 66, spread 12.0"
}
