// The page tests' gestures, by mouse or by finger. Using any of them moves a test to Chromium.
import test_tabs { BrowserTab, css, open_blank_tab }

pub type Pointer = mouse | finger | second_finger

// For a finger, the window is on a touch screen.
pub fn open_window(pointer: Pointer = :mouse, width: Int = 1280, height: Int = 720) -> BrowserTab {
  tab = open_blank_tab()
  if pointer != :mouse { tab.add_touch_screen() }
  tab.resize(width, height)
  tab.visit("/")
  tab
}

// In pixels from the page's top left corner, wherever that's scrolled to.
pub data Point { x: F64, y: F64 }

pub fn Point.moved(self, right: F64, up: F64 = 0.0) -> Point { Point { x: @x + right, y: @y - up } }

// `x` and `y` are percentages of the target, from its top left corner.
fn point_in(tab: BrowserTab, target: Str, x: F64, y: F64) -> Point {
  (page, box) = (tab.bounding_box(css(".page")), tab.bounding_box(target))
  Point { x: box.x - page.x + box.width * x / 100.0, y: box.y - page.y + box.height * y / 100.0 }
}

pub fn middle(tab: BrowserTab, target: Str) -> Point { point_in(tab, target, 50.0, 50.0) }

// `x` runs from 0 to 100, as the scores do, and `y` is a percentage of the way down.
pub fn on_plot(tab: BrowserTab, x: F64, y: F64 = 50.0) -> Point {
  point_in(tab, css("#plot"), x, y)
}

// A browser runs the center of a 16 pixel thumb from 8 pixels inside one end to 8 inside the other.
pub fn thumb_center(tab: BrowserTab, label: Str) -> Point {
  [some(low), some(high)] = ["min", "max"].map(name => tab.attribute(label, name)?.to_float())
    else panic("a slider has two ends")
  value = tab.value(label).to_float() else panic("it's a number")
  share = if high == low { 0.0 } else { (value - low) / (high - low) }
  middle(tab, label).moved((tab.bounding_box(label).width - 16.0) * (share - 0.5))
}

pub fn grab(tab: BrowserTab, point: Point, pointer: Pointer = :mouse) {
  if pointer == :mouse {
    move_to(tab, point)
    tab.pointer_down()
  } else {
    tab.finger_down(css(".page"), point.x, point.y, finger: Int(pointer))
  }
}

pub fn move_to(tab: BrowserTab, point: Point, pointer: Pointer = :mouse) {
  if pointer == :mouse {
    tab.point_at(css(".page"), point.x, point.y)
  } else {
    tab.finger_move(css(".page"), point.x, point.y, finger: Int(pointer))
  }
}

pub fn let_go(tab: BrowserTab, pointer: Pointer = :mouse) {
  if pointer == :mouse { tab.pointer_up() } else { tab.finger_up(finger: Int(pointer)) }
}

// A whole drag on the chart, by some scores to the right and a percentage of the plot upward.
pub fn drag(tab: BrowserTab, start: Point, scores: F64, up: F64 = 0.0, pointer: Pointer = :mouse) {
  plot = tab.bounding_box(css("#plot"))
  grab(tab, start, pointer)
  move_to(tab, start.moved(plot.width * scores / 100.0, plot.height * up / 100.0), pointer)
  let_go(tab, pointer)
}

// Slides a thumb some pixels to the right, and keeps hold of it.
pub fn start_slide(tab: BrowserTab, label: Str, pixels: F64, pointer: Pointer = :mouse) {
  start = thumb_center(tab, label)
  grab(tab, start, pointer)
  move_to(tab, start.moved(pixels), pointer)
}
