// Which handle a press takes hold of.
import test_tabs { BrowserTab, css, open_blank_tab }
import ./helpers { cost, opening_zones, zones }

with test_tabs

type Pointer = mouse | finger

fn open_window(pointer: Pointer, width: Int) -> BrowserTab {
  tab = open_blank_tab()
  if pointer == :finger { tab.add_touch_screen() }
  tab.resize(width, 720)
  tab.visit("/")
  tab
}

// Drags the middle of something sideways by some scores, and lets go.
fn drag(tab: BrowserTab, pointer: Pointer, selector: Str, scores: Int) {
  (plot, box) = (tab.bounding_box(css("#plot")), tab.bounding_box(css(selector)))
  (x, y) = (box.x + box.width / 2.0 - plot.x, box.y + box.height / 2.0 - plot.y)
  end = x + plot.width * F64(scores) / 100.0
  match pointer {
    :mouse => {
      tab.point_at(css("#plot"), x, y)
      tab.pointer_down()
      tab.point_at(css("#plot"), end, y)
      tab.pointer_up()
    }
    :finger => {
      tab.finger_down(css("#plot"), x, y)
      tab.finger_move(css("#plot"), end, y)
      tab.finger_up()
    }
  }
}

test "the review grip comes back from beside the decline cutoff" {
  (pointer, width) = each((Pointer.mouse, 1280), (Pointer.finger, 390))
  scores = each(8, 7)
  tab = open_window(pointer, width)
  drag(tab, pointer, ".review .grip", scores)
  expect tab.value("Review from") == "{52 + scores}"
  drag(tab, pointer, ".review .grip", -scores)
  expect zones(tab) == opening_zones and cost(tab) == "$717,675"
}

test "the decline grip leaves the review cutoff where they met" {
  tab = open_window(:mouse, 1280)
  drag(tab, :mouse, ".review .grip", 8)
  drag(tab, :mouse, ".decline .grip", 10)
  expect zones(tab) == "Accept 0–59, Review 60–69, Decline 70–99" and cost(tab) == "$796,900"
}

fn narrow_the_fraud_curve(tab: BrowserTab) {
  for _ in 0..4 { tab.press_in("Fraud main peak", "up") }
}

test "the decline grip comes back from beside a tall peak" {
  pointer = each(Pointer.all)
  tab = open_window(pointer, 1280)
  narrow_the_fraud_curve(tab)
  drag(tab, pointer, ".decline .grip", 4)
  expect cost(tab) == "$437,900"
  drag(tab, pointer, ".decline .grip", -4)
  expect zones(tab) == opening_zones and cost(tab) == "$615,275"
  expect tab.texts(css(".lead"))[0] == "The score is “98.5% accurate”"
  expect tab.texts(css("#comparison b")) == ["$373,575"]
}

test "a ring that covers part of a grip takes its peak" {
  pointer = each(Pointer.all)
  tab = open_window(pointer, 1280)
  narrow_the_fraud_curve(tab)
  tab.type("Decline from", "64")
  drag(tab, pointer, ".peak.fraud", 4)
  expect tab.attribute("Fraud main peak", "aria-valuenow") == "70"
  expect zones(tab) == "Accept 0–51, Review 52–63, Decline 64–99" and cost(tab) == "$332,850"
  expect tab.texts(css(".lead"))[0] == "The score is “99.2% accurate”"
}
