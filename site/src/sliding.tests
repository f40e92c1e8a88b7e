import test_tabs { BrowserTab, css, open_tab }
import ./backtest_text
import ./entry { Entry }
import ./gestures {
  Point, Pointer, drag, grab, let_go, middle, move_to, open_window, start_slide, thumb_center,
}
import ./helpers { cost, fill_in, hump, opening_zones, saved, ten_bands, zones }
import ./rarity
import ./shape
import ./timeline { Timeline, expect_shown, step_in_both }

with test_tabs

// Each thumb, with the pixels that it's slid by.
table Slid     | label: Str              | pixels: F64 {
  rate         | "How common fraud is"   | 60.0
  review_from  | "Review from"           | -60.0
  decline_from | "Decline from"          | 60.0
  honest_hump  | "Unusual honest people" | 60.0
  fraud_hump   | "Fraud in disguise"     | 60.0
}

fn thumbs(tab: BrowserTab) -> List<Text> { Slid.all.map(slid => tab.value(slid.label)) }

// What letting go of a thumb where it now is should enter.
fn Slid.shown(self, tab: BrowserTab) -> Entry {
  value = tab.value(@label).to_int() else panic("it's a number")
  match self {
    :rate => :fraud_rate(rarity.stops[value])
    :review_from => :cutoff(:review, value)
    :decline_from => :cutoff(:decline, value)
    :honest_hump => :second_hump(:honest, value)
    :fraud_hump => :second_hump(:fraud, value)
  }
}

// Slides a thumb and keeps hold of it.
fn Slid.hold(self, tab: BrowserTab, pointer: Pointer) -> Entry {
  before = tab.value(@label)
  start_slide(tab, @label, @pixels, pointer)
  expect tab.value(@label) != before
  @shown(tab)
}

// With nothing held, the screen and the storage both have the timeline's scenario. Undo then
// retraces the timeline, so there's no step for anything else.
fn expect_at_rest(tab: BrowserTab, take timeline: Timeline) {
  loop {
    model = timeline.current()
    expect_shown(tab, timeline)
    expect saved(tab) == model
    expect thumbs(tab) == [
      "{rarity.nearest_stop(model.fraud_rate)}",
      "{model.cutoffs.review_from}",
      "{model.cutoffs.decline_from}",
      "{model.honest.second_percent}",
      "{model.fraud.second_percent}",
    ]
    if timeline.place == 0 { return }
    step_in_both(tab, edit timeline, :undo)
  }
}

test "a whole slide is one step to undo, on any slider" {
  tab = open_tab("/")
  slid = each(Slid.all)
  var passed = Set.of([tab.value(slid.label)])
  start = thumb_center(tab, slid.label)
  grab(tab, start)
  for thirds in 1..=3 {
    move_to(tab, start.moved(slid.pixels * F64(thirds) / 3.0))
    passed.add(tab.value(slid.label))
  }

  let_go(tab)
  expect passed.size == 4
  var timeline = Timeline {}
  timeline.enter(slid.shown(tab))
  expect_at_rest(tab, timeline)
}

// The browser reports no change for a thumb that's let go where it was picked up.
test "a rate that's slid back to the nearest stop isn't undone along with the next move" {
  tab = open_tab("/")
  fill_in(tab, "Fraud rate, %", "1.1")
  start = thumb_center(tab, "How common fraud is")
  grab(tab, start)
  move_to(tab, start.moved(40.0))
  move_to(tab, start)
  let_go(tab)
  tab.press_in("Fraud main peak", "left")
  tab.click("Undo")
  expect hump(tab, "Fraud main peak") == "Score 66, spread 12.0"
  expect tab.value("Fraud rate, %") == "1"
}

test "Escape doesn't drop a slide" {
  tab = open_window()
  _ = Slid.rate.hold(tab, :mouse)
  tab.press("escape")
  let_go(tab)
  expect tab.texts(css("#odds")) == ["1 in 10"] and cost(tab) == "$3,276,925"
}

test "Undo in the middle of a slide finishes it, and then undoes it" {
  tab = open_window()
  _ = Slid.rate.hold(tab, :mouse)
  tab.press("ctrl+z")
  let_go(tab)
  expect tab.texts(css("#odds")) == ["1 in 100"] and cost(tab) == "$717,675"
  expect tab.is_disabled("Undo")
  tab.click("Redo")
  expect tab.texts(css("#odds")) == ["1 in 10"]
}

test "a cancelled slide is dropped, and the same slide counts once the finger lifts" {
  tab = open_window(:finger)
  _ = Slid.rate.hold(tab, :finger)
  expect tab.texts(css("#odds")) == ["1 in 10"]
  tab.cancel_touch()
  expect tab.texts(css("#odds")) == ["1 in 100"] and tab.value("How common fraud is") == "11"
  expect cost(tab) == "$717,675" and tab.is_disabled("Undo")

  _ = Slid.rate.hold(tab, :finger)
  let_go(tab, :finger)
  expect tab.texts(css("#odds")) == ["1 in 10"] and cost(tab) == "$3,276,925"
  tab.click("Undo")
  expect cost(tab) == "$717,675" and tab.is_disabled("Undo")
  tab.click("Redo")
  tab.reload()
  expect tab.texts(css("#odds")) == ["1 in 10"] and cost(tab) == "$3,276,925"
}

test "a cancelled slide on any slider leaves a typed rate as it was" {
  tab = open_window(:finger)
  fill_in(tab, "Fraud rate, %", "1.3")
  for slid in Slid.all {
    _ = slid.hold(tab, :finger)
    tab.cancel_touch()
    expect tab.value("Fraud rate, %") == "1.3" and zones(tab) == opening_zones
    expect thumbs(tab) == ["12", "52", "60", "0", "0"]
    expect tab.texts(css(".hump b")) == ["0%", "0%"]
  }

  tab.click("Undo")
  expect tab.value("Fraud rate, %") == "1" and tab.is_disabled("Undo")
}

type Meanwhile = nothing | field | paste | drag | finished_slide | held_slide

test "a slide is one step if its finger lifts and none if it's cancelled, whatever else is done" {
  set_time_limit(10m)
  (slid, meanwhile, is_cancelled) = (each(Slid.all), each(Meanwhile.all), each(false, true))
  tab = open_window(:finger, height: 2100)
  var timeline = Timeline {}
  var held: List<Entry> = [slid.hold(tab, :finger)]
  match meanwhile {
    :nothing => {}
    :field => step_in_both(tab, edit timeline, :enter(:reviewers(3)))
    :paste => {
      tab.type("Back-test", ten_bands)
      tab.press_in("Use this back-test", "enter")
      timeline.enter(:backtest(backtest_text.read(ten_bands)))
    }
    :drag => {
      drag(tab, middle(tab, "Honest main peak"), 4.0, pointer: :second_finger)
      timeline.enter(:hump(:honest, :main, shape.Hump { center: 36, spread: 120 }))
    }

    // The other thumb is on another slider, except that both cutoffs are held together.
    :finished_slide => {
      timeline.enter(Slid.all[(Int(slid) + 2) % 5].hold(tab, :second_finger))
      let_go(tab, :second_finger)
    }
    :held_slide => held.push(Slid.all[(Int(slid) + 1) % 5].hold(tab, :second_finger))
  }

  if is_cancelled {
    tab.cancel_touch()
  } else {
    for i, entry in held {
      let_go(tab, if i == 0 { :finger } else { :second_finger })
      timeline.enter(entry)
    }
  }

  expect_at_rest(tab, timeline)
}

// At 45 degrees, the browser cancels the pointer to scroll, but goes on moving the thumb.
test "a touch on a slider that becomes a scroll leaves on the screen what's saved" {
  set_time_limit(5m)
  (slid, is_cancelled) = (each(Slid.all), each(false, true))
  tab = open_window(:finger)
  center = thumb_center(tab, slid.label)
  start = Point { x: center.x.round(), y: center.y.round() }
  grab(tab, start, :finger)
  move_to(tab, start.moved(each(0.0, 2.0 * slid.pixels), up: 120.0), :finger)
  var timeline = Timeline {}
  if is_cancelled {
    tab.cancel_touch()
  } else {
    let_go(tab, :finger)
    timeline.add(saved(tab))
  }

  expect_at_rest(tab, timeline)
}
