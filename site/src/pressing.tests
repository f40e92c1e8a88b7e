import json
import random
import test_tabs { BrowserTab, css }
import ./gestures { Point, Pointer, drag, middle, open_window }
import ./helpers { accuracy, cost, hump, opening_zones, saved, zones }
import ./scenario { Scenario, opening }
import ./shape { Hump }

with test_tabs

fn grip(tab: BrowserTab, line: Line) -> Point { middle(tab, css(".{line.name} .grip")) }

fn drag_grip(tab: BrowserTab, line: Line, scores: Int, pointer: Pointer = :mouse) {
  drag(tab, grip(tab, line), F64(scores), pointer: pointer)
}

test "the review grip comes back from beside the decline cutoff" {
  (pointer, width) = each((Pointer.mouse, 1280), (Pointer.finger, 390))
  scores = each(8, 7)
  tab = open_window(pointer, width)
  drag_grip(tab, :review, scores, pointer)
  expect tab.value("Review from") == "{52 + scores}"
  drag_grip(tab, :review, -scores, pointer)
  expect zones(tab) == opening_zones and cost(tab) == "$717,675"
}

test "the decline grip leaves the review cutoff where they met" {
  tab = open_window()
  drag_grip(tab, :review, 8)
  drag_grip(tab, :decline, 10)
  expect zones(tab) == "Accept 0–59, Review 60–69, Decline 70–99" and cost(tab) == "$796,900"
}

fn narrow_the_fraud_curve(tab: BrowserTab) {
  for _ in 0..4 { tab.press_in("Fraud main peak", "up") }
}

test "the decline grip comes back from beside a tall peak" {
  pointer = each(Pointer.mouse, Pointer.finger)
  tab = open_window(pointer)
  narrow_the_fraud_curve(tab)
  drag_grip(tab, :decline, 4, pointer)
  expect cost(tab) == "$437,900"
  drag_grip(tab, :decline, -4, pointer)
  expect zones(tab) == opening_zones and cost(tab) == "$615,275"
  expect accuracy(tab) == "98.5%"
  expect tab.texts(css("#comparison b")) == ["$373,575"]
}

test "a ring that covers part of a grip takes its peak" {
  pointer = each(Pointer.mouse, Pointer.finger)
  tab = open_window(pointer)
  narrow_the_fraud_curve(tab)
  tab.type("Decline from", "64")
  drag(tab, middle(tab, "Fraud main peak"), 4.0, pointer: pointer)
  expect hump(tab, "Fraud main peak") == "Score 70, spread 10.0"
  expect zones(tab) == "Accept 0–51, Review 52–63, Decline 64–99" and cost(tab) == "$332,850"
  expect accuracy(tab) == "99.2%"
}

// Both cutoffs and up to four peaks, all within a few scores of one place. The tallest peak is
// level with the decline grip, and a slight second hump's is over the slider.
fn crowd(edit dice: random.Rng, place: Int) -> Scenario {
  var scenario = opening
  for group in Group.all {
    edit shape = scenario.shape(group)
    shape.main = Hump { center: min(near(edit dice, place), 99), spread: dice.between(85, 115) }
    shape.second.center = min(near(edit dice, place), 99)
    shape.second_percent = [0, 0, 1, 30][dice.below(4)]
  }

  scenario.cutoffs =
    scenario.cutoffs.moved(:review, near(edit dice, place)).moved(:decline, near(edit dice, place))
  scenario
}

fn near(edit dice: random.Rng, place: Int) -> Int { (place + dice.between(-4, 4)).clamp(0, 100) }

// A ring or a grip, as curves.css draws it. Its ends are half circles.
data Knob { handle: Handle, middle: Point, width: F64, height: F64 }

// How many pixels outside it a point is, which is negative inside.
fn Knob.distance(self, point: Point) -> F64 {
  across = max((point.x - @middle.x).abs() - (@width - @height) / 2.0, 0.0)
  down = point.y - @middle.y
  (across * across + down * down).sqrt() - @height / 2.0
}

// From back to front, as README.md has it: the grips, and then the rings.
fn knobs(tab: BrowserTab, scenario: Scenario) -> List<Knob> {
  var all = List<Knob>()
  for line in Line.all {
    all.push(Knob { handle: :cutoff(line), middle: grip(tab, line), width: 30.0, height: 22.0 })
  }

  for group in Group.all {
    for part in scenario.shape(group).parts() {
      ring = middle(tab, "{group.label} {part.name} peak")
      all.push(Knob { handle: :peak(group, part), middle: ring, width: 18.0, height: 18.0 })
    }
  }

  all
}

// Drags from a point, and expects just that handle to move, but for a cutoff that's in its way.
fn expect_taken(tab: BrowserTab, pointer: Pointer, point: Point, taken: Handle, all: [Knob]) {
  before = saved(tab)
  scores = if taken.spot(before).x < 50.0 { 8.0 } else { -8.0 }
  drag(tab, point, scores, pointer: pointer)
  after = saved(tab)
  goal = taken.spot(before).x + scores
  for knob in all {
    was = knob.handle.spot(before).x
    expect knob.handle.spot(after).x == match (taken, knob.handle) {
      (:cutoff(:review), :cutoff(:decline)) => max(was, goal)
      (:cutoff(:decline), :cutoff(:review)) => min(was, goal)
      else => if knob.handle == taken { goal } else { was }
    }
  }

  tab.press("ctrl+z")
}

// Generated parameters would take hundreds of runs in Chromium, so the crowds come from seeds.
test "a press takes the grip or the ring that shows under it, however crowded they are" {
  set_time_limit(10m)
  (pointer, width) = (each(Pointer.mouse, Pointer.finger), each(320, 390, 1280, 1920))
  var dice = random.stream(width, Int(pointer))
  tab = open_window(pointer, width)
  var presses = 0
  for place in [1, 30, 64, 98] {
    scenario = crowd(edit dice, place)
    tab.store(:session, "scenario", json.encode(scenario))
    tab.reload()

    // On the narrowest phone, the foot of the chart opens out of sight.
    tab.scroll_by(css("html"), 0.0, tab.bounding_box(css("#scores")).y)
    drawn = knobs(tab, scenario)
    for aimed in drawn + drawn {
      point = Point {
        x: aimed.middle.x + aimed.width * (dice.float() - 0.5),
        y: aimed.middle.y + aimed.height * (dice.float() - 0.5),
      }

      // The pixels along an edge show some of each side.
      seen = drawn.last_where(knob => knob.distance(point) < 1.0) else continue
      if seen.distance(point) > -1.0 { continue }
      expect_taken(tab, pointer, point, seen.handle, drawn)
      presses += 1
    }
  }

  expect presses >= 15
}
