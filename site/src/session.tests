// The proofs are about one scenario. This checks that the page shows the one that its controls set.
import test_tabs { BrowserTab, css, open_tab }
import ./backtest { Backtest }
import ./backtest_text
import ./cutoffs { Cutoffs, Decision }
import ./entry { Entry }
import ./gestures {
  Point, Pointer, drag, grab, let_go, middle, move_to, open_window, start_slide, thumb_center,
}
import ./helpers { Sketch, cost, fill_in, hump, opening_zones, paste, saved, ten_bands, zones }
import ./outcome_rows { outcome_rows, rows_per_thousand }
import ./wording
import ./rarity
import ./shape

with test_tabs

type Step = enter(Entry) | paste(Sketch) | refused_paste | undo | redo | reload | switch
type Steps = List<Step> where it.size <= 8

// The scenarios so far, of which the page should show the one at `place`.
data Timeline {
  scenarios: List<Scenario> = [stories.opening],
  place: Int = 0,
  is_per_thousand: Bool = false,
}

fn Timeline.current(self) -> Scenario { @scenarios[@place] }

fn Timeline.add(edit self, next: Scenario) {
  if next == @current() { return }
  @scenarios.truncate(@place + 1)
  @scenarios.push(next)
  @place += 1
}

fn enter_in_both(tab: BrowserTab, edit model: Scenario, entry: Entry) {
  match entry {
    // Behind a back-test, the humps have no controls that work.
    :second_hump(_, _) | :hump(_, _, _) if model.backtest is not none => {}
    :backtest(pasted) => {
      paste(tab, backtest_text.write(pasted))
      model.backtest = pasted
    }
    :drawn_curves => {
      if model.backtest is not none { tab.click("Back to drawn curves") }
      model.backtest = none
    }
    :fraud_rate(rate) => {
      fill_in(tab, "Fraud rate, %", "{rate / 100}.{(rate % 100).zero_pad(2)}")
      model.fraud_rate = rate
    }
    :applications(count) => {
      fill_in(tab, "Applications a month", "{count}")
      model.applications = count
    }
    :second_hump(:honest, percent) => {
      tab.type("Unusual honest people", "{percent}")
      model.honest.second_percent = percent
    }
    :second_hump(:fraud, percent) => {
      tab.type("Fraud in disguise", "{percent}")
      model.fraud.second_percent = percent
    }
    :reviewers(count) => {
      fill_in(tab, "Reviewers", "{count}")
      model.reviewers = count
    }
    :caseload(count) => {
      fill_in(tab, "Monthly cases each", "{count}")
      model.caseload = count
    }
    :missed_fraud(price) => {
      fill_in(tab, "A missed fraud", "{price}")
      model.prices.missed_fraud = price
    }
    :lost_customer(price) => {
      fill_in(tab, "A lost customer", "{price}")
      model.prices.lost_customer = price
    }
    :review(price) => {
      fill_in(tab, "A review", "{price}")
      model.prices.review = price
    }
    :review_from(wanted) => {
      model.cutoffs.review_from = min(wanted, model.cutoffs.decline_from)
      tab.type("Review from", "{model.cutoffs.review_from}")
    }
    :decline_from(wanted) => {
      model.cutoffs.decline_from = max(wanted, model.cutoffs.review_from)
      tab.type("Decline from", "{model.cutoffs.decline_from}")
    }

    // No field takes a whole pair or a whole hump, so these take the advice and widen a curve.
    :cutoffs(_) => {
      best = model.desk().cheapest().cutoffs
      if best != model.cutoffs { tab.click("Use these cutoffs") }
      model.cutoffs = best
    }
    :hump(group, _, _) => {
      tab.press_in("{group.label} main peak", "down")
      model.shape(group).main.spread += 5
    }
  }
}

fn step_in_both(tab: BrowserTab, edit timeline: Timeline, step: Step) {
  var next = timeline.current()
  match step {
    :enter(entry) => enter_in_both(tab, edit next, entry)
    :paste(sketch) => enter_in_both(tab, edit next, :backtest(Backtest.of(sketch.bands())))
    :refused_paste => paste(tab, "{ten_bands}\n99,99,1,1")
    :switch => {
      tab.click(if timeline.is_per_thousand { "A month" } else { "Per 1,000 applications" })
      timeline.is_per_thousand = not timeline.is_per_thousand
    }
    :reload => {
      tab.reload()
      timeline = Timeline { scenarios: [next] }
      return
    }
    :undo => {
      if timeline.place == 0 { return }
      tab.click("Undo")
      timeline.place -= 1
      return
    }
    :redo => {
      if timeline.place == timeline.scenarios.size - 1 { return }
      tab.click("Redo")
      timeline.place += 1
      return
    }
  }

  timeline.add(next)
}

// A band's cases are shared out by a guess if its scores get more than one decision.
fn guessed_bands(model: Scenario, cutoffs: Cutoffs) -> List<Text> {
  pasted = model.backtest else return []
  pasted.spans()
    .filter(band => {
      zones = Decision.all.map(decision => cutoffs.span(decision))
      zones.count(zone => max(zone.low, band.low) < min(zone.high, band.high)) > 1
    })
    .map(band => wording.scores(band))
}

// The ranges of scores that some text names.
fn named_bands(tab: BrowserTab, selector: Str) -> List<Text> {
  words = tab.texts(css(selector)).join(" ").replace(",", "")
  words.words().list().filter(word => word[0].is_digit()).map(word => Text(word))
}

fn expect_shown(tab: BrowserTab, timeline: Timeline) {
  model = timeline.current()
  model_desk = model.desk()
  rows = if timeline.is_per_thousand {
    rows_per_thousand(model_desk, model.cutoffs)
  } else {
    outcome_rows(model_desk, model.cutoffs)
  }

  expect tab.texts(css("#outcomes tbody tr")) == rows.map(row => {
    "{row.decision} {row.scores} {row.honest} {row.fraud} {row.total} {row.cost}"
  })

  best = model_desk.cheapest()
  spans = Decision.all.map(decision => wording.scores(best.cutoffs.span(decision)))
  expect tab.texts(css("#advice b")) == spans + [wording.dollars(best.cost)]
  expect named_bands(tab, "#own-split-bands") == guessed_bands(model, model.cutoffs)
  expect named_bands(tab, "#split-bands") == guessed_bands(model, best.cutoffs)

  // The month's frauds, to the nearest whole case.
  frauds = (model.applications * model.fraud_rate + 5000) / 10_000
  expect tab.texts(css("#few-frauds")).map(text => Text(text.cut('.').0)) == match frauds {
    0 => ["The month has no frauds"]
    1 => ["The month has 1 fraud"]
    2..=49 => ["The month has {frauds} frauds"]
    else => []
  }

  expect tab.is_disabled("Undo") == (timeline.place == 0)
  expect tab.is_disabled("Redo") == (timeline.place == timeline.scenarios.size - 1)
}

test "the table and the advice follow any entries, switching, undoing and reloading" (
  steps: Steps,
) {
  set_time_limit(120s)
  tab = open_tab("/")
  var timeline = Timeline {}
  for step in steps {
    step_in_both(tab, edit timeline, step)
    expect_shown(tab, timeline)
  }
}

test "no clicking or typing makes the page panic" {
  set_time_limit(120s)
  tab = open_tab("/")
  tab.run_random_steps(60)
  expect tab.count(css("#outcomes tbody tr")) == 4
}

test "a reload keeps the committee's scenario" {
  tab = open_tab("/")
  tab.press_in("Fraud main peak", "left")
  fill_in(tab, "Fraud rate, %", "0.37")
  tab.reload()
  expect hump(tab, "Fraud main peak") == "Score 65, spread 12.0"
  expect tab.value("Fraud rate, %") == "0.37"
}

test "a new tab starts from the opening scenario, and leaves the first tab's alone" {
  first = open_tab("/")
  fill_in(first, "Reviewers", "3")
  second = open_tab("/")
  expect second.value("Reviewers") == "12"
  fill_in(second, "Reviewers", "40")
  first.reload()
  expect first.value("Reviewers") == "3"
}

test "a scenario that was saved before there were back-tests still opens" {
  tab = open_tab("/")
  honest = `"honest":{"main":{"center":32,"spread":120},"second":{"center":88,"spread":40},"second_percent":0}`
  fraud = `"fraud":{"main":{"center":66,"spread":120},"second":{"center":12,"spread":50},"second_percent":25}`
  rest = `"applications":100000,"fraud_rate":100,"cutoffs":{"review_from":52,"decline_from":60},"prices":{"missed_fraud":2500,"lost_customer":300,"review":25},"reviewers":12,"caseload":400`
  tab.store(:session, "scenario", "\{{honest},{fraud},{rest}}")
  tab.reload()
  expect_shown(tab, Timeline { scenarios: [with_entry(stories.opening, :second_hump(:fraud, 25))] })
}

test "a saved scenario that's damaged gives way to the opening one" {
  tab = open_tab("/")
  fill_in(tab, "Reviewers", "3")
  text = tab.stored(:session, "scenario") else panic("it was saved")
  tab.store(
    :session,
    "scenario",
    each(
      text.first_bytes(40),
      text.replace(`"review_from":52`, `"review_from":61`),
      text.replace(`"spread":120`, `"spread":0`),
    ),
  )
  tab.reload()
  expect_shown(tab, Timeline {})
}

test "the page goes on working when nothing can be saved, and says so" {
  tab = open_tab("/")
  tab.set_storage_full(true)
  var timeline = Timeline {}
  step_in_both(tab, edit timeline, :enter(:reviewers(3)))
  expect_shown(tab, timeline)
  expect tab.texts(test_tabs.role(:alert)) == ["Not saved: a reload would lose your changes."]
  tab.set_storage_full(false)
  fill_in(tab, "Reviewers", "4")
  expect tab.count(test_tabs.role(:alert)) == 0
}

test "a whole slide is one step to undo, on any slider" {
  tab = open_tab("/")
  slid = each(Slid.all)
  var passed = Set.of([tab.value(slid.label)])
  start = thumb_center(tab, slid.label)
  grab(tab, start)
  for thirds in 1..=3 {
    move_to(tab, start.moved(slid.pixels * F64(thirds) / 3.0))
    passed.add(tab.value(slid.label))
  }

  let_go(tab)
  expect passed.size == 4
  tab.click("Undo")
  expect_shown(tab, Timeline { scenarios: [stories.opening, stories.opening] })
}

// Each thumb, with the pixels that it's slid by.
table Slid     | label: Str              | pixels: F64 {
  rate         | "How common fraud is"   | 60.0
  review_from  | "Review from"           | -60.0
  decline_from | "Decline from"          | 60.0
  honest_hump  | "Unusual honest people" | 60.0
  fraud_hump   | "Fraud in disguise"     | 60.0
}

fn thumbs(tab: BrowserTab) -> List<Text> { Slid.all.map(slid => tab.value(slid.label)) }

// Slides a thumb and keeps hold of it. Returns what the thumb then shows.
fn Slid.hold(self, tab: BrowserTab, pointer: Pointer) -> Entry {
  before = tab.value(@label)
  start_slide(tab, @label, @pixels, pointer)
  expect tab.value(@label) != before
  value = tab.value(@label).to_int() else panic("it's a number")
  match self {
    :rate => :fraud_rate(rarity.stops[value])
    :review_from => :review_from(value)
    :decline_from => :decline_from(value)
    :honest_hump => :second_hump(:honest, value)
    :fraud_hump => :second_hump(:fraud, value)
  }
}

test "a cancelled slide is dropped, and the same slide counts once the finger lifts" {
  tab = open_window(:finger)
  _ = Slid.rate.hold(tab, :finger)
  expect tab.texts(css("#odds")) == ["1 in 10"]
  tab.cancel_touch()
  expect tab.texts(css("#odds")) == ["1 in 100"] and tab.value("How common fraud is") == "11"
  expect cost(tab) == "$717,675" and tab.is_disabled("Undo")

  _ = Slid.rate.hold(tab, :finger)
  let_go(tab, :finger)
  expect tab.texts(css("#odds")) == ["1 in 10"] and cost(tab) == "$3,276,925"
  tab.click("Undo")
  expect cost(tab) == "$717,675" and tab.is_disabled("Undo")
  tab.click("Redo")
  tab.reload()
  expect tab.texts(css("#odds")) == ["1 in 10"] and cost(tab) == "$3,276,925"
}

test "a cancelled slide on any slider leaves a typed rate as it was" {
  tab = open_window(:finger)
  fill_in(tab, "Fraud rate, %", "1.3")
  for slid in Slid.all {
    _ = slid.hold(tab, :finger)
    tab.cancel_touch()
    expect tab.value("Fraud rate, %") == "1.3" and zones(tab) == opening_zones
    expect thumbs(tab) == ["12", "52", "60", "0", "0"]
    expect tab.texts(css(".hump b")) == ["0%", "0%"]
  }

  tab.click("Undo")
  expect tab.value("Fraud rate, %") == "1" and tab.is_disabled("Undo")
}

// With no finger down, the screen and the storage both have the timeline's scenario. Undo then
// retraces the timeline, so there's no step for anything else.
fn expect_at_rest(tab: BrowserTab, take timeline: Timeline) {
  loop {
    model = timeline.current()
    expect_shown(tab, timeline)
    expect saved(tab) == model
    expect thumbs(tab) == [
      "{rarity.nearest_stop(model.fraud_rate)}",
      "{model.cutoffs.review_from}",
      "{model.cutoffs.decline_from}",
      "{model.honest.second_percent}",
      "{model.fraud.second_percent}",
    ]
    if timeline.place == 0 { return }
    step_in_both(tab, edit timeline, :undo)
  }
}

fn Timeline.enter(edit self, entry: Entry) { @add(with_entry(@current(), entry)) }

type Meanwhile = nothing | field | paste | drag | finished_slide | held_slide

test "a slide is one step if its finger lifts and none if it's cancelled, whatever else is done" {
  set_time_limit(10m)
  (slid, meanwhile, is_cancelled) = (each(Slid.all), each(Meanwhile.all), each(false, true))
  tab = open_window(:finger, height: 2100)
  var timeline = Timeline {}
  var held: List<Entry> = [slid.hold(tab, :finger)]
  match meanwhile {
    :nothing => {}
    :field => step_in_both(tab, edit timeline, :enter(:reviewers(3)))
    :paste => {
      tab.type("Back-test", ten_bands)
      tab.press_in("Use this back-test", "enter")
      timeline.enter(:backtest(backtest_text.read(ten_bands)))
    }
    :drag => {
      drag(tab, middle(tab, "Honest main peak"), 4.0, pointer: :second_finger)
      timeline.enter(:hump(:honest, :main, shape.Hump { center: 36, spread: 120 }))
    }

    // The other thumb is on another slider, except that both cutoffs are held together.
    :finished_slide => {
      timeline.enter(Slid.all[(Int(slid) + 2) % 5].hold(tab, :second_finger))
      let_go(tab, :second_finger)
    }
    :held_slide => held.push(Slid.all[(Int(slid) + 1) % 5].hold(tab, :second_finger))
  }

  if is_cancelled {
    tab.cancel_touch()
  } else {
    for i, entry in held {
      let_go(tab, if i == 0 { :finger } else { :second_finger })
      timeline.enter(entry)
    }
  }

  expect_at_rest(tab, timeline)
}

// At 45 degrees, the browser cancels the pointer to scroll, but goes on moving the thumb.
test "a touch on a slider that becomes a scroll leaves on the screen what's saved" {
  set_time_limit(5m)
  (slid, is_cancelled) = (each(Slid.all), each(false, true))
  tab = open_window(:finger)
  center = thumb_center(tab, slid.label)
  start = Point { x: center.x.round(), y: center.y.round() }
  grab(tab, start, :finger)
  move_to(tab, start.moved(each(0.0, 2.0 * slid.pixels), up: 120.0), :finger)
  var timeline = Timeline {}
  if is_cancelled {
    tab.cancel_touch()
  } else {
    let_go(tab, :finger)
    timeline.add(saved(tab))
  }

  expect_at_rest(tab, timeline)
}
