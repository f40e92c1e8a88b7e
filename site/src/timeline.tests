// A plain model of the page's history, which the tests of the session, saving and sliding share.
import test_tabs { BrowserTab, css }
import ./backtest { Backtest }
import ./backtest_text
import ./cutoffs { Cutoffs, Decision }
import ./entry { Entry, with_entry }
import ./helpers { Sketch, fill_in, paste, ten_bands }
import ./outcome_rows { outcome_rows, rows_per_thousand }
import ./scenario { Scenario, opening }
import ./wording

pub type Step = enter(Entry) | paste(Sketch) | refused_paste | undo | redo | reload | switch

// The scenarios so far, of which the page should show the one at `place`.
pub data Timeline {
  scenarios: List<Scenario> = [opening],
  place: Int = 0,
  is_per_thousand: Bool = false,
}

pub fn Timeline.current(self) -> Scenario { @scenarios[@place] }

pub fn Timeline.add(edit self, next: Scenario) {
  if next == @current() { return }
  @scenarios.truncate(@place + 1)
  @scenarios.push(next)
  @place += 1
}

pub fn Timeline.enter(edit self, entry: Entry) { @add(with_entry(@current(), entry)) }

fn enter_in_both(tab: BrowserTab, edit model: Scenario, entry: Entry) {
  match entry {
    // Behind a back-test, the humps have no controls that work.
    :second_hump(_, _) | :hump(_, _, _) if model.backtest is not none => {}
    :backtest(pasted) => {
      paste(tab, backtest_text.write(pasted))
      model.backtest = pasted
    }
    :drawn_curves => {
      if model.backtest is not none { tab.click("Back to drawn curves") }
      model.backtest = none
    }
    :fraud_rate(rate) => {
      fill_in(tab, "Fraud rate, %", "{rate / 100}.{(rate % 100).zero_pad(2)}")
      model.fraud_rate = rate
    }
    :applications(count) => {
      fill_in(tab, "Applications a month", "{count}")
      model.applications = count
    }
    :second_hump(:honest, percent) => {
      tab.type("Unusual honest people", "{percent}")
      model.honest.second_percent = percent
    }
    :second_hump(:fraud, percent) => {
      tab.type("Fraud in disguise", "{percent}")
      model.fraud.second_percent = percent
    }
    :reviewers(count) => {
      fill_in(tab, "Reviewers", "{count}")
      model.reviewers = count
    }
    :caseload(count) => {
      fill_in(tab, "Monthly cases each", "{count}")
      model.caseload = count
    }
    :missed_fraud(price) => {
      fill_in(tab, "A missed fraud", "{price}")
      model.prices.missed_fraud = price
    }
    :lost_customer(price) => {
      fill_in(tab, "A lost customer", "{price}")
      model.prices.lost_customer = price
    }
    :review(price) => {
      fill_in(tab, "A review", "{price}")
      model.prices.review = price
    }
    :cutoff(:review, wanted) => {
      model.cutoffs.review_from = min(wanted, model.cutoffs.decline_from)
      tab.type("Review from", "{model.cutoffs.review_from}")
    }
    :cutoff(:decline, wanted) => {
      model.cutoffs.decline_from = max(wanted, model.cutoffs.review_from)
      tab.type("Decline from", "{model.cutoffs.decline_from}")
    }

    // No field takes a whole pair or a whole hump, so these take the advice and widen a curve.
    :cutoffs(_) => {
      best = model.desk().cheapest().cutoffs
      if best != model.cutoffs { tab.click("Use these cutoffs") }
      model.cutoffs = best
    }
    :hump(group, _, _) => {
      tab.press_in("{group.label} main peak", "down")
      model.shape(group).main.spread += 5
    }
  }
}

pub fn step_in_both(tab: BrowserTab, edit timeline: Timeline, step: Step) {
  var next = timeline.current()
  match step {
    :enter(entry) => enter_in_both(tab, edit next, entry)
    :paste(sketch) => enter_in_both(tab, edit next, :backtest(Backtest.of(sketch.bands())))
    :refused_paste => paste(tab, "{ten_bands}\n99,99,1,1")
    :switch => {
      tab.click(if timeline.is_per_thousand { "A month" } else { "Per 1,000 applications" })
      timeline.is_per_thousand = not timeline.is_per_thousand
    }
    :reload => {
      tab.reload()
      timeline = Timeline { scenarios: [next] }
      return
    }
    :undo => {
      if timeline.place == 0 { return }
      tab.click("Undo")
      timeline.place -= 1
      return
    }
    :redo => {
      if timeline.place == timeline.scenarios.size - 1 { return }
      tab.click("Redo")
      timeline.place += 1
      return
    }
  }

  timeline.add(next)
}

// A band's cases are shared out by a guess if its scores get more than one decision.
fn guessed_bands(model: Scenario, cutoffs: Cutoffs) -> List<Text> {
  pasted = model.backtest else return []
  pasted.spans()
    .filter(band => {
      zones = Decision.all.map(decision => cutoffs.span(decision))
      zones.count(zone => max(zone.low, band.low) < min(zone.high, band.high)) > 1
    })
    .map(band => wording.scores(band))
}

// The ranges of scores that some text names.
fn named_bands(tab: BrowserTab, selector: Str) -> List<Text> {
  words = tab.texts(css(selector)).join(" ").replace(",", "")
  words.words().list().filter(word => word[0].is_digit()).map(word => Text(word))
}

pub fn expect_shown(tab: BrowserTab, timeline: Timeline) {
  model = timeline.current()
  model_desk = model.desk()
  rows = if timeline.is_per_thousand {
    rows_per_thousand(model_desk, model.cutoffs)
  } else {
    outcome_rows(model_desk, model.cutoffs)
  }

  expect tab.texts(css("#outcomes tbody tr")) == rows.map(row => {
    "{row.decision} {row.scores} {row.honest} {row.fraud} {row.total} {row.cost}"
  })

  best = model_desk.cheapest()
  spans = Decision.all.map(decision => wording.scores(best.cutoffs.span(decision)))
  expect tab.texts(css("#advice b")) == spans + [wording.dollars(best.cost)]
  expect named_bands(tab, "#own-split-bands") == guessed_bands(model, model.cutoffs)
  expect named_bands(tab, "#split-bands") == guessed_bands(model, best.cutoffs)

  // The month's frauds, to the nearest whole case.
  frauds = (model.applications * model.fraud_rate + 5000) / 10_000
  expect tab.texts(css("#few-frauds")).map(text => Text(text.cut('.').0)) == match frauds {
    0 => ["The month has no frauds"]
    1 => ["The month has 1 fraud"]
    2..=49 => ["The month has {frauds} frauds"]
    else => []
  }

  expect tab.is_disabled("Undo") == (timeline.place == 0)
  expect tab.is_disabled("Redo") == (timeline.place == timeline.scenarios.size - 1)
}
