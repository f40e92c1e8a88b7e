import test_tabs { open_tab }
import ./backtest_text
import ./entry { with_entry }
import ./helpers { fill_in, hump, saved, two_bands }
import ./scenario { opening }
import ./timeline { Timeline, expect_shown, step_in_both }

with test_tabs

test "a reload keeps the committee's scenario" {
  tab = open_tab("/")
  tab.press_in("Fraud main peak", "left")
  fill_in(tab, "Fraud rate, %", "0.37")
  tab.reload()
  expect hump(tab, "Fraud main peak") == "Score 65, spread 12.0"
  expect tab.value("Fraud rate, %") == "0.37"
}

test "a new tab starts from the opening scenario, and leaves the first tab's alone" {
  first = open_tab("/")
  fill_in(first, "Reviewers", "3")
  second = open_tab("/")
  expect second.value("Reviewers") == "12"
  fill_in(second, "Reviewers", "40")
  first.reload()
  expect first.value("Reviewers") == "3"
}

// What earlier pages have saved is spelled out, so that a change to the types can't change it too.
test "a scenario that an earlier page saved still opens, with a back-test or from before them" {
  tab = open_tab("/")
  honest = `"honest":{"main":{"center":32,"spread":120},"second":{"center":88,"spread":40},"second_percent":0}`
  fraud = `"fraud":{"main":{"center":66,"spread":120},"second":{"center":12,"spread":50},"second_percent":25}`
  rest = `"applications":100000,"fraud_rate":100,"cutoffs":{"review_from":52,"decline_from":60},"prices":{"missed_fraud":2500,"lost_customer":300,"review":25},"reviewers":12,"caseload":400`
  bands = `,"backtest":{"bands":[{"span":{"low":0,"high":50},"honest":9000,"fraud":20},{"span":{"low":50,"high":100},"honest":800,"fraud":180}]}`
  drawn = with_entry(opening, :second_hump(:fraud, 25))
  pasted = with_entry(drawn, :backtest(backtest_text.read(two_bands)))
  for (ending, expected) in [("", drawn), (bands, pasted)] {
    tab.store(:session, "scenario", "\{{honest},{fraud},{rest}{ending}}")
    tab.reload()
    expect_shown(tab, Timeline { scenarios: [expected] })
    expect saved(tab) == expected
  }
}

test "a saved scenario that's damaged gives way to the opening one" {
  tab = open_tab("/")
  fill_in(tab, "Reviewers", "3")
  text = tab.stored(:session, "scenario") else panic("it was saved")
  tab.store(
    :session,
    "scenario",
    each(
      text.first_bytes(40),
      text.replace(`"review_from":52`, `"review_from":61`),
      text.replace(`"spread":120`, `"spread":0`),
    ),
  )
  tab.reload()
  expect_shown(tab, Timeline {})
}

test "the page goes on working when nothing can be saved, and says so" {
  tab = open_tab("/")
  tab.set_storage_full(true)
  var timeline = Timeline {}
  step_in_both(tab, edit timeline, :enter(:reviewers(3)))
  expect_shown(tab, timeline)
  expect tab.texts(test_tabs.role(:alert)) == ["Not saved: a reload would lose your changes."]
  tab.set_storage_full(false)
  fill_in(tab, "Reviewers", "4")
  expect tab.count(test_tabs.role(:alert)) == 0
}
