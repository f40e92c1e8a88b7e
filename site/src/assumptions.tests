import test_tabs { BrowserTab, css, open_tab }
import ./gestures { open_window }
import ./helpers { cost, fill_in }

with test_tabs

fn totals(tab: BrowserTab) -> Text { tab.texts(css("#outcomes td"))[20..23].join(" ") }

fn outlines(tab: BrowserTab) -> List<Text?> {
  Group.all.map(group => tab.attribute(css(".curve.{group.name} .line"), "d"))
}

test "rarity changes the counts, and neither curve" {
  tab = open_tab("/")
  tab.type("Fraud in disguise", "20")
  before = outlines(tab)
  for stop in 0..rarity.stops.size {
    tab.type("How common fraud is", "{stop}")
    expect outlines(tab) == before
    frauds = 10 * rarity.stops[stop]
    expect totals(tab) == "{(100_000 - frauds).with_commas()} {frauds.with_commas()} 100,000"
  }

  expect totals(tab) == "50,000 50,000 100,000"
  expect tab.is_visible("1 in 2")
}

test "a typed rate changes the counts, and neither curve" {
  tab = open_tab("/")
  tab.type("Unusual honest people", "6")
  tab.type("Fraud in disguise", "20")
  tab.press_in("Fraud main peak", "up")
  before = outlines(tab)
  expect before.all(outline => outline is not none)
  for (typed, counts) in [
    ("0.01", "99,990 10"),
    ("0,37 %", "99,630 370"),
    ("12.5", "87,500 12,500"),
    ("50", "50,000 50,000"),
  ] {
    fill_in(tab, "Fraud rate, %", typed)
    expect totals(tab) == "{counts} 100,000"
    expect outlines(tab) == before
  }
}

test "a typed rate and an awkward number of applications still add up" {
  tab = open_tab("/")
  fill_in(tab, "Fraud rate, %", "0.37")
  fill_in(tab, "Applications a month", "12347")
  expect totals(tab) == "12,301 46 12,347"
}

test "each price and the staff's size go where they belong" {
  tab = open_tab("/")
  fill_in(tab, "A missed fraud", "1000")
  fill_in(tab, "A lost customer", "70")
  fill_in(tab, "A review", "3")
  fill_in(tab, "Reviewers", "20")
  fill_in(tab, "Monthly cases each", "350")
  expect cost(tab) == "$202,879"
  expect tab.is_visible("That's 7,000 reviews a month.")
}

test "a cost may have a dollar sign and commas" {
  tab = open_tab("/")
  fill_in(tab, "A missed fraud", "$3,000")
  expect cost(tab) == "$774,675"
  expect tab.value("A missed fraud") == "3000"
}

test "a cost with cents is refused, since whole dollars are needed" {
  tab = open_tab("/")
  label = each("A missed fraud", "A lost customer", "A review")
  fill_in(tab, label, "12.50")
  expect tab.is_visible("{label}: enter whole dollars, from 0 to 1,000,000.")
  expect cost(tab) == "$717,675" and tab.is_disabled("Undo")
}

test "an entry that makes no sense changes nothing" {
  tab = open_tab("/")
  label = each("Fraud rate, %", "Applications a month", "Reviewers", "A review")
  fill_in(tab, label, each("", "lots", "-1", "99999999999"))
  expect tab.is_disabled("Undo") and totals(tab) == "99,000 1,000 100,000"
}

test "a number just past a field's limit is refused, and the largest staff is taken" {
  tab = open_window()
  for (label, typed) in [
    ("Reviewers", "10001"),
    ("Monthly cases each", "0"),
    ("Monthly cases each", "100001"),
    ("Applications a month", "0"),
    ("Applications a month", "10000001"),
  ] {
    fill_in(tab, label, typed)
    expect tab.is_visible("{label}: This isn't valid.")
    expect cost(tab) == "$717,675" and tab.is_disabled("Undo")
  }

  fill_in(tab, "Reviewers", "10000")
  fill_in(tab, "Monthly cases each", "100000")
  expect tab.is_visible("That's 1,000,000,000 reviews a month.")
  expect tab.texts(css("#advice li"))[1] == "Review 50–78"
  expect tab.has_text(css("#comparison"), "$412,700 a month, with 7,948 reviews.")
}

test "a second hump gets a peak of its own" {
  tab = open_tab("/")
  expect tab.count(css(".peak")) == 2
  tab.type("Unusual honest people", "10")
  expect tab.count(css(".peak")) == 3
  expect tab.attribute("Honest second peak", "aria-valuenow") == "88"
}
