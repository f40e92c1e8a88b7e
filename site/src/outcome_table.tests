import test_tabs { BrowserTab, css, open_tab }
import ./gestures { open_window }
import ./helpers { cost, fill_in, paste, table_rows, ten_bands, three_bands }

with test_tabs

test "the outcome table has every application" {
  tab = open_tab("/")
  expect tab.texts(css("#outcomes th"))
    == ["Decision", "Scores", "Honest", "Fraud", "Total", "Cost"]
  expect table_rows(tab) == [
    "Accept 0–51 93,831 114 93,945 $285,000",
    "Review 52–59 4,082 181 4,263 $106,575",
    "Decline 60–99 1,087 705 1,792 $326,100",
    "All 0–99 99,000 1,000 100,000 $717,675",
  ]
}

test "the rows add up with second humps, an awkward rate and other cutoffs" {
  tab = open_tab("/")
  tab.type("Unusual honest people", "6")
  tab.type("Fraud in disguise", "25")
  fill_in(tab, "Fraud rate, %", "0.37")
  fill_in(tab, "Applications a month", "12347")
  tab.type("Decline from", "80")
  tab.type("Review from", "45")
  expect table_rows(tab) == [
    "Accept 0–44 9,838 13 9,851 $32,500",
    "Review 45–79 1,737 29 1,766 $44,150",
    "Decline 80–99 726 4 730 $217,800",
    "All 0–99 12,301 46 12,347 $294,450",
  ]
}

test "a single application is in just one row, and an empty range still has a row" {
  tab = open_tab("/")
  fill_in(tab, "Applications a month", "1")
  tab.type("Review from", "0")
  tab.type("Decline from", "0")
  expect table_rows(tab) == [
    "Accept none 0 0 0 $0",
    "Review none 0 0 0 $0",
    "Decline 0–99 1 0 1 $300",
    "All 0–99 1 0 1 $300",
  ]
}

// These costs are far past what 32 bits hold.
test "the largest entries are counted and priced exactly" {
  tab = open_tab("/")
  fill_in(tab, "Applications a month", "10000000")
  fill_in(tab, "Fraud rate, %", "50")
  for label in ["A missed fraud", "A lost customer", "A review"] { fill_in(tab, label, "1000000") }
  expect table_rows(tab) == [
    "Accept 0–51 4,738,964 568,448 5,307,412 $568,448,000,000",
    "Review 52–59 206,134 905,256 1,111,390 $1,111,390,000,000",
    "Decline 60–99 54,902 3,526,296 3,581,198 $54,902,000,000",
    "All 0–99 5,000,000 5,000,000 10,000,000 $1,734,740,000,000",
  ]
}

// Each of these scores has under half a millionth of the honest, but there are ten million of them.
test "the honest people in a curve's far tail are counted" {
  tab = open_tab("/")
  fill_in(tab, "Applications a month", "10000000")
  fill_in(tab, "Fraud rate, %", "0.01")
  tab.type("Decline from", "89")
  expect table_rows(tab)[2] == "Decline 89–99 12 28 40 $3,600"
}

test "on a phone it's still a table, with all of its columns in sight" {
  tab = open_tab("/")
  tab.resize(each(320, 390), 800)
  tab.click(each("A month", "Per 1,000 applications"))
  panel = tab.bounding_box(css("#outcomes"))
  switch = tab.bounding_box(css("#outcomes .segmented"))
  expect switch.x + switch.width <= panel.x + panel.width - 16.0
  cells = tab.bounding_boxes(css("#outcomes :is(th, td)"))
  expect cells.size == 30
  for row in cells.chunks(6) {
    expect row.all(cell => cell.y == row[0].y and 0.0 < cell.height < 40.0)
    expect row[5].x + row[5].width <= panel.x + panel.width - 16.0
  }

  expect not tab.overflows_horizontally(css("html"))
}

fn tab_per_thousand() -> BrowserTab {
  tab = open_tab("/")
  tab.click("Per 1,000 applications")
  tab
}

fn chosen(tab: BrowserTab) -> List<Text> { tab.texts(css(`#outcomes [aria-pressed="true"]`)) }

const opening_per_thousand: List<Text> = [
  "Accept 0–51 938 1 939 $2,850",
  "Review 52–59 41 2 43 $1,066",
  "Decline 60–99 11 7 18 $3,261",
  "All 0–99 990 10 1,000 $7,177",
]

test "the switch changes only the table and its note, and switching back gives the month" {
  tab = open_tab("/")
  the_rest = css(".masthead, main > :not(#outcomes), #outcomes th")
  (month, others) = (table_rows(tab), tab.texts(the_rest))
  expect chosen(tab) == ["A month"] and not tab.has_text(css("#outcomes .hint"), "rounded")

  tab.click("Per 1,000 applications")
  expect chosen(tab) == ["Per 1,000 applications"] and table_rows(tab) == opening_per_thousand
  expect tab.has_text(css("#outcomes .hint"), "rounded")
  expect tab.has_text(css("#outcomes .hint"), "a 0 may hide a rare case")
  expect tab.texts(the_rest) == others and tab.is_disabled("Undo")
  expect cost(tab) == "$717,675"
  expect tab.has_text(css("#comparison"), "$467,200 a month")

  tab.click("A month")
  expect table_rows(tab) == month and month[0] == "Accept 0–51 93,831 114 93,945 $285,000"
  expect tab.texts(the_rest) == others and tab.is_disabled("Undo")
}

test "a small month is scaled up, Undo stays per 1,000, and a reload goes back to the month" {
  tab = tab_per_thousand()
  fill_in(tab, "Applications a month", "200")
  expect table_rows(tab) == [
    "Accept 0–51 940 0 940 $0",
    "Review 52–59 40 5 45 $1,125",
    "Decline 60–99 10 5 15 $3,000",
    "All 0–99 990 10 1,000 $4,125",
  ]
  tab.click("Undo")
  expect table_rows(tab) == opening_per_thousand
  tab.reload()
  expect chosen(tab) == ["A month"]
  expect table_rows(tab)[3] == "All 0–99 99,000 1,000 100,000 $717,675"
}

test "per 1,000, the warning about the staff is still for the month" {
  tab = tab_per_thousand()
  expect tab.count(css("#outcomes .alert")) == 0
  fill_in(tab, "Applications a month", "10000000")
  expect table_rows(tab) == [
    "Accept 0–51 938 1 939 $2,842",
    "Review 52–59 41 2 43 $1,066",
    "Decline 60–99 11 7 18 $3,261",
    "All 0–99 990 10 1,000 $7,169",
  ]
  expect tab.has_text(css("#outcomes .alert"), "The staff can't do all of these reviews")

  // The month's 9 reviews fit, though the table's 45 wouldn't.
  fill_in(tab, "Applications a month", "200")
  fill_in(tab, "Monthly cases each", "1")
  expect tab.count(css("#outcomes .alert")) == 0
}

test "per 1,000, the table follows the advice" {
  tab = open_window()
  tab.click("Use these cutoffs")
  tab.click("Per 1,000 applications")
  expect table_rows(tab) == [
    "Accept 0–52 947 1 948 $3,275",
    "Review 53–70 43 5 48 $1,199",
    "Decline 71–99 0 4 4 $198",
    "All 0–99 990 10 1,000 $4,672",
  ]
}

test "per 1,000, an empty range has nobody" {
  tab = tab_per_thousand()
  tab.type("Decline from", "100")
  tab.type("Review from", "100")
  expect table_rows(tab) == [
    "Accept 0–99 990 10 1,000 $25,000",
    "Review none 0 0 0 $0",
    "Decline none 0 0 0 $0",
    "All 0–99 990 10 1,000 $25,000",
  ]
}

test "per 1,000, the table follows a back-test and its rate" {
  tab = tab_per_thousand()
  paste(tab, ten_bands)
  expect table_rows(tab) == [
    "Accept 0–51 951 2 953 $5,850",
    "Review 52–59 16 1 17 $414",
    "Decline 60–99 23 7 30 $6,900",
    "All 0–99 990 10 1,000 $13,164",
  ]
  fill_in(tab, "Fraud rate, %", "0.1")
  expect table_rows(tab) == [
    "Accept 0–51 960 0 960 $575",
    "Review 52–59 16 0 16 $405",
    "Decline 60–99 23 1 24 $6,963",
    "All 0–99 999 1 1,000 $7,943",
  ]
}

// Each decision has a third of the people. The costs are $333.33 each for reviewing and declining.
test "per 1,000, the table adds up where the nearest figures wouldn't" {
  tab = tab_per_thousand()
  paste(tab, "0,51,1,1\n52,59,1,0\n60,99,1,0")
  fill_in(tab, "Applications a month", "3")
  for label in ["A lost customer", "A review"] { fill_in(tab, label, "1") }
  expect table_rows(tab) == [
    "Accept 0–51 333 0 333 $0",
    "Review 52–59 333 0 333 $333",
    "Decline 60–99 334 0 334 $334",
    "All 0–99 1,000 0 1,000 $667",
  ]
}

// Reviewing everyone costs the most that a month can.
test "per 1,000, the largest entries are priced exactly" {
  tab = tab_per_thousand()
  fill_in(tab, "Applications a month", "10000000")
  fill_in(tab, "Fraud rate, %", "50")
  for label in ["A missed fraud", "A lost customer", "A review"] { fill_in(tab, label, "1000000") }
  expect table_rows(tab) == [
    "Accept 0–51 474 57 531 $56,844,800",
    "Review 52–59 21 90 111 $111,139,000",
    "Decline 60–99 5 353 358 $5,490,200",
    "All 0–99 500 500 1,000 $173,474,000",
  ]
  tab.type("Decline from", "100")
  tab.type("Review from", "0")
  expect table_rows(tab)[3] == "All 0–99 500 500 1,000 $1,000,000,000"
}

fn caution(tab: BrowserTab) -> List<Text> { tab.texts(css("#own-split-bands")) }

fn assuming(bands: Str) -> List<Text> {
  [
    "Your cutoffs split the back-test's {bands}, so their figures assume an even spread of cases there.",
  ]
}

test "the table names the bands that our own cutoffs split, for a month or per 1,000" {
  tab = open_tab("/")
  tab.click(each("A month", "Per 1,000 applications"))
  paste(tab, three_bands)
  fill_in(tab, "Reviewers", "100")
  expect cost(tab) == "$1,648,975" and caution(tab) == assuming("band 40–69")
  expect tab.texts(css("#advice li"))[1] == "Review 40–99" and tab.count(css("#split-bands")) == 0

  tab.type("Review from", "40")
  tab.type("Decline from", "70")
  expect cost(tab) == "$920,250" and caution(tab).is_empty()

  tab.type("Review from", "20")
  tab.type("Decline from", "80")
  expect cost(tab) == "$1,757,875" and caution(tab) == assuming("bands 0–39 and 70–99")

  tab.click("Back to drawn curves")
  expect caution(tab).is_empty()
}
