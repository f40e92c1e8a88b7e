import test_tabs { css, open_tab }
import ./helpers { fill_in, table_rows }

with test_tabs

test "the rows add up with second humps, an awkward rate and other cutoffs" {
  tab = open_tab("/")
  tab.type("Unusual honest people", "6")
  tab.type("Fraud in disguise", "25")
  fill_in(tab, "Fraud rate, %", "0.37")
  fill_in(tab, "Applications a month", "12347")
  tab.type("Decline from", "80")
  tab.type("Review from", "45")
  expect table_rows(tab) == [
    "Accept 0–44 9,838 13 9,851 $32,500",
    "Review 45–79 1,737 29 1,766 $44,150",
    "Decline 80–99 726 4 730 $217,800",
    "All 0–99 12,301 46 12,347 $294,450",
  ]
}

test "a single application is in just one row, and an empty range still has a row" {
  tab = open_tab("/")
  fill_in(tab, "Applications a month", "1")
  tab.type("Review from", "0")
  tab.type("Decline from", "0")
  expect table_rows(tab) == [
    "Accept none 0 0 0 $0",
    "Review none 0 0 0 $0",
    "Decline 0–99 1 0 1 $300",
    "All 0–99 1 0 1 $300",
  ]
}

// These costs are far past what 32 bits hold.
test "the largest entries are counted and priced exactly" {
  tab = open_tab("/")
  fill_in(tab, "Applications a month", "10000000")
  fill_in(tab, "Fraud rate, %", "50")
  for label in ["A missed fraud", "A lost customer", "A review"] { fill_in(tab, label, "1000000") }
  expect table_rows(tab) == [
    "Accept 0–51 4,738,964 568,448 5,307,412 $568,448,000,000",
    "Review 52–59 206,134 905,256 1,111,390 $1,111,390,000,000",
    "Decline 60–99 54,902 3,526,296 3,581,198 $54,902,000,000",
    "All 0–99 5,000,000 5,000,000 10,000,000 $1,734,740,000,000",
  ]
}

// Each of these scores has under half a millionth of the honest, but there are ten million of them.
test "the honest people in a curve's far tail are counted" {
  tab = open_tab("/")
  fill_in(tab, "Applications a month", "10000000")
  fill_in(tab, "Fraud rate, %", "0.01")
  tab.type("Decline from", "89")
  expect table_rows(tab)[2] == "Decline 89–99 12 28 40 $3,600"
}

test "on a phone it's still a table, with all of its columns in sight" {
  tab = open_tab("/")
  tab.resize(each(320, 390), 800)
  panel = tab.bounding_box(css("#outcomes"))
  cells = tab.bounding_boxes(css("#outcomes :is(th, td)"))
  expect cells.size == 30
  for row in cells.chunks(6) {
    expect row.all(cell => cell.y == row[0].y and 0.0 < cell.height < 40.0)
    expect row[5].x + row[5].width <= panel.x + panel.width - 16.0
  }

  expect not tab.overflows_horizontally(css("html"))
}
