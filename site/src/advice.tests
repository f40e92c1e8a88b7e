import test_tabs { css, open_tab }
import ./gestures { open_window }
import ./helpers { cost, fill_in, paste, ten_bands, three_bands, zones }

with test_tabs

test "taking the advice gives the cost and the workload that it promised" {
  tab = open_tab("/")
  advised: List<Text> = ["Accept 0–52", "Review 53–70", "Decline 71–99"]
  expect tab.texts(css("#advice li")) == advised
  expect tab.has_text(
    css("#comparison"),
    "$467,200 a month, with 4,796 reviews. That's $250,475 less",
  )
  tab.click("Use these cutoffs")
  expect zones(tab) == advised.join(", ")
  expect tab.texts(css(".amount"))[2..] == ["4,796", "$467,200"]
  expect tab.is_disabled("Use these cutoffs")
}

test "hiring the reviewers that it names saves what it says" {
  tab = open_tab("/")
  expect tab.has_text(css("#staffing"), "With 20 reviewers, you could save a further $54,500.")
  fill_in(tab, "Reviewers", "20")
  expect tab.texts(css("#comparison b")) == ["$412,700"]
  expect tab.has_text(css("#staffing"), "More reviewers would save nothing.")
}

test "cheaper cutoffs that the staff can't handle aren't advised" {
  tab = open_tab("/")
  fill_in(tab, "Reviewers", "0")
  expect tab.texts(css("#advice li")) == ["Accept 0–59", "Review none", "Decline 60–99"]
  expect tab.has_text(css("#comparison"), "need more reviews than the staff can do")
}

test "the comparison tells the advice itself from other cutoffs that cost the same" {
  tab = open_tab("/")
  fill_in(tab, "Applications a month", "1000")
  tab.click("Use these cutoffs")
  advice = "They cost $3,400 a month, with 136 reviews."
  expect tab.texts(css("#comparison")) == ["{advice} You're using them."]

  // Nobody scores 72 or 73, so these decide every case as the advice does.
  expect tab.value("Decline from") == "74"
  tab.type("Decline from", "72")
  expect tab.texts(css("#comparison")) == ["{advice} Yours cost just the same."]
  expect tab.is_enabled("Use these cutoffs")

  // The honest applicant at 71 is now lost for $300, and two reviews at $25 are spared.
  tab.type("Decline from", "71")
  expect tab.texts(css("#comparison")) == ["{advice} That's $250 less than yours."]
}

// With no limit on staff, the opening scenario's cheapest cutoffs need 7,948 reviews.
test "the reviewers that it names are just enough" {
  tab = open_tab("/")
  for (reviewers, caseload, staff, saving) in [
    ("19", "400", "20 reviewers", "$5,350"),
    ("0", "7948", "1 reviewer", "$650,900"),
    ("1", "7947", "2 reviewers", "$25"),
    ("1", "3974", "2 reviewers", "$93,625"),
  ] {
    fill_in(tab, "Reviewers", reviewers)
    fill_in(tab, "Monthly cases each", caseload)
    expect tab.texts(css("#staffing"))
      == ["Staff is the limit. With {staff}, you could save a further {saving}."]
  }

  fill_in(tab, "Reviewers", "2")
  expect tab.texts(css("#staffing"))
    == ["You have staff enough. More reviewers would save nothing."]
}

test "a fraud wave needs far more staff" {
  tab = open_tab("/")
  fill_in(tab, "Fraud rate, %", "8")
  expect tab.texts(css("#advice li, #comparison, #staffing")) == [
    "Accept 0–49",
    "Review 50–54",
    "Decline 55–99",
    "They cost $2,649,375 a month, with 4,551 reviews. That's $59,650 less than yours.",
    "Staff is the limit. With 74 reviewers, you could save a further $1,620,075.",
  ]
}

fn assuming(bands: Str) -> List<Text> {
  ["They split the back-test's {bands}, so the advice assumes an even spread of cases there."]
}

test "the advice names just the bands that it splits" {
  tab = open_tab("/")
  expect tab.count(css("#split-bands")) == 0
  paste(tab, ten_bands)
  expect tab.texts(css("#split-bands")) == assuming("bands 50–59 and 90–99")

  // It's now to review 50–84, and then 70–99.
  tab.click("Use its rate")
  fill_in(tab, "Applications a month", "101000")
  expect tab.texts(css("#split-bands")) == assuming("band 80–89")
  fill_in(tab, "Applications a month", "100000")
  fill_in(tab, "Fraud rate, %", "0.1")
  expect tab.count(css("#split-bands")) == 0
}

test "the advice for bands of any widths" {
  tab = open_tab("/")
  paste(tab, "0,19,6000,40\n20,59,3000,4\n60,84,900,56\n85,99,100,100")
  expect tab.texts(css("#advice li"))[1] == "Review 76–99"
  expect tab.has_text(css("#comparison"), "$1,117,475 a month, with 4,799 reviews.")
  expect tab.texts(css("#split-bands")) == assuming("band 60–84")
}

fn rough(frauds: Str) -> List<Text> {
  [
    "The month has {frauds}. These cutoffs and their cost are rough, since they fit the rounding of so few cases.",
  ]
}

test "with one fraud or none, the advice is as it was but says that it's rough" {
  tab = open_tab("/")
  fill_in(tab, "Applications a month", "77")
  expect tab.texts(css("#advice b")) == ["0–65", "none", "66–99", "$0"]
  expect tab.texts(css("#few-frauds")) == rough("1 fraud")

  fill_in(tab, "Applications a month", "4999")
  fill_in(tab, "Fraud rate, %", "0.01")
  expect tab.texts(css("#advice b")) == ["0–99", "none", "none", "$0"]
  expect tab.texts(css("#few-frauds")) == rough("no frauds")
}

test "the advice is rough with 49 frauds and not with 50, for drawn curves or a back-test" {
  tab = open_tab("/")
  if each(false, true) { paste(tab, three_bands) }
  fill_in(tab, "Applications a month", "4949")
  expect tab.texts(css("#few-frauds")) == rough("49 frauds")
  fill_in(tab, "Applications a month", "4950")
  expect tab.count(css("#few-frauds")) == 0
}

test "with few frauds and a split band, the advice has both cautions, in that order" {
  tab = open_window()
  paste(tab, three_bands)
  fill_in(tab, "Applications a month", "4000")
  tab.type("Review from", "20")
  tab.type("Decline from", "80")
  expect cost(tab) == "$69,225"
  expect tab.has_text(css("#own-split-bands"), "split the back-test's bands 0–39 and 70–99,")
  expect tab.texts(css("#advice li"))[1] == "Review 42–99"
  expect tab.has_text(css("#comparison"), "$25,400 a month, with 316 reviews.")
  expect tab.texts(css("#few-frauds, #split-bands")) == rough("40 frauds") + assuming("band 40–69")
}
