import test_tabs { BrowserTab, css, open_tab, role }
import ./gestures { open_window }
import ./helpers { accuracy, cost, fill_in, paste, table_rows, ten_bands, three_bands, two_bands }

with test_tabs

fn expect_ten_bands_in_use(tab: BrowserTab) {
  expect tab.texts(css("#in-use b")) == ["101,000 cases", "1.98% fraud"]
  expect tab.value("Fraud rate, %") == "1"
  expect accuracy(tab) == "92.9%"
  expect table_rows(tab) == [
    "Accept 0–51 95,100 234 95,334 $585,000",
    "Review 52–59 1,600 56 1,656 $41,400",
    "Decline 60–99 2,300 710 3,010 $690,000",
    "All 0–99 99,000 1,000 100,000 $1,316,400",
  ]
  expect tab.texts(css(".amount")) == ["766", "3,900", "1,656", "$1,316,400"]
  expect tab.texts(css("#advice li")) == ["Accept 0–50", "Review 51–97", "Decline 98–99"]
  expect tab.has_text(css("#comparison"), "$694,425 a month, with 4,789 reviews.")
  expect tab.has_text(css("#staffing"), "With 21 reviewers, you could save a further $61,175.")
  expect tab.texts(css("#warnings h3")) == ["Mostly honest: 40–89"]
  expect tab.texts(css("#warnings b"))[0] == "7,380 of 7,910"
}

test "a pasted back-test gives the accuracy, the table, the advice and the flags" {
  tab = open_tab("/")
  paste(tab, ten_bands)
  expect_ten_bands_in_use(tab)
}

test "one from a spreadsheet is the same, and rarity changes only its counts" {
  tab = open_tab("/")
  lines = ten_bands.lines().map(line => line.replace(",", "\t"))
  text = ([lines[0]] + lines[1..].reversed()).join("\r\n") + "\r\n\r\n"
  paste(tab, text.replace("61000", "61,000").replace("17000", "17,000"))
  expect_ten_bands_in_use(tab)
  fill_in(tab, "Fraud rate, %", "0.1")
  tab.type("Review from", "50")
  tab.type("Decline from", "80")
  expect accuracy(tab) == "92.9%"
  expect table_rows(tab)[..3] == [
    "Accept 0–49 95,561 22 95,583 $55,000",
    "Review 50–79 3,885 29 3,914 $97,850",
    "Decline 80–99 454 49 503 $136,200",
  ]
  expect tab.texts(css("#advice li"))[1] == "Review 70–99"
  expect tab.has_text(css("#comparison"), "$124,300 a month, with 1,172 reviews.")
}

test "a refusal says why, changes nothing and keeps the text" {
  tab = open_tab("/")
  (text, start) = each(
    (
      ten_bands.replace("30,39,5000,80", "30,39,5000,8.5"),
      "Line 5: the fraud count must be a whole number",
    ),
    (ten_bands.replace("61000", "61,000"), "Line 2: a band has 4 fields, not 5"),
    (ten_bands.replace("40,49,3200,100\n", ""), "The score 40 is missing."),
    (ten_bands.replace("50,59", "50,60"), "The score 60 is covered twice."),
    ("0,100,5,5", "Line 1: the highest score must be a whole number from 0 to 99."),
    ("0,99,500,0", "There are no frauds."),
  )
  paste(tab, text)
  expect tab.texts(role(:alert))[0].starts_with(start)
  expect tab.value("Back-test") == text
  expect cost(tab) == "$717,675" and tab.is_disabled("Undo")
  paste(tab, ten_bands)
  expect tab.count(role(:alert)) == 0
}

test "a reload keeps the back-test and the humps behind it" {
  tab = open_tab("/")
  tab.type("Fraud in disguise", "25")
  drawn = table_rows(tab)
  paste(tab, ten_bands)
  tab.reload()
  expect_ten_bands_in_use(tab)
  expect tab.value("Back-test") == ten_bands
  tab.click("Back to drawn curves")
  expect tab.value("Fraud in disguise") == "25" and table_rows(tab) == drawn
  tab.click("Undo")
  expect_ten_bands_in_use(tab)
}

test "the box offers the back-test in use, and another replaces it in one step" {
  tab = open_tab("/")
  paste(tab, ten_bands)
  paste(tab, "50\t99\t1\t1,000\n0\t49\t9\t0")
  expect tab.value("Back-test") == "From,To,Honest,Fraud\n0,49,9,0\n50,99,1,1000"
  expect table_rows(tab)[0] == "Accept 0–51 89,496 40 89,536 $100,000"
  tab.click("Undo")
  expect tab.value("Back-test") == ten_bands

  // Neither a refusal nor another entry takes away what's being edited.
  paste(tab, "0,99")
  fill_in(tab, "Reviewers", "3")
  tab.click("Undo")
  expect tab.value("Back-test") == "0,99"
  expect_ten_bands_in_use(tab)
  tab.click("Undo")
  expect cost(tab) == "$717,675" and tab.is_disabled("Undo")
}

test "at its own rate and size, the table has its very counts" {
  tab = open_tab("/")
  paste(tab, ten_bands)
  expect tab.count(css("#no-rate")) == 0
  tab.click("Use its rate")
  expect tab.value("Fraud rate, %") == "1.98" and tab.value("Applications a month") == "100000"
  fill_in(tab, "Applications a month", "101000")
  tab.type("Review from", "50")
  tab.type("Decline from", "80")
  expect table_rows(tab)[..3] == [
    "Accept 0–49 94,700 440 95,140 $1,100,000",
    "Review 50–79 3,850 580 4,430 $110,750",
    "Decline 80–99 450 980 1,430 $135,000",
  ]
  expect tab.texts(css("#advice li"))[1] == "Review 50–84"
  expect tab.has_text(css("#comparison"), "$1,305,125 a month, with 4,785 reviews.")
}

test "a rate that's too low or too high can't be used, and the page says why" {
  tab = open_tab("/")
  (text, shown) = each(("0,99,100000000,1", "<0.01% fraud"), ("0,99,1,2", "66.67% fraud"))
  paste(tab, text)
  expect tab.texts(css("#in-use b"))[1] == shown and tab.is_disabled("Use its rate")
  expect tab.is_visible("Its rate can't be used, since it's outside 0.01% to 50%.")
}

test "a perfect score costs nothing, at the most applications and the rarest fraud" {
  tab = open_tab("/")
  paste(tab, "0,0,100000000,0\n1,98,0,0\n99,99,0,1")
  expect tab.is_disabled("Use its rate")
  fill_in(tab, "Applications a month", "10000000")
  fill_in(tab, "Fraud rate, %", "0.01")
  expect table_rows(tab) == [
    "Accept 0–51 9,999,000 0 9,999,000 $0",
    "Review 52–59 0 0 0 $0",
    "Decline 60–99 0 1,000 1,000 $0",
    "All 0–99 9,999,000 1,000 10,000,000 $0",
  ]
  expect accuracy(tab) == "100%"
  expect tab.count(css("#warnings li, .mark")) == 0
}

test "the same cases are less accurate in wide bands" {
  tab = open_tab("/")
  for (text, shown) in [(ten_bands, "92.9%"), (three_bands, "89.6%")] {
    paste(tab, text)
    expect accuracy(tab) == shown
  }
}

test "README.md's sample gives its figures, and both cautions name its upper band" {
  tab = open_window()
  paste(tab, two_bands)
  expect tab.texts(css("#in-use b")) == ["10,000 cases", "2% fraud"]
  expect accuracy(tab) == "90.9%" and cost(tab) == "$2,315,425"
  expect tab.texts(css("#advice li")) == ["Accept 0–73", "Review 74–99", "Decline none"]
  expect tab.has_text(css("#comparison"), "$1,446,750 a month, with 4,670 reviews.")
  for caution in ["#own-split-bands", "#split-bands"] {
    expect tab.has_text(css(caution), "split the back-test's band 50–99,")
  }
}
