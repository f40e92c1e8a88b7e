import test_tabs { css, open_tab }
import ./helpers { accuracy, fill_in, paste, ten_bands }
import ./rarity { Stop }
import ./shape { SecondPercent }

with test_tabs

test "the range that only looks guilty is flagged, until fraud is as common as honesty" {
  tab = open_tab("/")
  expect tab.texts(css("#warnings h3")) == ["Mostly honest: 50–68"]
  expect tab.texts(css("#warnings b")) == ["7,067 of 7,566", "93.4%"]
  style = tab.attribute(css(".mark"), "style") else ""
  expect style.contains("left: 50%") and style.contains("width: 19%")
  fill_in(tab, "Fraud rate, %", "50")
  expect tab.count(css(".mark")) == 0 and tab.has_text(css("#warnings"), "None stands out.")
}

test "the strip shows the chance of fraud at a score" {
  tab = open_tab("/")
  height = tab.attribute(css(`#risk .fraud[x="60"]`), "height")?.to_float() else 0.0
  expect height.is_near(0.119, 0.001)
}

test "the strip doesn't take the honest curve's far tail for certain fraud" {
  tab = open_tab("/")
  fill_in(tab, "Fraud rate, %", "0.01")
  height = tab.attribute(css(`#risk .fraud[x="89"]`), "height")?.to_float() else 0.0
  expect height.is_near(0.558, 0.001)
}

test "fraud in disguise runs backwards, with the share of fraud on each side" {
  tab = open_tab("/")
  tab.type("Fraud in disguise", "25")
  expect tab.texts(css("#warnings h3"))
    == ["Runs backwards: 0–45", "Mostly honest: 0–16", "Mostly honest: 51–69"]

  // That's 233 of 14,670, and then 50 of 71,677.
  expect tab.texts(css("#warnings .backwards p")) == [
    "Fraud is 1.6% at 0–19, and falls to 0.1% at 20–45. The higher scores are the safer ones, and no cutoff can make use of that.",
  ]
  expect tab.texts(css("#warnings b"))[2..]
    == ["9,417 of 9,621", "97.9%", "6,023 of 6,411", "93.9%"]
}

test "honest newcomers turn the top scores backwards, which is marked under the chart" {
  tab = open_tab("/")
  expect tab.count(css(".mark.backwards")) == 0
  tab.type("Unusual honest people", "6")
  expect tab.texts(css("#warnings h3"))
    == ["Mostly honest: 49–68", "Runs backwards: 59–99", "Mostly honest: 78–88"]

  // That's 637 of 2,212, and then 96 of 5,730.
  expect tab.texts(css("#warnings .backwards b")) == ["28.8% at 59–81", "1.7% at 82–99"]
  expect tab.texts(css(".mark.backwards")) == ["⚠ Runs backwards"]
  style = tab.attribute(css(".mark.backwards"), "style") else ""
  expect style.contains("left: 59%") and style.contains("width: 41%")

  // Commoner fraud changes the figures and not the ranges: 12,752 of 14,024, and 1,916 of 6,469.
  fill_in(tab, "Fraud rate, %", "20")
  expect tab.texts(css("#warnings .backwards b")) == ["90.9% at 59–81", "29.6% at 82–99"]
}

// That's 5 of 14,585, and then 1 of 72,337.
test "a fall between two tiny shares is given enough decimals to show" {
  tab = open_tab("/")
  tab.type("Fraud in disguise", "25")
  fill_in(tab, "Fraud rate, %", "0.02")
  expect tab.texts(css("#warnings .backwards b")) == ["0.03% at 0–19", "<0.01% at 20–45"]
}

test "a bare majority isn't rounded down to a half" {
  tab = open_tab("/")
  fill_in(tab, "Fraud rate, %", "44.07")
  expect tab.texts(css("#warnings h3")) == ["Mostly honest: 50"]
  expect tab.texts(css("#warnings b")) == ["605 of 1,209", "50.04%"]
}

// Reads the share that a figure such as "<0.1% at 20–45" begins with, as something to compare.
fn shown_share(figure: Str) -> (F64, Int) {
  (share, _) = figure.cut('%')
  lean = if share.starts_with("<") { -1 } else if share.starts_with(">") { 1 } else { 0 }
  (share.replace("<", "").replace(">", "").to_float() else panic("{figure} has no share"), lean)
}

test "a flag's figures bear out its words at any rate" (
  unusual: SecondPercent,
  disguised: SecondPercent,
  stop: Stop,
) {
  set_time_limit(120s)
  tab = open_tab("/")
  tab.type("Unusual honest people", "{unusual}")
  tab.type("Fraud in disguise", "{disguised}")
  tab.type("How common fraud is", "{stop}")
  for pair in tab.texts(css("#warnings .backwards b")).chunks(2) {
    expect shown_share(pair[0]) > shown_share(pair[1])
  }

  for pair in tab.texts(css("#warnings li:not(.backwards) b")).chunks(2) {
    expect shown_share(pair[1]) > (50.0, 0)
  }
}

test "a mark shows its sign and its title whole, or not at all" {
  tab = open_tab("/")
  (width, rate, pieces_shown) = each((1440, "1", 2), (390, "1", 1), (390, "44.07", 0))
  tab.resize(width, 900)
  fill_in(tab, "Fraud rate, %", rate)
  mark = tab.bounding_box(css(".mark"))
  shown = tab.bounding_boxes(css(".mark span")).filter(piece => piece.overlaps(mark))
  expect shown.size == pieces_shown
  for piece in shown {
    expect mark.x <= piece.x and piece.x + piece.width <= mark.x + mark.width
    expect piece.y + piece.height <= mark.y + mark.height
  }

  expect [tab.name_of(css(".mark"))] == tab.texts(css("#warnings h3"))
}

test "a back-test's flags keep to its bands, and say how many of its frauds they rest on" {
  tab = open_tab("/")
  expect tab.count(css(".evidence")) == 0
  paste(tab, ten_bands)
  expect tab.texts(css(".evidence")) == ["This range holds 1,060 of the back-test's own frauds."]
  paste(tab, "0,19,6000,40\n20,59,3000,4\n60,84,900,56\n85,99,100,100")
  expect accuracy(tab) == "83.7%"
  expect tab.texts(css("#warnings h3")) == ["Runs backwards: 0–59", "Mostly honest: 60–99"]
  expect tab.texts(css("#warnings b"))
    == ["0.3% at 0–19", "0.1% at 20–59", "9,900 of 10,680", "92.7%"]
  expect tab.texts(css(".evidence"))
    == [44, 156].map(frauds => "This range holds {frauds} of the back-test's own frauds.")
}
