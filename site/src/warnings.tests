import test_tabs { css, open_tab }
import ./helpers { fill_in }

with test_tabs

test "the range that only looks guilty is flagged, until fraud is as common as honesty" {
  tab = open_tab("/")
  expect tab.texts(css("#warnings h3")) == ["Mostly honest: 50–68"]
  expect tab.texts(css("#warnings b")) == ["7,068 of 7,567", "93.4%"]
  style = tab.attribute(css(".mark"), "style") else ""
  expect style.contains("left: 50%") and style.contains("width: 19%")
  fill_in(tab, "Fraud rate, %", "50")
  expect tab.count(css(".mark")) == 0 and tab.has_text(css("#warnings"), "None stands out.")
}

test "the strip shows the chance of fraud at a score" {
  tab = open_tab("/")
  height = tab.attribute(css(`#risk .fraud[x="60"]`), "height")?.to_float() else 0.0
  expect height.is_near(0.119, 0.001)
}
