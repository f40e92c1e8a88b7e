import test_tabs { css, open_tab }
import ./gestures { grab, let_go, move_to, thumb_center }
import ./helpers { fill_in, paste, ten_bands, zones }

with test_tabs

test "the slider moves the zones and their labels" {
  tab = open_tab("/")
  expect tab.value("Review from") == "52" and tab.value("Decline from") == "60"
  tab.type("Decline from", "80")
  tab.type("Review from", "45")
  expect zones(tab) == "Accept 0–44, Review 45–79, Decline 80–99"
  expect tab.attribute(css(".zone.review"), "x") == "45"
  expect tab.attribute(css(".zone.review"), "width") == "35"
}

// A spread of 12 puts 3.3% at the peak, and the top of the chart is 4.8%.
test "each curve peaks at its own center, and the true size is a 99th as high" {
  tab = open_tab("/")
  expect (tab.attribute(css(".curve.honest .line"), "d") else "").contains("L32.50,30.50")
  expect (tab.attribute(css(".curve.fraud .line"), "d") else "").contains("L66.50,30.56")
  expect (tab.attribute(css(".true-size"), "d") else "").contains("L66.50,99.30")
}

// The tallest step has 4% of the frauds at each score, and the top of the chart is 4.8%.
test "a back-test is drawn as steps, which rarity doesn't change" {
  tab = open_tab("/")
  paste(tab, "0,49,9,0\n50,74,1,4\n75,99,0,0")
  for (rate, true_size, chance) in [("1", "99.16", 0.092), ("20", "79.17", 0.714)] {
    fill_in(tab, "Fraud rate, %", rate)
    expect tab.attribute(css(".curve.honest .line"), "d")
      == "M0.00,62.50 H50 L50.00,91.67 H75 L75.00,100.00 H100"
    expect tab.attribute(css(".curve.fraud .line"), "d")
      == "M0.00,100.00 H50 L50.00,16.67 H75 L75.00,100.00 H100"
    expect (tab.attribute(css(".true-size"), "d") else "").contains("H50 L50.00,{true_size} H75")
    height = tab.attribute(css(`#risk .fraud[x="60"]`), "height")?.to_float() else 0.0
    expect height.is_near(chance, 0.001) and tab.count(css("#risk .fraud")) == 75
  }
}

test "the humps can't be changed while a back-test is in use, and the hint says why" {
  tab = open_tab("/")
  for is_in_use in [true, false] {
    if is_in_use { paste(tab, ten_bands) } else { tab.click("Back to drawn curves") }
    expect tab.count(css(".peak, .part")) == if is_in_use { 0 } else { 4 }
    expect tab.is_disabled("Unusual honest people") == is_in_use
    expect tab.is_disabled("Fraud in disguise") == is_in_use
    expect tab.has_text(css("#scores"), "peaks and second humps can't be changed") == is_in_use
  }
}

test "the recommended cutoffs are marked beside ours, and follow the advice" {
  tab = open_tab("/")
  expect tab.texts(css(".advised")) == ["53", "71"]
  expect tab.name_of(css(".advised.decline")) == "Recommended: decline from 71"
  lines = [".advised.review", ".advised.decline", ".cutoff.review", ".cutoff.decline"]
  expect lines.map(line => tab.attribute(css(line), "style") else "")
    == ["left: 53%;", "left: 71%;", "left: 52%;", "left: 60%;"]
  fill_in(tab, "Reviewers", "0")
  expect tab.texts(css(".advised")) == ["60", "60"]
}

test "an advised cutoff of 100 is marked none, and stays inside the panel" {
  tab = open_tab("/")
  tab.resize(each(320, 1280), 720)
  paste(tab, ten_bands)
  fill_in(tab, "Fraud rate, %", "0.1")
  expect tab.texts(css("#advice li b")) == ["0–69", "70–99", "none"]
  expect tab.texts(css(".advised")) == ["70", "none"]
  expect tab.name_of(css(".advised.decline")) == "Recommended: decline none"
  expect tab.attribute(css(".advised.decline"), "style") == "left: 100%;"
  (panel, tag) = (tab.bounding_box(css("#scores")), tab.bounding_box(css(".advised.decline span")))
  expect tag.x + tag.width <= panel.x + panel.width
  fill_in(tab, "A missed fraud", "0")
  expect tab.texts(css(".advised")) == ["none", "none"]
  expect tab.name_of(css(".advised.review")) == "Recommended: review none"
}

test "each thumb is centered on its cutoff line" {
  tab = open_tab("/")
  tab.resize(each(390, 1440), 900)
  for (review_from, decline_from) in [(52, 60), (0, 100), (0, 0), (30, 31), (100, 100)] {
    tab.type("Decline from", "100")
    tab.type("Review from", "{review_from}")
    tab.type("Decline from", "{decline_from}")
    zone = tab.bounding_box(css(".zone.review"))
    expect thumb_center(tab, "Review from").x.is_near(zone.x, 0.5)
    expect thumb_center(tab, "Decline from").x.is_near(zone.x + zone.width, 0.5)
  }
}

test "either thumb can be grabbed when the two meet" {
  tab = open_tab("/")
  tab.type("Decline from", "52")
  (side, moved, still) =
    each((-1.0, "Review from", "Decline from"), (1.0, "Decline from", "Review from"))
  center = thumb_center(tab, moved)
  grab(tab, center.moved(4.0 * side))
  move_to(tab, center.moved(60.0 * side))
  let_go(tab)
  expect tab.value(moved) != "52" and tab.value(still) == "52"
}
