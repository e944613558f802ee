import test_tabs { BrowserTab, css, open_tab }
import ./visitor { start_pattern }

with test_tabs

fn open_courtyard() -> BrowserTab {
  tab = open_tab("/")
  start_pattern(tab, "Bud")
  tab.click("Clear barriers")
  tab.click("Courtyard")
  tab
}

fn enter(tab: BrowserTab, field: Str, length: Str) {
  tab.type(field, length)
  tab.press("enter")
}

// The plain bud's 52 segments have 104 halves. Its 16 crossings make 64 of those straight, and the
// other 40 are arcs, so its line is (64 + 40π/4) × √2/4 = 33.73 spacings long.
test "the figures and the rows for a courtyard in meters" {
  tab = open_courtyard()
  expect tab.texts(css(".figures dd")) == ["58 cm", "232 cm × 232 cm", "19.6 m", "about 200 g"]
  expect tab.texts(css("tbody tr")) == [
    "1 1 C 59 cm 200 cm",
    "2 3 B–D 117 cm 142 cm",
    "3 5 A–E 175 cm 84 cm",
    "4 3 B–D 233 cm 142 cm",
    "5 1 C 291 cm 200 cm",
  ]
}

test "a courtyard in feet is kept after a reload" {
  tab = open_courtyard()
  tab.click("Feet")
  enter(tab, "Width (ft)", "12.5")
  enter(tab, "Depth (ft)", "20")
  enter(tab, "Border (ft)", "1")
  tab.reload()
  tab.click("Courtyard")
  expect tab.texts(css(".figures dd"))
    == ["2 ft 1 in", "8 ft 4 in × 8 ft 4 in", "70.3 ft", "about 250 g"]
  expect tab.texts(css("tbody tr"))[2] == "3 5 A–E 10 ft 2 ft 1 in"
}

test "the plan shows the dots where the table puts them" {
  tab = open_courtyard()
  (ground, dots) = (tab.bounding_box(css(".ground")), tab.bounding_box(css(".plan .dots")))
  centimeter = ground.width / 400.0
  expect (ground.height / centimeter).is_near(350.0, 2.0)
  expect ((dots.x + dots.width / 2.0 - ground.x) / centimeter).is_near(200.0, 1.0)
  expect ((dots.y + dots.height / 2.0 - ground.y) / centimeter).is_near(175.0, 1.0)
  expect (dots.width / centimeter).is_near(232.0, 2.0)
}

test "a courtyard that's too small is explained" {
  tab = open_courtyard()
  enter(tab, "Width (m)", "0.8")
  expect tab.has_text(css(".alert"), "too close") and tab.texts(css(".figures dd"))[0] == "4 cm"
  enter(tab, "Width (m)", "0")
  expect tab.has_text(css(".notice"), "There’s no room") and tab.count(css(".figures")) == 0
  expect tab.texts(css("tbody tr"))[1] == "2 3 B–D"
}

test "an entry that's no length changes nothing" {
  tab = open_courtyard()
  for entry in ["", "wide", "-2", "9999"] {
    enter(tab, "Depth (m)", entry)
    expect tab.texts(css(".figures dd"))[0] == "58 cm"
  }
}

test "an empty floor leads back to the design" {
  tab = open_tab("/")
  start_pattern(tab, "Empty 9 × 9")
  tab.click("Courtyard")
  tab.click("Set some dots")
  expect tab.is_visible(css("#floor"))
}

test "the plan places a design that doesn't fill its grid" {
  tab = open_tab("/")
  start_pattern(tab, "Lamp")
  tab.click("Courtyard")
  (ground, dots) = (tab.bounding_box(css(".ground")), tab.bounding_box(css(".plan .dots")))
  centimeter = ground.width / 400.0
  expect ((dots.x - ground.x) / centimeter).is_near(96.0, 1.0)
  expect ((dots.y - ground.y) / centimeter).is_near(45.0, 1.0)
}
