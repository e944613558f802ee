import random
import test_tabs { BrowserTab, css, open_blank_tab, open_tab, wait }
import ./visitor { chosen_symmetry, copy_link, counts, grid, heading, saved_design, start_pattern }

with test_tabs

fn open_courtyard() -> BrowserTab {
  tab = open_tab("/")
  start_pattern(tab, "Bud")
  tab.click("Clear barriers")
  tab.click("Courtyard")
  tab
}

fn enter(tab: BrowserTab, field: Str, length: Str) {
  tab.type(field, length)
  tab.press("enter")
}

// The plain bud's 52 segments have 104 halves. Its 16 crossings make 64 of those straight, and the
// other 40 are arcs, so its line is (64 + 40π/4) × √2/4 = 33.73 spacings long.
test "the figures and the rows for a courtyard in meters" {
  tab = open_courtyard()
  expect tab.texts(css(".figures dd")) == ["58 cm", "232 cm × 232 cm", "19.6 m", "about 200 g"]
  expect tab.texts(css("tbody tr")) == [
    "1 1 C 59 cm 200 cm",
    "2 3 B–D 117 cm 142 cm",
    "3 5 A–E 175 cm 84 cm",
    "4 3 B–D 233 cm 142 cm",
    "5 1 C 291 cm 200 cm",
  ]
}

test "a courtyard in feet is kept after a reload" {
  tab = open_courtyard()
  tab.click("Feet")
  enter(tab, "Width (ft)", "12.5")
  enter(tab, "Depth (ft)", "20")
  enter(tab, "Border (ft)", "1")
  tab.reload()
  tab.click("Courtyard")
  expect tab.texts(css(".figures dd"))
    == ["2 ft 1 in", "8 ft 4 in × 8 ft 4 in", "70.3 ft", "about 250 g"]
  expect tab.texts(css("tbody tr"))[2] == "3 5 A–E 10 ft 2 ft 1 in"
}

test "the plan shows the dots where the table puts them" {
  tab = open_courtyard()
  (ground, dots) = (tab.bounding_box(css(".ground")), tab.bounding_box(css(".plan .dots")))
  centimeter = ground.width / 400.0
  expect (ground.height / centimeter).is_near(350.0, 2.0)
  expect ((dots.x + dots.width / 2.0 - ground.x) / centimeter).is_near(200.0, 1.0)
  expect ((dots.y + dots.height / 2.0 - ground.y) / centimeter).is_near(175.0, 1.0)
  expect (dots.width / centimeter).is_near(232.0, 2.0)
}

test "a courtyard that's too small is explained" {
  tab = open_courtyard()
  enter(tab, "Width (m)", "0.8")
  expect tab.has_text(css(".alert"), "too close") and tab.texts(css(".figures dd"))[0] == "4 cm"
  enter(tab, "Width (m)", "0")
  expect tab.has_text(css(".notice"), "There’s no room") and tab.count(css(".figures")) == 0
  expect tab.texts(css("tbody tr"))[1] == "2 3 B–D"
}

test "an entry that's no length changes nothing" {
  tab = open_courtyard()
  for entry in ["", "wide", "-2", "9999"] {
    enter(tab, "Depth (m)", entry)
    expect tab.texts(css(".figures dd"))[0] == "58 cm"
  }
}

test "a bad length is told what's wrong, until it's mended" {
  tab = open_courtyard()
  for field in ["Width (m)", "Depth (m)", "Border (m)"] {
    for (entry, message) in [
      ("501", "Enter a length from 0 to 500."),
      ("wide", "Enter a plain number such as 1.50, with at most 2 decimal places."),
      ("500.01", "Enter a length from 0 to 500."),
      ("1.234", "Enter a plain number such as 1.50, with at most 2 decimal places."),
      ("-0.01", "Enter a length from 0 to 500."),
      ("", "This is required."),
    ] {
      enter(tab, field, entry)
      expect tab.texts(css(".field-error")) == [message] and tab.value(field) == entry
      expect tab.attribute(field, "aria-invalid") == "true"
    }

    enter(tab, field, "500")
    expect tab.count(css(".field-error")) == 0 and tab.value(field) == "500.00"
  }
}

test "leaving a field takes its length, or says what's wrong with it" {
  tab = open_courtyard()
  tab.type("Width (m)", "6")
  tab.press("tab")
  expect tab.texts(css(".dimensions text")) == ["6.00 m", "3.50 m"] and tab.is_focused("Depth (m)")
  tab.type("Depth (m)", "501")
  tab.press("tab")
  expect tab.texts(css(".field-error")) == ["Enter a length from 0 to 500."]
  expect tab.texts(css(".dimensions text")) == ["6.00 m", "3.50 m"]
}

test "a length that's typed just before another screen is opened isn't lost" {
  tab = open_courtyard()
  tab.type("Width (m)", "6")
  tab.click("Print")
  expect tab.has_text(css(".overview"), "6.00 × 3.50 m")
}

test "a length may have the decimal mark of the reader's language" {
  tab = open_blank_tab()
  tab.set_language("fr")
  tab.visit("/")
  tab.click("Courtyard")
  enter(tab, "Width (m)", "5,5")
  expect tab.texts(css(".dimensions text")) == ["5.50 m", "3.50 m"]
  enter(tab, "Spacing (cm)", "20,5")
  expect spacing(tab) == "20.5 cm"
}

test "two tabs that measure the courtyard keep each other's lengths" {
  (first, second) = (open_courtyard(), open_tab("/"))
  second.click("Courtyard")
  enter(first, "Width (m)", "6")
  first.type("Depth (m)", "5")
  wait(1s)
  enter(second, "Width (m)", "7")
  wait(1s)
  first.press("enter")
  wait(1s)
  for tab in [first, second] {
    expect [tab.value("Width (m)"), tab.value("Depth (m)")] == ["7.00", "5.00"]
    expect tab.texts(css(".dimensions text")) == ["7.00 m", "5.00 m"]
  }
}

test "an empty floor leads back to the design" {
  tab = open_tab("/")
  start_pattern(tab, "Empty 9 × 9")
  tab.click("Courtyard")
  tab.click("Set some dots")
  expect tab.is_visible(css("#floor"))
}

test "the plan places a design that doesn't fill its grid" {
  tab = open_tab("/")
  start_pattern(tab, "Lamp")
  tab.click("Courtyard")
  (ground, dots) = (tab.bounding_box(css(".ground")), tab.bounding_box(css(".plan .dots")))
  centimeter = ground.width / 400.0
  expect ((dots.x - ground.x) / centimeter).is_near(96.0, 1.0)
  expect ((dots.y - ground.y) / centimeter).is_near(45.0, 1.0)
}

test "the plan's line is inside the border, even where the design fills the courtyard" {
  tab = open_tab("/")
  start_pattern(tab, "Festival")
  tab.click("Courtyard")
  enter(tab, "Width (m)", "3.6")
  enter(tab, "Depth (m)", "3.6")
  expect tab.texts(css(".figures dd"))[..2] == ["20 cm", "280 cm × 280 cm"]
  (inside, line) = (tab.bounding_box(css(".inside")), tab.bounding_box(css(".plan .line")))
  centimeter = inside.width / 300.0

  // The outermost dots are 10 cm from the border, and the line passes 7.1 cm from them.
  for clearance in [
    line.x - inside.x,
    line.y - inside.y,
    inside.x + inside.width - line.x - line.width,
    inside.y + inside.height - line.y - line.height,
  ] {
    expect (clearance / centimeter).is_near(2.9, 0.5)
  }
}

test "a refused depth is on the sheet as a warning, and stays in its field until it's corrected" {
  tab = open_tab("/")
  tab.click("Courtyard")
  tab.type("Depth (m)", "6m")
  if each("tab", "browser") == "tab" { tab.click("Print") } else { tab.set_printing(true) }
  expect tab.has_text(css(".overview"), "4.00 × 3.50 m")
  expect tab.is_visible("The entry for the depth was refused, so this sheet uses 3.50 m.")
  tab.set_printing(false)
  tab.click("Courtyard")
  expect tab.value("Depth (m)") == "6m"
  expect tab.texts(css(".field-error"))
    == ["Enter a plain number such as 1.50, with at most 2 decimal places."]
  enter(tab, "Depth (m)", "6")
  tab.click("Print")
  expect tab.has_text(css(".overview"), "4.00 × 6.00 m") and tab.count(css(".sheet .warning")) == 0
}

// What a field is called, the last length that it took, and any entry that it has refused since.
data FieldModel { name: Text, length: Text, refused: Text? = none }

test "whatever is typed, the sheet is for what the fields hold, or says which it isn't for" {
  set_time_limit(120s)
  var rng = random.new(each(0..3))
  var models = [
    FieldModel { name: "Width", length: "4.00" },
    FieldModel { name: "Depth", length: "3.50" },
    FieldModel { name: "Border", length: "0.30" },
  ]

  tab = open_courtyard()
  for _ in 0..20 {
    edit typed = models[rng.below(3)]
    if rng.chance(0.6) {
      typed.refused = ["6m", "", "501", "-1", "1.234"][rng.below(5)]
    } else {
      typed.refused = none
      if rng.chance(0.5) { typed.length = "{rng.below(9)}.25" }
    }

    tab.type("{typed.name} (m)", typed.refused else typed.length)
    if rng.chance(0.3) { tab.press("enter") }
    if rng.chance(0.3) { tab.click("Design") }
    tab.click("Print")
    if rng.chance(0.1) {
      tab.reload()
      tab.click("Print")
      for edit model in models { model.refused = none }
    }

    wrong = models.filter(it => it.refused is not none)
    expect tab.has_text(css(".overview"), "of {models[0].length} × {models[1].length} m")
    expect tab.texts(css(".sheet .refused p")) == wrong.map(it => {
      "The entry for the {it.name.lower_ascii()} was refused, so this sheet uses {it.length} m."
    })

    tab.click("Courtyard")
    expect tab.count(css(".field-error")) == wrong.size
    for model in models {
      expect tab.value("{model.name} (m)") == (model.refused else model.length)
    }
  }
}

test "another tab's length doesn't replace an entry that's being typed or was refused" {
  (first, second) = (open_courtyard(), open_tab("/"))
  second.click("Courtyard")
  first.type("Depth (m)", "6m")
  if each(true, false) { first.press("tab") }
  enter(second, "Depth (m)", "7")
  wait(1s)
  expect first.value("Depth (m)") == "6m"
  first.click("Print")
  expect first.is_visible("The entry for the depth was refused, so this sheet uses 7.00 m.")
}

test "a refused entry goes when the unit changes, and not when the same unit is pressed" {
  tab = open_courtyard()
  tab.type("Depth (m)", "6m")
  tab.click("Meters")
  expect tab.value("Depth (m)") == "6m" and tab.count(css(".field-error")) == 1
  tab.type("Width (m)", "5m")
  tab.click("Feet")
  expect tab.count(css(".field-error")) == 0
  expect ["Width", "Depth"].map(name => "{tab.value("{name} (ft)")} ft")
    == tab.texts(css(".dimensions text"))
  tab.click("Print")
  expect tab.count(css(".sheet .refused")) == 0
}

fn lengths(tab: BrowserTab, symbol: Str) -> List<Text> {
  ["Width", "Depth", "Border"].map(name => tab.value("{name} ({symbol})"))
}

fn spacing(tab: BrowserTab) -> Text { tab.texts(css(".figures dd"))[0] }

test "Meters and Feet convert, and going there and back gives the same numbers" {
  tab = open_tab("/")
  tab.click("Courtyard")
  tab.click("Feet")
  expect lengths(tab, "ft") == ["13.12", "11.48", "0.98"] and spacing(tab) == "1 ft ½ in"
  enter(tab, "Width (ft)", "12")
  enter(tab, "Depth (ft)", "10")
  enter(tab, "Border (ft)", "1")
  expect spacing(tab) == "10½ in"
  tab.click("Meters")
  expect lengths(tab, "m") == ["3.66", "3.05", "0.30"] and spacing(tab) == "27 cm"
  tab.click("Feet")
  expect lengths(tab, "ft") == ["12.00", "10.00", "1.00"] and spacing(tab) == "10½ in"
  tab.type("Width (ft)", "6.25")
  tab.click("Meters")
  expect lengths(tab, "m") == ["1.91", "3.05", "0.30"]
}

test "another tab can go back to the old numbers, unless a length has changed" {
  (width, in_feet) = each(("3.66", "12.00 10.00 1.00"), ("5", "16.40 10.01 0.98"))
  first = open_tab("/")

  // This is how a courtyard was saved before the units converted.
  first.store(
    :local,
    "kolam-courtyard",
    `{"unit":"feet","width":12.00,"depth":10.00,"border":1.00}`,
  )
  first.click("Courtyard")
  first.click("Meters")
  enter(first, "Width (m)", width)
  second = open_tab("/")
  second.click("Courtyard")
  second.click("Feet")
  wait(1s)
  for tab in [first, second] { expect lengths(tab, "ft").join(" ") == in_feet }
}

test "a length that would come to more than 500 keeps the unit, and that's explained" {
  reason = "A length would come to more than 500 ft, so the courtyard stays in meters."
  name = each("Width", "Depth", "Border")
  tab = open_courtyard()
  enter(tab, "{name} (m)", "152.40")
  tab.click("Feet")
  expect tab.value("{name} (ft)") == "500.00" and not tab.is_visible(reason)
  tab.click("Meters")
  enter(tab, "{name} (m)", "152.41")
  before = lengths(tab, "m")
  tab.click("Feet")
  expect lengths(tab, "m") == before and before.has("152.41") and tab.is_visible(reason)
}

fn open_lotus() -> BrowserTab {
  tab = open_tab("/")
  tab.click("Courtyard")
  tab
}

test "the figures, the table, the plan and the sheet follow my spacing" {
  tab = open_lotus()
  expect tab.value("Spacing (cm)") == "" and spacing(tab) == "32 cm"
  enter(tab, "Spacing (cm)", "25")
  (ground, dots) = (tab.bounding_box(css(".ground")), tab.bounding_box(css(".plan .dots")))
  centimeter = ground.width / 400.0
  expect ((dots.x - ground.x) / centimeter).is_near(100.0, 1.0)
  expect ((dots.y - ground.y) / centimeter).is_near(75.0, 1.0)
  expect (dots.width / centimeter).is_near(200.0, 2.0)
  for screen in ["Courtyard", "Print"] {
    tab.click(screen)
    expect tab.texts(css(".figures dd"))[..2] == ["25 cm", "200 cm × 200 cm"]
    expect tab.texts(css("tbody tr"))[4] == "5 9 A–I 175 cm 100 cm"
    expect tab.count(css(".warning")) == 0
  }
}

test "a spacing that's too wide is kept and warned of, until it fits or is cleared" {
  warning = "A spacing of 40 cm doesn’t fit, so this is the widest that does, 32 cm."
  tab = open_lotus()
  enter(tab, "Spacing (cm)", "40")
  for screen in ["Print", "Courtyard"] {
    tab.click(screen)
    expect spacing(tab) == "32 cm" and tab.texts(css(".warning")) == [warning]
  }

  expect tab.value("Spacing (cm)") == "40"
  match each("clear it", "just fit", "smaller design") {
    "clear it" => enter(tab, "Spacing (cm)", " ")
    "just fit" => enter(tab, "Spacing (cm)", "32")
    else => {
      start_pattern(tab, "Bud")
      tab.click("Courtyard")
      expect spacing(tab) == "40 cm" and tab.count(css(".warning")) == 0
      return
    }
  }

  expect spacing(tab) == "32 cm" and tab.count(css(".warning, .field-error")) == 0
}

test "a refused spacing stays in its field, and the sheet gives the one that was used" {
  (before, used) = each(("", "32 cm"), ("25", "25 cm"), ("40", "32 cm"))
  tab = open_lotus()
  enter(tab, "Spacing (cm)", before)
  for entry in ["4.5", "20.3", "255", "wide", "0", "-20"] {
    tab.type("Spacing (cm)", entry)
    tab.click("Print")
    expect tab.is_visible("The entry for the spacing was refused, so this sheet uses {used}.")
    tab.click("Courtyard")
    expect tab.value("Spacing (cm)") == entry and spacing(tab) == used
    expect tab.texts(css(".field-error"))
      == ["Enter a plain number from 5 to 254 cm, in halves, or leave it blank."]
  }

  tab.click("Feet")
  expect tab.count(css(".field-error")) == 0
  enter(tab, "Spacing (in)", "100.25")
  expect tab.texts(css(".field-error"))
    == ["Enter a plain number from 2 to 100 in, in quarters, or leave it blank."]
  enter(tab, "Spacing (in)", "")
  expect tab.count(css(".field-error")) == 0
}

test "my spacing converts, and comes back exactly after a reload" {
  tab = open_lotus()
  tab.click("Feet")
  expect tab.value("Spacing (in)") == ""
  tab.click("Meters")
  expect tab.value("Spacing (cm)") == ""
  enter(tab, "Spacing (cm)", "20")
  tab.click("Feet")
  expect tab.value("Spacing (in)") == "7.75" and spacing(tab) == "7¾ in"
  tab.reload()
  tab.click("Courtyard")
  tab.click("Meters")
  expect tab.value("Spacing (cm)") == "20" and spacing(tab) == "20 cm"
}

test "a spacing isn't saved in a unit that another tab has just left" {
  tab = open_lotus()
  tab.store(:local, "kolam-courtyard", `{"unit":"feet","width":12,"depth":10}`, is_heard: false)
  enter(tab, "Spacing (cm)", "250")
  expect tab.value("Spacing (in)") == "" and tab.value("Width (ft)") == "12.00"
}

const fill_button = "Fill the courtyard"

test "a courtyard of 12 by 5 meters is filled, once, and that's one step to undo" {
  tab = open_lotus()
  enter(tab, "Width (m)", "12")
  enter(tab, "Depth (m)", "5")
  tab.type("Spacing (cm)", "45")
  tab.click(fill_button)
  expect tab.texts(css(".figures dd"))[..2] == ["45 cm", "1080 cm × 360 cm"]
  expect tab.texts(css("tbody tr"))
    == List.filled_by(9, i => "{i + 1} 25 A–Y {70 + 45 * i} cm 60 cm")
  expect tab.count(css(".warning")) == 0 and not tab.has_text(css("body"), "room is left over")
  filled = saved_design(tab)
  tab.click(fill_button)
  expect saved_design(tab) == filled and tab.stored(:local, "kolam-kept") is none

  friend = open_tab(copy_link(tab), browser: "friend")
  tab.click("Design")
  for each_tab in [tab, friend] {
    expect grid(each_tab) == "25 × 9" and counts(each_tab) == "225 dots · 900 segments"
    expect chosen_symmetry(each_tab) == "Two mirrors" and heading(each_tab) == "One unbroken loop"
    expect saved_design(each_tab) == filled
  }

  tab.click("Undo")
  expect heading(tab) == "7 loops" and tab.is_disabled("Undo")
}

test "a courtyard that's larger than any grid is filled in its middle, and that's said" {
  tab = open_lotus()
  enter(tab, "Width (m)", "20")
  enter(tab, "Depth (m)", "20")
  enter(tab, "Spacing (cm)", "30")
  tab.click(fill_button)
  expect tab.is_visible("A grid stops at 25 dots each way, so some room is left over.")
  expect tab.count(css("tbody tr")) == 25
    and tab.texts(css("tbody tr"))[0] == "1 25 A–Y 640 cm 640 cm"
}

test "a courtyard that can't be filled is told why, and nothing changes" {
  correct = "was refused. Correct it, and then fill the courtyard."
  (field, entry, reason) = each(
    ("Spacing (cm)", "", "Enter a spacing to fill the courtyard at."),
    (
      "Spacing (cm)",
      "97",
      "At this spacing, there isn’t room for 3 dots each way inside the border.",
    ),
    ("Spacing (cm)", "20.3", "The entry for the spacing {correct}"),
    ("Border (m)", "1m", "The entry for the border {correct}"),
  )
  tab = open_lotus()
  enter(tab, "Spacing (cm)", "20")
  tab.type(field, entry)
  tab.click(fill_button)
  expect tab.is_visible(reason)
  tab.click("Design")
  expect heading(tab) == "7 loops" and tab.is_disabled("Undo")
}

test "one press fills the courtyard, though it also takes a field's message away" {
  tab = open_lotus()
  enter(tab, "Spacing (cm)", "20")
  enter(tab, "Depth (m)", "deep")
  tab.type("Depth (m)", "3.5")
  tab.point_at(fill_button, 20.0, 4.0)
  tab.pointer_down()
  wait(100ms)
  tab.pointer_up()
  expect tab.count(css("tbody tr")) == 13 and tab.count(css(".field-error")) == 0
}

test "Fill keeps the work that it replaces, and works on an empty floor too" {
  tab = open_tab("/")
  tab.click("Clear barriers")
  tab.click("Courtyard")
  enter(tab, "Spacing (cm)", "96.5")
  tab.click(fill_button)
  start_pattern(tab, "Empty 9 × 9")
  tab.click("Courtyard")
  enter(tab, "Spacing (cm)", "20.5")
  tab.click(fill_button)
  tab.reload()
  expect grid(tab) == "15 × 13"
  tab.click("New")
  expect tab.texts(css(".kept button")) == ["9 dots", "41 dots"]
}
