// What Rotate does to the design, and to everything on the page that follows the design.
import test_tabs { BrowserTab, css, open_tab, wait }
import ./curve { barrier_data, specks }
import ./design { Design }
import ./visitor {
  barriers, chosen_symmetry, copy_link, dab, design_key, first_suggestion, grid, heading,
  saved_design, start_pattern, start_rows,
}
import ./wording { dot_name, gap_name }

with test_tabs

fn expect_drawn(tab: BrowserTab, design: Design) {
  expect tab.attribute(css("#floor .dots"), "d") == specks(design.dots())
  expect barriers(tab) == design.barriers().size
  for gap in design.barriers() {
    path = barrier_data(design, gap, design.mark(gap) == :wall)
    expect tab.count(css("#floor [data-mark={design.mark(gap).name}][d='{path}']")) == 1
  }
}

fn empty_places(tab: BrowserTab) -> List<Text> {
  design = saved_design(tab)
  expect_drawn(tab, design)
  design.spots()
    .filter(spot => design.is_dot_place(spot) and not design.has_dot(spot))
    .map(spot => dot_name(design, spot))
}

fn barrier_names(tab: BrowserTab) -> List<Text> {
  design = saved_design(tab)
  expect_drawn(tab, design)
  design.barriers().map(gap => "{design.mark(gap).name} {gap_name(design, gap)}")
}

fn loop_lengths(tab: BrowserTab) -> List<Int> {
  tab.texts(css(".loops li")).filter_map(chip => chip.to_int()).sorted()
}

fn kept(tab: BrowserTab) -> List<Text> {
  tab.click("New")
  listed = tab.texts(css(".kept button"))
  tab.click("Close")
  listed
}

test "each press turns every dot and barrier, and four give the same link" {
  tab = open_tab("/")
  tab.click("Clear barriers")
  start_rows(tab, "5 5 5")
  tab.click("None")
  for (brush, x, y) in [("Erase", 4, 2), ("Wall", -3, -2), ("Bridge", 2, -1)] {
    tab.click(brush)
    dab(tab, x, y)
  }

  expect loop_lengths(tab) == [12, 44] and kept(tab) == ["41 dots"]
  var links: List<Text> = [copy_link(tab)]
  for (size, empty, first, second) in [
    ("3 × 5", "A5", "wall between C1 and C2", "bridge between B4 and C4"),
    ("5 × 3", "A1", "bridge between B2 and B3", "wall between D3 and E3"),
    ("3 × 5", "C1", "bridge between A2 and B2", "wall between A4 and A5"),
    ("5 × 3", "E3", "wall between A1 and B1", "bridge between D1 and D2"),
  ] {
    tab.click("Rotate")
    expect grid(tab) == size
      and empty_places(tab) == [empty]
      and barrier_names(tab) == [first, second]
    expect loop_lengths(tab) == [12, 44]
    links.push(copy_link(tab))
  }

  expect links[4] == links[0]
  tab.click("Undo")
  expect copy_link(tab) == links[3]
  tab.click("Redo")
  expect copy_link(tab) == links[4] and kept(tab) == ["41 dots"]
}

test "a rotated 25 × 9 fits the courtyard that runs the other way" {
  entries = [
    ("Width (m)", "5"), ("Depth (m)", "12"), ("Border (m)", "0.30"), ("Spacing (cm)", "45"),
  ]
  tab = open_tab("/")
  tab.click("Courtyard")
  for (field, length) in [("Width (m)", "12"), ("Depth (m)", "5")] + entries[2..] {
    tab.type(field, length)
  }

  tab.click("Fill the courtyard")
  for (field, length) in entries[..2] { tab.type(field, length) }
  tab.press("enter")
  expect tab.texts(css(".warning"))
    == ["A spacing of 45 cm doesn’t fit, so this is the widest that does, 17.5 cm."]
  courtyard = tab.stored(:local, "kolam-courtyard")
  tab.click("Design")
  expect grid(tab) == "25 × 9"
  tab.click("Rotate")
  expect grid(tab) == "9 × 25" and heading(tab) == "One unbroken loop"
  expect chosen_symmetry(tab) == "Two mirrors"
  for screen in ["Print", "Courtyard"] {
    tab.click(screen)
    expect tab.count(css(".warning")) == 0
    expect tab.texts(css(".figures dd"))[..2] == ["45 cm", "360 cm × 1080 cm"]
    expect tab.texts(css("tbody tr"))[0] == "1 9 A–I 60 cm 70 cm"
  }

  expect entries.map(entry => tab.value(entry.0)) == ["5.00", "12.00", "0.30", "45"]
  expect tab.stored(:local, "kolam-courtyard") == courtyard
}

test "a half turn still holds for what's painted afterwards" {
  tab = open_tab("/")
  start_rows(tab, "4 4 4")

  // Half turn lies just behind the dialog's button, so a click at once could be half of a double
  // one.
  wait(1s)
  tab.click("Half turn")
  tab.click("Wall")
  dab(tab, -2, -2)
  expect barrier_names(tab) == ["wall between A1 and B1", "wall between C3 and D3"]
  tab.click("Rotate")
  expect grid(tab) == "3 × 4"
    and barrier_names(tab) == ["wall between C1 and C2", "wall between A3 and A4"]
  expect tab.texts(css(".tally :is(h2, p)")) == ["One unbroken loop", "12 dots · 48 segments"]
  dab(tab, -1, -3)
  expect barrier_names(tab) == [
    "wall between A1 and B1",
    "wall between C1 and C2",
    "wall between A3 and A4",
    "wall between B4 and C4",
  ]
}

test "the sheet, the guide, a reload and a link all follow the rotated kolam" {
  tab = open_tab("/")
  start_rows(tab, "3 7 3")
  tab.click("Rotate")
  rotated = saved_design(tab)
  expect_drawn(tab, rotated)
  tab.click("Print")
  expect tab.texts(css(".row-counts")) == ["1 · 1 · 3 · 3 · 3 · 1 · 1"]
  expect tab.has_text(css(".overview"), "3 loops in")
  expect tab.texts(css(".pictures li"))[0].starts_with("1 Start above B1.")
  tab.click("Guide")
  var starts = List<Text>()
  for _ in 0..100 {
    if tab.is_disabled("Next") { break }
    words = tab.texts(css(".present p"))
    if words.size == 2 and words[1].starts_with("Start") { starts.push(words[0]) }
    tab.click("Next")
  }

  expect starts == [
    "Loop 1 of 3 · 0 of 52 segments drawn",
    "Loop 2 of 3 · 28 of 52 segments drawn",
    "Loop 3 of 3 · 40 of 52 segments drawn",
  ]
  friend = open_tab(copy_link(tab), browser: "friend")
  tab.reload()
  for each_tab in [tab, friend] {
    expect grid(each_tab) == "3 × 7" and saved_design(each_tab) == rotated
    expect_drawn(each_tab, rotated)
    expect loop_lengths(each_tab) == [12, 12, 28]
  }
}

test "rotating the first visit's lotus does nothing, to Undo or to Redo" {
  tab = open_tab("/")
  tab.click("Rotate")
  expect heading(tab) == "7 loops" and tab.is_disabled("Undo")
  expect tab.stored(:local, design_key) is none
  tab.click("Clear barriers")
  tab.click("Undo")
  tab.click("Rotate")
  expect tab.is_disabled("Undo") and tab.is_enabled("Redo")
}

test "a mirror turns with the kolam, for the brush and the suggestions, and outlasts a reload" {
  tab = open_tab("/")
  start_rows(tab, "2 4 6")
  tab.click("Rotate")
  tab.reload()
  expect grid(tab) == "3 × 6" and chosen_symmetry(tab) == "Mirror" and heading(tab) == "3 loops"
  expect empty_places(tab) == ["B1", "C1", "C2", "C5", "B6", "C6"]
  tab.click("Wall")
  dab(tab, -2, -4)
  expect barrier_names(tab) == ["wall between A1 and A2", "wall between A5 and A6"]
  tab.click("Undo")
  tab.click(first_suggestion)
  expect heading(tab) == "One unbroken loop" and saved_design(tab).symmetry == :level_mirror
  expect_drawn(tab, saved_design(tab))
}

test "four presses give back a pattern with one mirror, though there's a reload after each" {
  tab = open_tab("/")
  start_pattern(tab, each("Lamp", "Temple tower", "Empty 8 × 8"))
  link = copy_link(tab)
  for presses in 1..=4 {
    tab.click("Rotate")
    tab.reload()
    expect chosen_symmetry(tab) == "Mirror"
    if presses % 2 == 1 { expect copy_link(tab) != link }
  }

  expect copy_link(tab) == link and kept(tab) == []
}
