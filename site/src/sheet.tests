import test_tabs { BrowserTab, css, open_tab }
import ./curve { arrow_data, path_data }
import ./design { Design, Grid, GridSize }
import ./guide { plan_moves }
import ./loops { trace_loops }
import ./patterns { first_design }
import ./sketch { full, rectangle }
import ./units { Unit }
import ./visitor { link_to, start_pattern, start_rows }

with test_tabs

test "the sheet has the dot counts and the measurements" {
  tab = open_tab("/")
  start_pattern(tab, "Lamp")
  tab.click("Print")
  expect tab.texts(css(".overview h2")) == ["A kolam of 41 dots"]
  expect tab.texts(css(".row-counts")) == ["1 · 3 · 1 · 9 · 7 · 3 · 1 · 1 · 3 · 5 · 7"]
  expect tab.has_text(css(".overview"), "1 loop in")
    and tab.has_text(css(".overview"), "4.00 × 3.50 m")
  expect tab.texts(css(".figures dd"))[..2] == ["26 cm", "208 cm × 260 cm"]
  expect tab.texts(css("tbody tr"))[3] == "4 9 B–J 123 cm 96 cm"
}

test "with no room for the dots, the sheet has the rows and the steps, but no measurements" {
  no_room = "There’s no room for the dots there, so this sheet has no measurements."
  tab = open_tab("/")
  start_rows(tab, "1 3 5 3 1")
  tab.click("Print")
  steps = tab.texts(css(".pictures li"))
  expect not steps.is_empty() and tab.count(css(".figures dd")) == 4 and not tab.is_visible(no_room)

  tab.click("Courtyard")
  expect tab.value("Border (m)") == "0.30"
  tab.type("Border (m)", "2")
  tab.click("Print")
  expect tab.is_visible(no_room) and tab.count(css(".figures")) == 0
  expect not tab.has_text(css(".sheet"), "flour")
  expect tab.texts(css("tbody tr")) == ["1 1 C", "2 3 B–D", "3 5 A–E", "4 3 B–D", "5 1 C"]
  expect tab.texts(css(".pictures li")) == steps
}

test "an empty floor has no sheet, and leads back to the design" {
  tab = open_tab("/")
  start_pattern(tab, "Empty 9 × 9")
  tab.click("Print")
  expect tab.count(css(".sheet")) == 0 and tab.is_visible("There are no dots on the floor yet.")
  tab.click("Set some dots")
  expect tab.texts(css("[role=tab][aria-selected=true]")) == ["Design"]
  expect tab.texts(css(".tally h2, .advice p")) == [
    "An empty floor",
    "Set some dots with the Dots brush, and the line will find its own way round them.",
  ]
}

test "the sheet has every step once, in order, in words and in its picture" {
  expect_every_step(first_design())
}

test "the sheet for the largest grid has every step too" {
  set_time_limit(8m)

  // A step ends at each bridge, so this has about the longest guide that there can be.
  var design = rectangle(25, 25)
  for gap in design.gaps() { design.paint(gap, :bridge) }
  expect plan_moves(design).size == 2401
  expect_every_step(design)
}

test "the sheet for the largest grid has all of its rows, labels and loops" {
  var design = rectangle(25, 25)
  for gap in design.gaps() { design.paint(gap, :wall) }
  tab = open_tab(link_to(design))
  tab.click("Print")
  expect tab.texts(css("tbody tr"))
    == List.filled_by(25, i => "{i + 1} 25 A–Y {Unit.meters.show(74 + 23 * i)} 62 cm")
  expect tab.texts(css(".overview .labels [y='-2550']")).join("") == "ABCDEFGHIJKLMNOPQRSTUVWXY"
  expect tab.texts(css(".overview .labels [x='-2550']")) == List.filled_by(25, i => "{i + 1}")
  expect tab.count(css(".overview .line")) == 625
}

fn expect_every_step(design: Design) {
  tab = open_tab(link_to(design))
  tab.click("Print")
  moves = plan_moves(design)
  expect tab.texts(css(".pictures li"))
    == List.filled_by(moves.size, i => "{i + 1} {describe_move(design, moves[i])}")
  expect tab.texts(css(".pictures .move-number text")) == List.filled_by(moves.size, i => "{i + 1}")
  expect tab.count(css(".sweep")) == moves.size
  expect tab.has_text(
    css(".overview"),
    "{trace_loops(design).size} loops in {moves.size.with_commas()} steps,",
  )
  for from in 0..moves.size by 6 {
    shown = moves[from..min(from + 6, moves.size)]
    sweeps = shown.map(move => {
      arrow = arrow_data(design, move.steps[move.steps.size - 1])
      ".sweep[d='{path_data(design, move.steps)}'] + .arrow[d='{arrow}']"
    })

    expect tab.count(css("figure:nth-child({from / 6 + 1}) :is({sweeps.join(", ")})")) == shown.size
  }

  // The last picture has all the earlier steps in gray, with a line for each loop.
  earlier = moves[..(moves.size - 1) / 6 * 6]
  last_loop = earlier[earlier.size - 1].loop_index
  gray = "figure:last-child .done .line"
  expect tab.count(css(gray)) == last_loop + 1
  expect tab.attribute(css("{gray}:last-child"), "d")
    == earlier
      .filter(move => move.loop_index == last_loop)
      .map(move => path_data(design, move.steps))
      .join("")
}

test "printing from any screen prints the sheet, and nothing else" {
  tab = open_tab("/")
  expect tab.is_visible("Copy link")
  tab.set_printing(true)
  expect tab.is_visible("A kolam of 41 dots")
  expect not tab.is_visible("Copy link") and not tab.is_visible("Print this sheet")
}

test "a length that's typed just before the browser's Print is on the sheet" {
  tab = open_tab("/")
  tab.click("Courtyard")
  tab.type("Width (m)", "6")
  tab.set_printing(true)
  expect tab.has_text(css(".overview"), "6.00 × 3.50 m")
}

test "a link's question isn't printed in place of the sheet" {
  tab = open_tab("/")
  start_pattern(tab, "Bud")
  tab.visit(link_to(rectangle(3, 3)))
  expect tab.is_visible("Open the linked kolam?")
  tab.set_printing(true)
  expect tab.is_visible("A kolam of 13 dots") and not tab.is_visible("Open the linked kolam?")
}

// Things that someone may be in the middle of.
type Errand = guiding | typing(field: Text) | reading(dialog: Text) | asked_about_link

fn begin(tab: BrowserTab, errand: Errand) {
  tab.set_printing(false)
  tab.store(:local, "kolam-courtyard", "\{}")
  match errand {
    :guiding => tab.click("Guide")
    :typing(field) => {
      tab.click("Courtyard")
      tab.type(field, "1.25")
    }
    :reading(dialog) => tab.click(dialog)
    :asked_about_link => tab.visit(link_to(rectangle(3, 3)))
  }
}

test "whatever is under way, the browser's Print gives the sheet that the Print tab would" {
  set_time_limit(120s)
  tab = open_tab("/")
  start_pattern(tab, "Bud")
  for errand in [
    Errand.guiding, :typing("Width (m)"), :typing("Depth (m)"), :typing("Border (m)"),
    :reading("New"), :reading("Help"), :asked_about_link,
  ] {
    begin(tab, errand)
    if tab.count(css("dialog")) > 0 { tab.press("escape") }
    tab.click("Print")
    tab.set_printing(true)
    sheet = tab.screen()

    begin(tab, errand)
    tab.set_printing(true)
    expect tab.screen() == sheet and tab.is_visible("A kolam of 13 dots")
  }
}

// A4 less its margins is 186 by 273 mm. A point is 4/3 of a pixel.
test "on A4, pictures have the grid's shape and fit a page, with labels and numbers of 6 points or more" {
  set_time_limit(120s)
  (columns, rows) = each((25, 25), (25, 9), (3, 25), (17, 16), (15, 5), (4, 15), (11, 11), (3, 3))
  design = full(Grid { columns: GridSize(columns), rows: GridSize(rows) })
  tab = open_tab(link_to(design))
  tab.resize(703, 1032)
  tab.set_printing(true)
  for place in [".overview", "figure:last-child"] {
    picture = tab.bounding_box(css("{place} > svg"))
    expect (picture.width / picture.height).is_near(F64(columns + 1) / F64(rows + 1), 0.01)
    expect tab.bounding_box(css(place)).height <= 1032.0 and picture.x + picture.width <= 703.0

    // A line of text is about 1.15 times as high as its size.
    texts = tab.bounding_boxes(css("{place} text"))
    expect texts.size >= columns + rows
    expect texts.all(text => text.height >= 6.0 * 4.0 / 3.0 * 1.15 and text.x >= 0.0)
  }

  tags = tab.bounding_boxes(css("figure:last-child .move-number rect"))
  for i, number in tab.bounding_boxes(css("figure:last-child .move-number text")) {
    expect tags[i].x <= number.x and number.x + number.width <= tags[i].x + tags[i].width
  }
}
