import test_tabs { css, open_tab }
import ./curve { path_data }
import ./devices { Device }
import ./loops { trace_loops }
import ./patterns { first_design }
import ./sketch { rectangle }
import ./visitor { chosen_tool, counts, heading, link_to, start_pattern, start_rows }

with test_tabs

test "the first screen draws each loop, in the color of its chip" {
  tab = open_tab("/")
  expect heading(tab) == "7 loops" and counts(tab) == "41 dots · 164 segments"
  expect tab.texts(css(".loops li")) == ["44", "28", "16", "16", "16", "28", "16"]
  var colors = Set<Text?>()
  for index, found in trace_loops(first_design()) {
    (line, chip) =
      (css("#floor .line:nth-child({index + 1})"), css(".loops li:nth-child({index + 1})"))
    expect tab.attribute(line, "d") == "{path_data(first_design(), found.steps)}Z"
    expect tab.attribute(line, "style") == tab.attribute(chip, "style")
    colors.add(tab.attribute(line, "style"))
  }

  expect colors.size == 7 and tab.count(css("#floor .line")) == 7
}

test "pointing at a loop's chip picks it out on the floor" {
  tab = open_tab("/")
  tab.hover(css(".loops li:nth-child(2)"))
  expect tab.count(css(".faded")) == 6 and tab.count(css(".faded:nth-child(2)")) == 0
  tab.hover("New")
  expect tab.count(css(".faded")) == 0
}

test "the keys pick a loop out too, until the focus leaves the chips" {
  tab = open_tab("/")
  tab.press_in(css(".loops"), "right")
  expect tab.count(css(".faded")) == 6 and tab.count(css(".faded:nth-child(1)")) == 0
  tab.press("tab")
  expect tab.count(css(".faded")) == 0
}

test "the keys reach every loop that the pointer does, both ways, and keep its chip in sight" {
  set_time_limit(120s)

  // There are more loops than the list has room to show at once.
  var design = rectangle(5, 5)
  for gap in design.gaps() { design.paint(gap, :wall) }
  tab = open_tab(link_to(design))
  numbers = List.filled_by(25, i => i + 1)
  for (key, reached) in [("right", numbers + [1]), ("left", numbers.reversed())] {
    for number in reached {
      tab.press_in(css(".loops"), key)
      expect tab.count(css(".faded")) == 24 and tab.count(css(".faded:nth-child({number})")) == 0
      list = tab.bounding_box(css(".loops"))
      chip = tab.bounding_box(css(".loops li:nth-child({number})[aria-current=true]"))
      expect list.y < chip.y + chip.height / 2.0 < list.y + list.height
    }
  }
}

test "a loop isn't left picked out when its chip goes" {
  tab = open_tab("/")
  tab.click("Join them for me")
  tab.click("Undo")
  tab.hover(css(".loops li:nth-child(2)"))
  tab.press("ctrl+shift+z")
  tab.click("Undo")
  expect heading(tab) == "7 loops" and tab.count(css(".faded")) == 0
}

test "every screen fits a small phone, with the largest pattern and the longest grids" {
  set_time_limit(120s)
  tab = Device(360, 740).open()
  match each("pattern", "wide", "tall") {
    "pattern" => start_pattern(tab, "Festival")
    "wide" => start_rows(tab, "25 25 25")
    else => start_rows(tab, "3 ".repeat(25))
  }

  for screen in ["Design", "Courtyard", "Guide", "Print"] {
    tab.click(screen)
    expect not tab.overflows_horizontally(css("html"))
  }
}

test "clicking about at random breaks nothing" {
  set_time_limit(120s)
  open_tab("/").run_random_steps(120)
}

test "the help has the rules for grids, Rotate, row counts, the spacing and Fill, and Move's key" {
  tab = open_tab("/")
  tab.click("Help")
  expect tab.texts(css(".rules dt"))
    == ["The grid", "Rotate", "A closer look", "Row counts", "Your spacing", "Fill the courtyard"]
  tab.click("Close")
  tab.press("m")
  expect chosen_tool(tab) == "Move"
}
