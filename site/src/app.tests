import test_tabs { css, open_tab }
import ./curve { path_data }
import ./loops { trace_loops }
import ./patterns { first_design }
import ./visitor { counts, heading }

with test_tabs

test "the first screen draws each loop, in the color of its chip" {
  tab = open_tab("/")
  expect heading(tab) == "7 loops" and counts(tab) == "41 dots · 164 segments"
  expect tab.texts(css(".loops li")) == ["44", "28", "16", "16", "16", "28", "16"]
  var colors = Set<Text?>()
  for index, found in trace_loops(first_design()) {
    (line, chip) =
      (css("#floor .line:nth-child({index + 1})"), css(".loops li:nth-child({index + 1})"))
    expect tab.attribute(line, "d") == "{path_data(first_design(), found.steps)}Z"
    expect tab.attribute(line, "style") == tab.attribute(chip, "style")
    colors.add(tab.attribute(line, "style"))
  }

  expect colors.size == 7 and tab.count(css("#floor .line")) == 7
}

test "pointing at a loop's chip picks it out on the floor" {
  tab = open_tab("/")
  tab.hover(css(".loops li:nth-child(2)"))
  expect tab.count(css(".faded")) == 6 and tab.count(css(".faded:nth-child(2)")) == 0
  tab.hover("New")
  expect tab.count(css(".faded")) == 0
}
