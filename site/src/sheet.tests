import test_tabs { css, open_tab }
import ./curve { path_data }
import ./guide { plan_moves }
import ./patterns { first_design }
import ./visitor { start_pattern }

with test_tabs

test "the sheet has the dot counts and the measurements" {
  tab = open_tab("/")
  start_pattern(tab, "Lamp")
  tab.click("Print")
  expect tab.texts(css(".overview h2")) == ["A kolam of 41 dots"]
  expect tab.texts(css(".row-counts")) == ["1 · 3 · 1 · 9 · 7 · 3 · 1 · 1 · 3 · 5 · 7"]
  expect tab.has_text(css(".overview"), "1 loop in")
    and tab.has_text(css(".overview"), "4.00 × 3.50 m")
  expect tab.texts(css(".figures dd"))[..2] == ["26 cm", "208 cm × 260 cm"]
  expect tab.texts(css("tbody tr"))[3] == "4 9 B–J 123 cm 96 cm"
}

test "the sheet has every step once, in order, in words and in its picture" {
  tab = open_tab("/")
  tab.click("Print")
  design = first_design()
  moves = plan_moves(design)
  expect tab.texts(css(".pictures li"))
    == List.filled_by(moves.size, i => "{i + 1} {describe_move(design, moves[i])}")
  expect tab.texts(css(".pictures .move-number text")) == List.filled_by(moves.size, i => "{i + 1}")
  expect tab.count(css(".sweep")) == moves.size
  for i, move in moves {
    sweep = css("figure:nth-child({i / 6 + 1}) .sweep[d='{path_data(design, move.steps)}']")
    expect tab.count(sweep) == 1
  }
}

test "printing from any screen prints the sheet, and nothing else" {
  tab = open_tab("/")
  expect tab.is_visible("Copy link")
  tab.set_printing(true)
  expect tab.is_visible("A kolam of 41 dots")
  expect not tab.is_visible("Copy link") and not tab.is_visible("Print this sheet")
}
