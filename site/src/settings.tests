import test_tabs { css, open_tab }
import ./design { Grid }
import ./sketch { full }
import ./visitor {
  chosen_symmetry, counts, dab, grid, heading, link_to, saved_design, start_pattern, walls,
}

with test_tabs

test "a lone dot is repeated when a symmetry is chosen, and Undo brings back both" {
  tab = open_tab("/")
  tab.click("None")
  tab.click("Dots")
  dab(tab, -8, -6)
  expect counts(tab).starts_with("42 dots")
  for (label, dots) in [
    ("Mirror", 43), ("Two mirrors", 45), ("Half turn", 43), ("Quarter turn", 45),
    ("Four mirrors", 49),
  ] {
    tab.click(label)
    expect counts(tab).starts_with("{dots} dots") and chosen_symmetry(tab) == label
    tab.click("Undo")
    expect counts(tab).starts_with("42 dots") and chosen_symmetry(tab) == "None"
  }
}

test "a level mirror is drawn across the floor, and is Mirror until another symmetry is chosen" {
  tab = open_tab(link_to(full(Grid { columns: 3, rows: 5 }, symmetry: :level_mirror)))
  level = saved_design(tab)
  expect tab.texts(css(".symmetries button"))
    == ["None", "Mirror", "Two mirrors", "Half turn", "Quarter turn", "Four mirrors"]
  expect chosen_symmetry(tab) == "Mirror"
  expect tab.attribute("Mirror", "data-tip") == "Rotated, so top and bottom match"
  expect tab.attribute(css(".mirrors path"), "d") == "M-300 0H300"
  tab.click("Mirror")
  expect saved_design(tab) == level
  tab.click("None")
  tab.click("Mirror")
  expect tab.attribute(css(".mirrors path"), "d") == "M0 -500V500"
  expect tab.attribute("Mirror", "data-tip") is none
}

test "the grid grows and shrinks between its limits" {
  tab = open_tab("/")
  for _ in 0..8 { tab.click("More rows") }
  expect tab.is_visible("25 × 25")
    and tab.is_disabled("More rows")
    and tab.is_disabled("More columns")
  expect counts(tab).starts_with("41 dots")
  for _ in 0..11 { tab.click("Fewer columns") }
  expect tab.is_visible("3 × 3")
    and tab.is_disabled("Fewer rows")
    and tab.is_disabled("Fewer columns")
  expect counts(tab).starts_with("9 dots")
}

test "columns and rows change separately, and each change is a step to undo" {
  tab = open_tab("/")
  start_pattern(tab, "Mat")
  (mat, mat_walls) = (saved_design(tab), walls(tab))
  tab.click("More columns")
  expect grid(tab) == "9 × 7" and counts(tab).starts_with("49 dots") and walls(tab) == mat_walls
  expect heading(tab) == "One unbroken loop"
  tab.click("Courtyard")
  expect tab.texts(css("tbody td:nth-child(3)")) == List.filled(7, "B–H")
  tab.click("Design")
  tab.click("Fewer rows")
  expect grid(tab) == "9 × 5" and counts(tab).starts_with("35 dots")
  expect tab.is_enabled("Fewer rows")
  tab.click("Fewer rows")
  expect tab.is_disabled("Fewer rows") and tab.is_enabled("Fewer columns")
  for _ in 0..3 { tab.click("Undo") }
  expect saved_design(tab) == mat
}

test "under a symmetry that needs a square, columns and rows change together" {
  symmetry = each("Quarter turn", "Four mirrors")
  tab = open_tab("/")
  tab.click(symmetry)
  expect tab.is_visible("With {symmetry}, columns and rows change together.")
  for (button, size) in [
    ("More columns", 11), ("More rows", 13), ("Fewer rows", 11), ("Fewer columns", 9),
  ] {
    tab.click(button)
    expect grid(tab) == "{size} × {size}"
  }
}

test "a symmetry that needs a square can't be chosen on an oblong grid, and the page says why" {
  why = "Quarter turn and Four mirrors need a square grid."
  tab = open_tab("/")
  tab.click("Half turn")
  tab.click("More rows")
  expect Symmetry.all.filter(it => tab.is_disabled(it.label)) == [:quarter_turn, :four_mirrors]
  expect grid(tab) == "9 × 11" and tab.is_visible(why)
  tab.click("More columns")
  expect Symmetry.all.all(it => tab.is_enabled(it.label)) and not tab.is_visible(why)
}
