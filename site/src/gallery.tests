import test_tabs { css, open_tab }
import ./design_code { encode }
import ./visitor {
  chosen_symmetry, counts, dab, first_suggestion, grid, heading, saved_design, start_pattern,
  start_rows,
}

with test_tabs

test "a pattern replaces the design, and Undo brings that back" {
  tab = open_tab("/")
  tab.click("New")
  expect tab.texts(css(".patterns button"))[0] == "Bud 13 dots"
  tab.click("Bud")
  expect tab.count(css("dialog")) == 0
  expect heading(tab) == "One unbroken loop" and counts(tab) == "13 dots · 52 segments"
  tab.click("Undo")
  expect heading(tab) == "7 loops"
}

test "an empty floor comes with the dots brush, and two islands are joined by a dot" {
  tab = open_tab("/")
  tab.click("New")
  tab.click("Empty 8 × 8")
  expect heading(tab) == "An empty floor" and tab.is_disabled("Surprise me")
  dab(tab, -5, -7)
  expect tab.has_text(css(".obstacle"), "The dots are in 2 separate groups.")
  dab(tab, -3, -7)
  dab(tab, -1, -5)
  expect heading(tab) == "3 loops"
  expect tab.texts(css(".suggestion"))[0] == "1 Add a dot at C2 leaves 1 loop"
  tab.click(first_suggestion)
  expect heading(tab) == "One unbroken loop" and counts(tab) == "8 dots · 32 segments"
}

test "work that New replaced can be had back after a reload" {
  tab = open_tab("/")
  tab.click("New")
  expect tab.count(css(".kept")) == 0
  tab.click("Close")
  tab.click(first_suggestion)
  mine = saved_design(tab)
  start_pattern(tab, "Mat")
  tab.reload()
  tab.click("New")
  expect tab.texts(css(".kept button")) == ["41 dots"]
  tab.click(css(".kept button"))
  expect heading(tab) == "3 loops" and saved_design(tab) == mine

  // The Mat was unchanged, so it isn't kept.
  tab.click("New")
  expect tab.texts(css(".kept button")) == ["41 dots"]
  tab.click("Close")
  tab.click("Undo")
  expect counts(tab).starts_with("49 dots")
}

test "five rows of four are one loop, which a wall parts and its suggestion joins" {
  tab = open_tab("/")
  start_rows(tab, "4 4 4 4 4")
  expect grid(tab) == "4 × 5" and counts(tab).starts_with("20 dots")
  expect chosen_symmetry(tab) == "Two mirrors" and heading(tab) == "One unbroken loop"
  expect tab.is_disabled("Quarter turn") and tab.is_disabled("Four mirrors")
  dab(tab, 0, 0)
  expect heading(tab) == "2 loops"
  expect tab.texts(css(".suggestion"))[0] == "1 Remove the wall between B3 and C3 leaves 1 loop"
}

test "row counts are one step to undo, and Enter takes them" {
  tab = open_tab("/")
  tab.click("New")
  tab.type("Row counts", "2, 4, 6")
  tab.press("enter")
  expect grid(tab) == "6 × 3" and counts(tab).starts_with("12 dots")
  expect chosen_symmetry(tab) == "Mirror" and heading(tab) == "3 loops"
  tab.click("Undo")
  expect heading(tab) == "7 loops" and tab.is_disabled("Undo")
}

test "counts that are refused are told why, and change nothing" {
  tab = open_tab("/")
  tab.click("New")
  for (text, reason) in [
    ("1 2 3", "The counts have to be all odd or all even, so that the dots line up."),
    ("27", "“27” isn’t a whole number from 1 to 25."),
    ("0", "“0” isn’t a whole number from 1 to 25."),
    ("3 x 3", "“x” isn’t a whole number from 1 to 25."),
    ("", "Enter the number of dots in each row, such as 1 3 5 3 1."),
    ("1 ".repeat(26), "That’s 26 rows, and a grid has at most 25."),
  ] {
    tab.type("Row counts", text)
    tab.click("Start from these rows")
    expect tab.texts(css(".field-error")) == [reason] and tab.value("Row counts") == text
  }

  tab.click("Close")
  expect heading(tab) == "7 loops" and tab.is_disabled("Undo")
}

test "an old link's design is kept when row counts replace it" {
  code = "5.half_turn.EREAAJABEQgAEBAAgBABGQAAEBEB"
  tab = open_tab("/#{code}")
  expect counts(tab).starts_with("18 dots") and heading(tab) == "2 loops"
  expect tab.texts(css(".suggestion span")) == ["Add a dot at C3"]
  start_rows(tab, "3 3 3")
  tab.reload()
  tab.click("New")
  expect tab.texts(css(".kept button")) == ["18 dots"]
  tab.click(css(".kept button"))
  expect encode(saved_design(tab)) == code
}
