import test_tabs { css, open_tab }
import ./visitor { counts, dab, heading, start_pattern }

with test_tabs

test "a pattern replaces the design, and Undo brings that back" {
  tab = open_tab("/")
  tab.click("New")
  expect tab.texts(css(".patterns button"))[0] == "Bud 13 dots"
  tab.click("Bud")
  expect tab.count(css("dialog")) == 0
  expect heading(tab) == "One unbroken loop" and counts(tab) == "13 dots · 52 segments"
  tab.click("Undo")
  expect heading(tab) == "7 loops"
}

test "an empty floor comes with the dots brush, and two islands are joined by a dot" {
  tab = open_tab("/")
  tab.click("New")
  tab.click("Empty 8 × 8")
  expect heading(tab) == "An empty floor" and tab.is_disabled("Surprise me")
  dab(tab, -5, -7)
  expect tab.has_text(css(".obstacle"), "The dots are in 2 separate groups.")
  dab(tab, -3, -7)
  dab(tab, -1, -5)
  expect heading(tab) == "3 loops"
  expect tab.texts(css(".suggestion"))[0] == "1 Add a dot at C2 leaves 1 loop"
  tab.click(css(".advice li:first-child button"))
  expect heading(tab) == "One unbroken loop" and counts(tab) == "8 dots · 32 segments"
}

test "work that New replaced can be had back after a reload" {
  tab = open_tab("/")
  tab.click("New")
  expect tab.count(css(".kept")) == 0
  tab.click("Close")
  tab.click(css(".advice li:first-child button"))
  mine = tab.stored(:local, "kolam-design")
  start_pattern(tab, "Mat")
  tab.reload()
  tab.click("New")
  expect tab.texts(css(".kept button")) == ["41 dots"]
  tab.click(css(".kept button"))
  expect heading(tab) == "3 loops" and tab.stored(:local, "kolam-design") == mine

  // The Mat was unchanged, so it isn't kept.
  tab.click("New")
  expect tab.texts(css(".kept button")) == ["41 dots"]
  tab.click("Close")
  tab.click("Undo")
  expect counts(tab).starts_with("49 dots")
}
