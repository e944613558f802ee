import test_tabs { css, open_tab }
import ./visitor { counts, dab }

with test_tabs

test "a lone dot is repeated when a symmetry is chosen, and Undo brings back both" {
  tab = open_tab("/")
  chosen = css(".symmetries [aria-pressed=true]")
  tab.click("None")
  tab.click("Dots")
  dab(tab, -8, -6)
  expect counts(tab).starts_with("42 dots")
  for (label, dots) in [
    ("Mirror", 43), ("Two mirrors", 45), ("Half turn", 43), ("Quarter turn", 45),
    ("Four mirrors", 49),
  ] {
    tab.click(label)
    expect counts(tab).starts_with("{dots} dots") and tab.texts(chosen) == [label]
    tab.click("Undo")
    expect counts(tab).starts_with("42 dots") and tab.texts(chosen) == ["None"]
  }
}

test "the grid grows and shrinks between its limits" {
  tab = open_tab("/")
  for _ in 0..3 { tab.click("Larger grid") }
  expect tab.is_visible("15 × 15") and tab.is_disabled("Larger grid")
  expect counts(tab).starts_with("41 dots")
  for _ in 0..6 { tab.click("Smaller grid") }
  expect tab.is_visible("3 × 3") and tab.is_disabled("Smaller grid")
  expect counts(tab).starts_with("9 dots")
}
