// The example in README.md, step by step. If a figure changes here, change it there too.
import test_tabs { css, open_tab, wait }
import ./visitor { chosen_symmetry, counts, first_suggestion, heading, start_rows, walls }

with test_tabs

test "the README's example goes from row counts to one loop and a printed sheet" {
  tab = open_tab("/")
  start_rows(tab, "1 3 5 3 1")
  expect heading(tab) == "3 loops" and counts(tab) == "13 dots · 52 segments"
  expect chosen_symmetry(tab) == "Two mirrors"

  expect tab.texts(first_suggestion) == ["1 Add a wall between B2 and C2 leaves 1 loop"]
  wait(1s)
  tab.click(first_suggestion)
  expect heading(tab) == "One unbroken loop" and walls(tab) == 4

  tab.click("Fit it to your courtyard")
  expect ["Width (m)", "Depth (m)", "Border (m)"].map(field => tab.value(field))
    == ["4.00", "3.50", "0.30"]
  tab.type("Spacing (cm)", "50")
  tab.press("enter")
  for screen in ["Courtyard", "Print"] {
    tab.click(screen)
    expect tab.texts(css(".figures dd")) == ["50 cm", "200 cm × 200 cm", "16.3 m", "about 200 g"]
    expect tab.texts(css("tbody tr")) == [
      "1 1 C 75 cm 200 cm",
      "2 3 B–D 125 cm 150 cm",
      "3 5 A–E 175 cm 100 cm",
      "4 3 B–D 225 cm 150 cm",
      "5 1 C 275 cm 200 cm",
    ]
  }

  expect tab.is_visible("A kolam of 13 dots") and tab.is_visible("Print this sheet")
  expect tab.has_text(css(".overview"), "1 loop in 13 steps, for a courtyard of 4.00 × 3.50 m.")
  expect tab.texts(css(".pictures li"))[0]
    == "1 Start above C1. Curl clockwise round C1 until you’re below it."
}
