import test_tabs { css, open_tab, wait }
import ./visitor { chosen_tool, counts, heading, point }

with test_tabs

test "keys pick a brush, undo and redo" {
  tab = open_tab("/")
  tab.press("b")
  expect chosen_tool(tab) == "Bridge"
  tab.click("Join them for me")
  tab.press("ctrl+z")
  expect heading(tab) == "7 loops"
  tab.press("ctrl+shift+z")
  expect heading(tab) == "One unbroken loop"
}

test "D chooses Dots, and W chooses Wall" {
  tab = open_tab("/")
  for (key, brush) in [("d", "Dots"), ("w", "Wall")] {
    tab.press(key)
    expect chosen_tool(tab) == brush
  }
}

test "Undo in the middle of a stroke takes back only that stroke" {
  tab = open_tab("/")
  tab.click("Join them for me")
  tab.press("e")
  point(tab, 0, -8)
  tab.pointer_down()
  tab.press("ctrl+z")
  tab.pointer_up()
  expect heading(tab) == "One unbroken loop" and counts(tab).starts_with("41 dots")
}

test "in the guide, keys step through it and leave the design alone" {
  tab = open_tab("/")
  tab.click("Clear barriers")
  tab.click("Guide")
  for key in ["b", "n", "n", "n", "ctrl+z", "b"] { tab.press(key) }
  expect tab.texts(css(".present h2"))[0].starts_with("Step 3 of")
}

test "in the guide, P plays and pauses, and the lamps are only lit at the end" {
  tab = open_tab("/")
  tab.click("Guide")
  for button in ["Pause", "Play"] {
    tab.press("p")
    expect tab.texts(css(".tray .main")) == [button] and tab.count(css(".lamp.lit")) == 0
  }

  tab.press("p")
  wait(40s)
  expect tab.texts(css(".present :is(h2, p)"))
    == ["Finished", "164 of 164 segments drawn", "Every line is closed. Light the lamps!"]
  expect tab.count(css(".lamp.lit")) == 2
}

test "the help shows what each barrier does, and lists the keys" {
  tab = open_tab("/")
  tab.click("Help")
  expect [1, 2, 3].map(n => tab.count(css(".examples figure:nth-child({n}) .line"))) == [1, 2, 1]
  expect tab.has_text(css("dialog"), "Redo")
  tab.press("escape")
  expect tab.count(css("dialog")) == 0
}
