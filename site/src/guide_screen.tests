import test_tabs { BrowserTab, css, open_tab, wait }
import ./guide { plan_moves }
import ./sketch { Recipe, sketch }
import ./visitor { link_to, start_pattern }

with test_tabs

// Two dots with a figure of eight round them, and a third with a ring of its own.
fn open_guide() -> BrowserTab {
  design = sketch("""
    o o .

    . . .

    . . o
    """)
  tab = open_tab(link_to(design))
  tab.click("Guide")
  tab
}

fn present(tab: BrowserTab) -> List<Text> { tab.texts(css(".present :is(h2, p)")) }

test "the guide goes through each loop, in words and in the picture" {
  tab = open_guide()
  expect tab.is_disabled("Back") and tab.count(css(".done .line")) == 0
  expect present(tab) == [
    "Step 1 of 3",
    "Loop 1 of 2 · 0 of 12 segments drawn",
    "Start above A1. Go down and right past 1 dot, then curl counterclockwise all the way round B1.",
  ]
  first_sweep = tab.attribute(css(".sweep"), "d")

  tab.click("Next")
  expect present(tab) == [
    "Step 2 of 3",
    "Loop 1 of 2 · 5 of 12 segments drawn",
    "Curl clockwise round A1 until you’re above it. That closes the loop.",
  ]
  expect tab.attribute(css(".done .line"), "d") == first_sweep
  expect tab.attribute(css(".sweep"), "d")?.starts_with("M-100 -200L-150 -150") == true

  tab.click("Next")
  expect present(tab)[1] == "Loop 2 of 2 · 8 of 12 segments drawn"
  expect tab.attribute(css(".sweep"), "d")?.starts_with("M200 129A") == true
  expect tab.count(css(".move-number[transform^='translate(250 150)']"), showing: "3") == 1

  tab.click("Next")
  expect present(tab)[..2] == ["Finished", "12 of 12 segments drawn"]
  expect tab.is_disabled("Next") and tab.count(css("#guide .line")) == 2
}

test "it plays to the end, can be paused, and starts over from there" {
  tab = open_guide()
  tab.click("Play")
  wait(1100ms)
  tab.click("Pause")
  wait(10s)
  expect present(tab)[0] == "Step 2 of 3"
  tab.click("Fast")
  tab.click("Play")
  wait(400ms)
  expect present(tab)[0] == "Finished"
  tab.click("Play")
  expect present(tab)[0] == "Step 1 of 3"
}

test "leaving the guide pauses it" {
  tab = open_guide()
  tab.click("Play")
  tab.click("Design")
  wait(10s)
  tab.click("Guide")
  expect present(tab)[0] == "Step 1 of 3" and tab.is_visible("Play")
}

test "the place is kept through a reload, but not for another design" {
  tab = open_tab("/")
  tab.click("Guide")
  tab.type("Steps done", "20")
  expect tab.texts(css(".nearby b")) == ["19", "20", "21", "22", "23", "24"]
  tab.click(css(".nearby li:last-child button"))
  tab.reload()
  tab.click("Guide")
  expect present(tab)[0].starts_with("Step 24 of")
  start_pattern(tab, "Bud")
  tab.click("Guide")
  expect present(tab)[0].starts_with("Step 1 of")
}

test "each loop that's been drawn keeps a line of its own" {
  tab = open_tab("/")
  tab.click("Guide")
  tab.type("Steps done", "5")
  sixth = tab.attribute(css(".sweep"), "d")
  tab.click("Next")
  expect tab.count(css(".done .line")) == 2
  expect tab.attribute(css(".done .line:last-child"), "d") == sixth
}

test "the guide to the largest grid goes on to its last step" {
  design = Recipe { size: 25, symmetry: :free, scatter: :light, seed: 1 }.design()
  moves = plan_moves(design)
  (last, segments) = (moves[moves.size - 1], 4 * design.dots().size)
  loop_count = moves.count(move => move.is_first)
  tab = open_tab(link_to(design))
  tab.click("Guide")
  tab.type("Steps done", "{moves.size - 1}")
  expect present(tab) == [
    "Step {moves.size} of {moves.size}",
    "Loop {loop_count} of {loop_count} · {segments - last.steps.size} of {segments} segments drawn",
    describe_move(design, last),
  ]
  expect tab.attribute(css(".sweep"), "d") == path_data(design, last.steps)
  tab.click("Next")
  expect present(tab)[0] == "Finished" and tab.count(css("#guide .line")) == loop_count
}
