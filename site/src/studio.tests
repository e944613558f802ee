import random
import test_tabs { BrowserTab, css, open_tab, wait }
import ./curve { path_data, specks }
import ./design { square }
import ./grid { Spot }
import ./patterns { Pattern }
import ./sketch { Recipe }
import ./symmetry { Symmetry }
import ./visitor {
  barriers, cursor_place, heading, link_to, saved_design, start_pattern, start_rows, walls,
}

with test_tabs

// Each number gives a different design, which has dots and is no pattern.
fn work(number: Int) -> Design {
  Recipe {
    size: 5,
    symmetry: Symmetry.all[number % Symmetry.all.size],
    scatter: :heavy,
    seed: u16(number),
  }.design().painted(Spot { x: 0, y: 0 }, :dot)
}

fn follow_link(tab: BrowserTab, design: Design) {
  tab.visit(link_to(design))
  if tab.is_visible("Open it") { tab.click("Open it") }
}

fn choose_kept(tab: BrowserTab, index: Int) {
  tab.click("New")
  tab.click(css(".kept button:nth-child({index + 1})"))
}

// Reads back each kept design's number of dots and its picture.
fn expect_kept(tab: BrowserTab, designs: [Design]) {
  tab.click("New")
  expect tab.texts(css(".kept button"))
    == designs.map(it => it.dots().size.with_noun("dot", "dots"))
  expect tab.count(css(".kept")) == min(designs.size, 1)
  for index, design in designs {
    button = ".kept button:nth-child({index + 1})"
    expect tab.attribute(css("{button} .dots"), "d") == specks(design.dots())
    lines = trace_loops(design).map(found => "[d='{path_data(design, found.steps)}Z']")
    expect tab.count(css("{button} .line:is({lines.join(", ")})")) == lines.size
  }

  tab.click("Close")
}

expect Set.of(List.filled_by(24, number => encode(work(number)))).size == 24

test "the last eight designs that links replaced are kept, newest first" {
  tab = open_tab("/")
  for number in 1..=10 { follow_link(tab, work(number)) }
  expect saved_design(tab) == work(10)
  expect_kept(tab, [9, 8, 7, 6, 5, 4, 3, 2].map(work))
  choose_kept(tab, 4)
  expect saved_design(tab) == work(5)
  expect_kept(tab, [10, 9, 8, 7, 6, 5, 4, 3].map(work))
  start_pattern(tab, "Bud")
  expect_kept(tab, [5, 10, 9, 8, 7, 6, 4, 3].map(work))
}

test "however it was replaced, and in whichever tab, work is kept until eight others have been" {
  set_time_limit(5m)
  var rng = random.new(each(0..3))
  tabs = [open_tab("/"), open_tab("/")]
  (bud, empty) = (Pattern.bud.design(), Design(square(8), :mirror))

  // The model forgets nothing. Its newest is first.
  var floor = first_design(), replaced = List<Design>()
  for _ in 0..45 {
    tab = tabs[rng.below(2)]
    var next = work(rng.below(24))
    match rng.below(8) {
      0 => {
        start_pattern(tab, "Bud")
        next = bud
      }
      1 => {
        start_pattern(tab, "Empty 8 × 8")
        next = empty
      }
      2 if not replaced.is_empty() => {
        index = rng.below(min(replaced.size, 8))
        choose_kept(tab, index)
        next = replaced[index]
      }
      3 => {
        tab.click("Four mirrors")
        floor = floor.with_symmetry(:four_mirrors)
        follow_link(tab, next)
      }
      else => follow_link(tab, next)
    }

    if not [next, bud, first_design()].has(floor) and not floor.dots().is_empty() {
      replaced.retain(other => other != floor)
      replaced.insert(0, floor)
    }

    floor = next
    wait(1s)
    witness = tabs[rng.below(2)]
    if rng.chance(0.2) { witness.reload() }
    expect saved_design(witness) == floor
    expect_kept(witness, replaced[..min(replaced.size, 8)])
  }

  expect replaced.size > 8
}

test "Undo goes back 200 steps, and no further" {
  set_time_limit(3m)
  tab = open_tab("/")
  start_rows(tab, "9 ".repeat(9))
  tab.click("None")
  tab.reload()
  for _ in 0..2 { tab.press_in(css("#floor"), "right") }
  for _ in 0..201 { tab.press("space") }
  expect cursor_place(tab) == "Crossing between E5 and F5" and barriers(tab) == 0
  for _ in 0..200 {
    expect tab.is_enabled("Undo")
    tab.press("ctrl+z")
  }

  expect tab.is_disabled("Undo") and heading(tab) == "8 loops" and walls(tab) == 1
  expect cursor_place(tab) == "A wall between E5 and F5"
}
