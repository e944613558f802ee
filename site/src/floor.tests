// What the floor draws, and what a tap or a drag paints on it.
import test_tabs { css, open_tab }
import ./design { Grid, GridSize }
import ./floor_view { floor, frame }
import ./sketch { full, sketch }
import ./visitor { counts, cursor_place, dab, link_to, point, walls }

with test_tabs

test "a tap puts a wall at each twin, and a second tap takes them away" {
  tab = open_tab("/")
  before = walls(tab)
  dab(tab, 0, -7)
  expect walls(tab) == before + 4
  expect tab.count(css("#floor .barrier[d='M-42 -700H42'], #floor .barrier[d='M700 -42V42']")) == 2
  dab(tab, 0, -7)
  expect walls(tab) == before
}

test "a drag is one step to undo and to redo" {
  tab = open_tab("/")
  expect tab.is_disabled("Undo") and tab.is_disabled("Redo")
  tab.click("Dots")
  point(tab, -8, -8)
  tab.pointer_down()
  point(tab, -4, -8)
  tab.pointer_up()
  expect counts(tab) == "53 dots · 212 segments"
  tab.click("Undo")
  expect counts(tab) == "41 dots · 164 segments" and tab.is_disabled("Undo")
  tab.click("Redo")
  expect counts(tab) == "53 dots · 212 segments" and tab.is_disabled("Redo")
}

test "a tap that paints nothing isn't a step" {
  tab = open_tab("/")
  dab(tab, -8, -8)
  expect tab.is_disabled("Undo")
}

test "the floor shows each dot and barrier in its place, under the right labels" {
  design = sketch("""
    o=o .
    #
    o . .

    . . o
    """)
  tab = open_tab(link_to(design))
  expect tab.attribute(css("#floor .dots"), "d") == "M-200 -200h0M0 -200h0M-200 0h0M200 200h0"
  expect tab.attribute(css("#floor [data-mark=bridge]"), "d") == "M-162 -200H-38"
  expect tab.attribute(css("#floor [data-mark=wall]"), "d") == "M-242 -100H-158"
  expect tab.texts(css(".labels [x='-200']")) == ["A"]
    and tab.texts(css(".labels [y='200']")) == ["3"]
  tab.click("Mirror")
  expect tab.attribute(css(".mirrors path"), "d") == "M0 -300V300"
}

test "an oblong floor has its grid's shape, labels and mirrors, and is painted in its corners" {
  (columns, rows, corner) = each((9, 3, "I3"), (3, 9, "C9"))
  design = full(Grid { columns: GridSize(columns), rows: GridSize(rows) }, symmetry: :two_mirrors)
  tab = open_tab(link_to(design))
  (box, stage) = (tab.bounding_box(floor), tab.bounding_box(frame))
  expect (box.width / box.height).is_near(F64(columns + 1) / F64(rows + 1), 0.01)
  expect max(box.width - stage.width, box.height - stage.height).is_near(0.0, 1.0)
  expect tab.texts(css(".labels text")).join("") == "ABCDEFGHI"[..columns] + "123456789"[..rows]
  expect tab.attribute(css(".mirrors :first-child"), "d") == "M0 -{rows}00V{rows}00"
  expect tab.attribute(css(".mirrors :last-child"), "d") == "M-{columns}00 0H{columns}00"

  tab.click("Erase")
  dab(tab, columns - 1, rows - 1)
  expect counts(tab) == "23 dots · 92 segments"
  for key in ["right", "down"] {
    for _ in 0..12 { tab.press_in(floor, key) }
  }

  expect cursor_place(tab) == "No dot at {corner}"
}
