import test_tabs { BrowserTab, css, open_tab, wait }
import ./design { Grid, GridSize, square }
import ./devices { Device }
import ./floor_view { floor, frame, look }
import ./sketch { full, sketch }
import ./visitor { bridges, chosen_tool, counts, cursor_place, dab, heading, link_to, point, walls }

with test_tabs

test "a tap puts a wall at each twin, and a second tap takes them away" {
  tab = open_tab("/")
  before = walls(tab)
  dab(tab, 0, -7)
  expect walls(tab) == before + 4
  expect tab.count(css("#floor .barrier[d='M-42 -700H42'], #floor .barrier[d='M700 -42V42']")) == 2
  dab(tab, 0, -7)
  expect walls(tab) == before
}

test "a drag is one step to undo and to redo" {
  tab = open_tab("/")
  expect tab.is_disabled("Undo") and tab.is_disabled("Redo")
  tab.click("Dots")
  point(tab, -8, -8)
  tab.pointer_down()
  point(tab, -4, -8)
  tab.pointer_up()
  expect counts(tab) == "53 dots · 212 segments"
  tab.click("Undo")
  expect counts(tab) == "41 dots · 164 segments" and tab.is_disabled("Undo")
  tab.click("Redo")
  expect counts(tab) == "53 dots · 212 segments" and tab.is_disabled("Redo")
}

test "a tap that paints nothing isn't a step" {
  tab = open_tab("/")
  dab(tab, -8, -8)
  expect tab.is_disabled("Undo")
}

test "Escape takes back a stroke, and the rest of that drag paints nothing" {
  tab = open_tab("/")
  tab.click("Erase")
  point(tab, 0, -8)
  tab.pointer_down()
  expect counts(tab) == "37 dots · 148 segments"
  tab.press("escape")
  point(tab, 0, 0)
  tab.pointer_up()
  expect counts(tab) == "41 dots · 164 segments" and tab.is_disabled("Undo")
}

test "an interrupted touch leaves no marks, and a second finger makes none" {
  tab = open_tab("/")
  tab.click("Bridge")
  tab.finger_down(floor, 0.0, -700.0)
  expect bridges(tab) == 4
  tab.cancel_touch()
  expect bridges(tab) == 0

  tab.finger_down(floor, 0.0, -700.0)
  tab.finger_down(floor, 0.0, -500.0, finger: 2)
  tab.finger_move(floor, 0.0, -100.0, finger: 2)
  tab.finger_up(finger: 2)
  tab.finger_up()
  expect bridges(tab) == 4
}

test "the keys reach a dot and a gap, and say what's there" {
  tab = open_tab("/")
  tab.press_in(floor, "right")
  expect cursor_place(tab) == "Dot at E5"
  tab.press("right")
  expect cursor_place(tab) == "Crossing between E5 and F5"
  for expected in ["A wall", "A bridge", "Crossing"] {
    tab.press("space")
    expect cursor_place(tab) == "{expected} between E5 and F5"
  }

  for _ in 0..9 { tab.press("right") }
  tab.press("enter")
  expect cursor_place(tab) == "No dot at I5" and counts(tab) == "37 dots · 148 segments"
}

test "a right click, an arrow with Ctrl and Space between four dots all do nothing" {
  tab = open_tab("/")
  tab.click("Erase")

  // E5 is in the middle of the floor.
  tab.right_click(floor)
  tab.focus(floor)
  for key in ["right", "ctrl+right"] {
    tab.press(key)
    expect cursor_place(tab) == "Dot at E5"
  }

  for key in ["right", "down"] { tab.press(key) }
  expect cursor_place(tab) == "Nothing goes here"
  tab.press("space")
  expect counts(tab).starts_with("41 dots")
    and heading(tab) == "7 loops"
    and tab.is_disabled("Undo")
}

test "the floor shows each dot and barrier in its place, under the right labels" {
  design = sketch("""
    o=o .
    #
    o . .

    . . o
    """)
  tab = open_tab(link_to(design))
  expect tab.attribute(css("#floor .dots"), "d") == "M-200 -200h0M0 -200h0M-200 0h0M200 200h0"
  expect tab.attribute(css("#floor [data-mark=bridge]"), "d") == "M-162 -200H-38"
  expect tab.attribute(css("#floor [data-mark=wall]"), "d") == "M-242 -100H-158"
  expect tab.texts(css(".labels [x='-200']")) == ["A"]
    and tab.texts(css(".labels [y='200']")) == ["3"]
  tab.click("Mirror")
  expect tab.attribute(css(".mirrors path"), "d") == "M0 -300V300"
}

test "an oblong floor has its grid's shape, labels and mirrors, and is painted in its corners" {
  (columns, rows, corner) = each((9, 3, "I3"), (3, 9, "C9"))
  design = full(Grid { columns: GridSize(columns), rows: GridSize(rows) }, symmetry: :two_mirrors)
  tab = open_tab(link_to(design))
  (box, stage) = (tab.bounding_box(floor), tab.bounding_box(frame))
  expect (box.width / box.height).is_near(F64(columns + 1) / F64(rows + 1), 0.01)
  expect max(box.width - stage.width, box.height - stage.height).is_near(0.0, 1.0)
  expect tab.texts(css(".labels text")).join("") == "ABCDEFGHI"[..columns] + "123456789"[..rows]
  expect tab.attribute(css(".mirrors :first-child"), "d") == "M0 -{rows}00V{rows}00"
  expect tab.attribute(css(".mirrors :last-child"), "d") == "M-{columns}00 0H{columns}00"

  tab.click("Erase")
  dab(tab, columns - 1, rows - 1)
  expect counts(tab) == "23 dots · 92 segments"
  for key in ["right", "down"] {
    for _ in 0..12 { tab.press_in(floor, key) }
  }

  expect cursor_place(tab) == "No dot at {corner}"
}

// The reload leaves nothing to undo.
fn open_largest_grid() -> BrowserTab {
  tab = Device(360, 740, has_touch: true).open(address: link_to(full(square(25))))
  tab.reload()
  tab
}

test "on a phone, the floor is pinched and dragged without painting, and then painted where it is" {
  set_time_limit(120s)
  tab = open_largest_grid()
  expect look(tab).enlargement().is_near(1.0, 0.01) and not tab.overflows_horizontally(css("html"))
  expect tab.bounding_box(floor).width.is_near(tab.bounding_box(frame).width, 1.0)
  expect not tab.bounding_box(floor).overlaps(tab.bounding_box(css(".zoomable-buttons")))
  tab.click("Move")
  expect chosen_tool(tab) == "Move" and tab.count(css(".pointer")) == 0
  tab.finger_down(frame, 150.0, 170.0)
  tab.finger_down(frame, 190.0, 170.0, finger: 2)
  tab.finger_move(frame, 110.0, 170.0)
  tab.finger_move(frame, 230.0, 170.0, finger: 2)
  tab.finger_up(finger: 2)
  tab.finger_up()
  expect look(tab).enlargement().is_near(3.0, 0.1)

  before = tab.bounding_box(floor)
  tab.finger_down(frame, 250.0, 250.0)
  for at in [200.0, 150.0] { tab.finger_move(frame, at, at) }
  wait(1s)
  tab.finger_up()
  wait(1s)
  moved = tab.bounding_box(floor)
  expect (before.x - moved.x).is_near(100.0, 2.0) and (before.y - moved.y).is_near(100.0, 2.0)
  expect walls(tab) == 0 and tab.is_disabled("Undo")

  tab.click("Wall")
  tab.finger_down(floor, 500.0, 400.0)
  tab.finger_move(floor, 500.0, 600.0)
  tab.finger_up()
  wait(1s)
  expect walls(tab) == 2 and tab.bounding_box(floor) == moved
  expect tab.count(css("#floor :is([d='M500 358V442'], [d='M500 558V642'])")) == 2
}

test "the buttons enlarge the floor, which two quick taps of a brush don't, and a new grid shows whole" {
  tab = open_largest_grid()
  tab.double_click(floor)
  expect look(tab).enlargement().is_near(1.0, 0.01)
  tab.click("Zoom in")
  expect look(tab).enlargement().is_near(2.0, 0.01)
  dab(tab, 1, 0)
  expect look(tab).enlargement().is_near(2.0, 0.01)
    and tab.count(css("#floor [d='M100 -42V42']")) == 1
  tab.click("Fewer rows")
  expect look(tab).enlargement().is_near(1.0, 0.01)
}

test "the keys' cursor stays in sight on an enlarged floor" {
  tab = open_tab("/")
  for _ in 0..2 { tab.click("Zoom in") }
  for key in ["left", "up"] {
    for _ in 0..9 { tab.press_in(floor, key) }
    wait(1s)
    expect tab.bounding_box(css(".cursor")).overlaps(tab.bounding_box(frame))
  }

  expect cursor_place(tab) == "No dot at A1" and look(tab).enlargement().is_near(4.0, 0.01)
}

test "Move takes the brush's aim away, and a mouse then drags the floor and paints nothing" {
  tab = open_tab("/")
  tab.click("Zoom in")
  wait(1s)
  point(tab, 1, 0)
  expect tab.count(css(".aim")) == 1
  tab.press("m")
  expect tab.count(css(".aim")) == 0
  before = tab.bounding_box(floor)
  tab.pointer_down()
  point(tab, 1, 2)
  tab.pointer_up()
  expect tab.bounding_box(floor).y > before.y + 50.0 and tab.is_disabled("Undo")
}
