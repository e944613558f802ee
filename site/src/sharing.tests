import test_tabs { css, open_tab, wait }
import ./visitor { copy_link, counts, design_key, heading, start_pattern, walls }

with test_tabs

const one_dot = "/#3.mirror.AAAAAQAAAA"

test "the design is still there after a reload" {
  tab = open_tab("/")
  start_pattern(tab, "Bud")
  tab.click("More columns")
  tab.click("Undo")
  tab.reload()
  expect counts(tab).starts_with("13 dots") and tab.is_visible("5 × 5")
}

test "a change in another tab shows here, and can't be undone from here" {
  (first, second) = (open_tab("/"), open_tab("/"))
  first.click("Clear barriers")
  start_pattern(second, "Bud")
  wait(1s)
  expect counts(first).starts_with("13 dots") and first.is_disabled("Undo")
}

test "the page goes on working when nothing can be saved" {
  tab = open_tab("/")
  tab.set_storage_full(true)
  start_pattern(tab, "Bud")
  expect counts(tab).starts_with("13 dots")
}

test "a saved design that can't be read is reported, and set aside when the next is saved" {
  notice = "The saved kolam couldn’t be read, so this is a fresh one."
  unreadable = each("\"17.free.AAAA\"", "\"3.mirror.AAAA\"", "\{")
  tab = open_tab("/")
  expect not tab.is_visible(notice)
  tab.store(:local, design_key, unreadable)
  tab.reload()
  was_reported = tab.is_visible(notice)
  tab.click("Clear barriers")
  expect tab.stored(:local, "{design_key}.unread") == unreadable and was_reported
}

test "a copied link opens the same kolam in another browser" {
  tab = open_tab("/")
  tab.click("Surprise me")
  friend = open_tab(copy_link(tab), browser: "friend")
  expect tab.copied()?.starts_with("http") == true
  expect friend.attribute(css("#floor .line"), "d") == tab.attribute(css("#floor .line"), "d")

  friend.click("Clear barriers")
  friend.reload()
  expect heading(friend) == "7 loops" and friend.count(css("dialog")) == 0
}

test "a link to the design that's on the floor asks nothing, keeps nothing and is no step of Undo" {
  tab = open_tab("/")
  tab.click("Clear barriers")
  tab.visit(copy_link(tab))
  expect tab.count(css("dialog")) == 0 and walls(tab) == 0
  tab.click("New")
  expect tab.count(css(".patterns")) == 1 and tab.count(css(".kept")) == 0
  tab.click("Close")
  tab.click("Undo")
  expect walls(tab) == 8 and tab.is_disabled("Undo")
}

test "a link asks before it replaces someone's work" {
  tab = open_tab("/")
  start_pattern(tab, "Bud")
  tab.visit(one_dot)
  tab.click("Keep mine")
  expect counts(tab).starts_with("13 dots")
  tab.visit(one_dot)
  tab.reload()
  tab.click("Open it")
  expect counts(tab) == "1 dot · 4 segments"
}

test "a link that was opened twice doesn't come back to interrupt later work" {
  start_pattern(open_tab("/"), "Bud")
  (first, second) = (open_tab(one_dot), open_tab(one_dot))
  second.click("Open it")
  wait(1s)
  if first.is_visible("Open it") { first.click("Open it") }
  first.click("More columns")
  expect first.count(css("dialog")) == 0
}

test "a link's question waits for its answer, whatever another tab does meanwhile" {
  (deed, answer) = (each("undo", "open the link", "start anew"), each("Keep mine", "Open it"))
  other = open_tab("/")
  start_pattern(other, "Bud")
  asked = open_tab(one_dot)
  match deed {
    "undo" => other.click("Undo")
    "start anew" => start_pattern(other, "Mat")
    else => {
      other.visit(one_dot)
      other.click("Open it")
    }
  }

  wait(1s)
  mine = counts(other)
  asked.click(answer)
  expect counts(asked) == if answer == "Open it" { "1 dot · 4 segments" } else { mine }
  asked.click("More columns")
  asked.reload()
  expect asked.count(css("dialog")) == 0
}

test "a damaged link is explained, and changes nothing" {
  tab = open_tab("/#3.mirror.AAAA")
  expect tab.is_visible("That link doesn’t hold a whole kolam. It may have been cut short.")
  expect heading(tab) == "7 loops"
}

test "what was saved when every grid was square opens as it was" {
  lotus = "9.quarter_turn.AAABAAAAAAAAAJEBAAAIAAAAEZEBAIgAAAARmZkBCAgIABEREREBgICAAJmZEQEAAIgAABkRAQAAgAAAABkBAAAAAAAAAAEAAA"
  tab = open_tab("/")
  for (key, text) in [
    ("design", "\"{lotus}\""),
    ("bookmark", "\{\"design_code\":\"{lotus}\",\"moves_done\":17}"),
    ("kept", `{"codes":["4.mirror.EREAEBEBAAEQAAAAAA","3.mirror.AAAAAQAAAA"]}`),
    (
      "courtyard",
      `{"unit":"meters","width":3.66,"depth":3.05,"border":0.30,"converted_from":{"width":12.00,"depth":10.00,"border":1.00}}`,
    ),
  ] {
    tab.store(:local, "kolam-{key}", text)
  }

  tab.reload()
  expect heading(tab) == "One unbroken loop" and counts(tab).starts_with("41 dots")
  tab.click("Guide")
  expect tab.texts(css(".present h2"))[0].starts_with("Step 18 of")
  tab.click("Courtyard")
  expect tab.texts(css(".figures dd"))[0] == "27 cm"
  tab.click("Feet")
  expect tab.texts(css(".dimensions text")) == ["12.00 ft", "10.00 ft"]
  start_pattern(tab, "Bud")
  tab.click("New")
  expect tab.texts(css(".kept button")) == ["10 dots", "1 dot"]
}
