// What page tests share: the things that someone does on the page, and what they read off it.
import json
import test_tabs { BrowserTab, css }
import ./design { Design }
import ./design_code { decode, encode }

// Points at a spot of the floor.
pub fn point(tab: BrowserTab, x: Int, y: Int) {
  tab.point_at(css("#floor"), F64(100 * x), F64(100 * y))
}

pub fn dab(tab: BrowserTab, x: Int, y: Int) {
  point(tab, x, y)
  tab.pointer_down()
  tab.pointer_up()
}

pub const first_suggestion = css(".advice li:first-child button")

pub fn heading(tab: BrowserTab) -> Text { tab.texts(css(".tally h2")).join("") }

pub fn counts(tab: BrowserTab) -> Text { tab.texts(css(".tally p")).join("") }

pub fn walls(tab: BrowserTab) -> Int { tab.count(css("#floor [data-mark=wall]")) }

pub fn bridges(tab: BrowserTab) -> Int { tab.count(css("#floor [data-mark=bridge]")) }

pub fn barriers(tab: BrowserTab) -> Int { walls(tab) + bridges(tab) }

pub fn start_pattern(tab: BrowserTab, name: Str) {
  tab.click("New")
  tab.click(name)
}

pub fn start_rows(tab: BrowserTab, counts: Str) {
  tab.click("New")
  tab.type("Row counts", counts)
  tab.click("Start from these rows")
}

pub fn grid(tab: BrowserTab) -> Text { tab.texts(css(".sizer output")).join("") }

pub fn chosen_symmetry(tab: BrowserTab) -> Text {
  tab.texts(css(".symmetries [aria-pressed=true]")).join("")
}

// The brush that's in hand, or Move.
pub fn chosen_tool(tab: BrowserTab) -> Text { tab.texts(css(".tray [aria-pressed=true]")).join("") }

// What the page says is under the keys' cursor.
pub fn cursor_place(tab: BrowserTab) -> Text { tab.texts(css("#cursor-place")).join("") }

pub const design_key = "kolam-design"

// A design is saved in just one way, so comparing two of these compares the saved texts too.
pub fn saved_design(tab: BrowserTab) -> Design {
  text = tab.stored(:local, design_key) else panic("no design is saved")
  design = decode(json.decode<Text>(text)) else panic("the saved design can't be read")
  expect text == "\"{encode(design)}\""
  design
}

pub fn link_to(design: Design) -> Text { "/#{encode(design)}" }

// Presses Copy link, and returns that link as an address for a tab to visit.
pub fn copy_link(tab: BrowserTab) -> Text {
  tab.click("Copy link")
  tab.click("Dismiss")
  "/#{tab.copied()?.cut('#').1 else panic("no link was copied")}"
}
