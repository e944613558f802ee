// What page tests share: the things that someone does on the page, and what they read off it.
import test_tabs { BrowserTab, css }
import ./design { Design }
import ./design_code { decode }

// Points at a spot of the floor.
pub fn point(tab: BrowserTab, x: Int, y: Int) {
  tab.point_at(css("#floor"), F64(100 * x), F64(100 * y))
}

pub fn dab(tab: BrowserTab, x: Int, y: Int) {
  point(tab, x, y)
  tab.pointer_down()
  tab.pointer_up()
}

pub fn heading(tab: BrowserTab) -> Text { tab.texts(css(".tally h2")).join("") }

pub fn counts(tab: BrowserTab) -> Text { tab.texts(css(".tally p")).join("") }

pub fn walls(tab: BrowserTab) -> Int { tab.count(css("#floor [data-mark=wall]")) }

pub fn bridges(tab: BrowserTab) -> Int { tab.count(css("#floor [data-mark=bridge]")) }

pub fn barriers(tab: BrowserTab) -> Int { walls(tab) + bridges(tab) }

pub fn saved_design(tab: BrowserTab) -> Design {
  code = tab.stored(:local, "kolam-design") else panic("no design is saved")
  decode(code.replace("\"", "")) else panic("the saved design can't be read")
}

pub fn start_pattern(tab: BrowserTab, name: Str) {
  tab.click("New")
  tab.click(name)
}

pub fn start_rows(tab: BrowserTab, counts: Str) {
  tab.click("New")
  tab.type("Row counts", counts)
  tab.click("Start from these rows")
}

pub fn grid(tab: BrowserTab) -> Text { tab.texts(css(".sizer output")).join("") }

pub fn symmetry(tab: BrowserTab) -> Text {
  tab.texts(css(".symmetries [aria-pressed=true]")).join("")
}
