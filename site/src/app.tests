import test_tabs { css, open_tab }

with test_tabs

test "the first screen draws a kolam, with a color for each loop" {
  tab = open_tab("/")
  expect tab.texts(css(".tally p")) == ["41 dots · 164 segments"]
  count = tab.count(css("#floor .line"))
  expect tab.texts(css(".tally h2")) == ["{count} loops"]
  expect tab.count(css(".loops li")) == count
}
