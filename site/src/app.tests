import test_tabs { css, open_tab }

with test_tabs

test "the first meadow is drawn with all its stems and seeds" {
  tab = open_tab("/")
  expect tab.count(css(".stem")) == 16 and tab.count(css(".stem .seed")) == 30
  expect tab.count(css(".hopper")) == 1 and tab.count(css(".pack .seed")) == 0

  // With an empty pack, only the two thinnest stems can fold.
  expect tab.count(css(".frail")) == 2
}
