import test_tabs { css, open_tab }

with test_tabs

test "the board shows the givens, the mirrors and their numbers" {
  tab = open_tab("/")
  expect tab.count(css(".tile")) == 16 and tab.count(css(".tile.given")) == 5
  expect tab.is_visible("A1, white, given") and tab.is_visible("C3, black, given")
  expect tab.texts(css(".number-badge")) == ["?", "?", "5", "1"]
  expect tab.attribute(css(".glass[data-gem=lime] .pane"), "d") == "M400 0L14 386"
  expect tab.count(css(".arrows[data-gem=lime] path")) == 10
}

test "a click shades a cell black, then white, then blank, but leaves a given alone" {
  tab = open_tab("/")
  tab.click("B2, blank")
  expect tab.count(css("#cell-5.black")) == 1
  tab.click("B2, black")
  expect tab.count(css("#cell-5.white")) == 1
  tab.click("B2, white")
  expect tab.is_visible("B2, blank")
  tab.click("A1, white, given")
  expect tab.is_visible("A1, white, given")
}

test "the keyboard moves over the cells, stops at the edge and shades them" {
  tab = open_tab("/")
  tab.focus("A1, white, given")
  for key in ["left", "up", "right", "w", "down", "b", "right", "space"] { tab.press(key) }

  expect tab.is_visible("B1, white") and tab.is_visible("B2, black") and tab.is_focused("C2, black")
  tab.press("backspace")
  expect tab.is_focused("C2, blank")
}
