import test_tabs { css, open_tab }
import ./steps { choose }

with test_tabs

test "the board shows the givens, the mirrors and their numbers" {
  tab = open_tab("/")
  expect tab.count(css(".tile")) == 16 and tab.count(css(".tile.given")) == 5
  expect tab.is_visible("A1, white, given") and tab.is_visible("C3, black, given")
  expect tab.texts(css(".number-badge")) == ["?", "?", "5", "1"]
  expect tab.attribute(css(".glass[data-gem=lime] .pane"), "d") == "M400 0L14 386"
  expect tab.count(css(".arrows[data-gem=lime] path")) == 10
  expect tab.count(css(".arrows[data-gem=sky] [transform='translate(50 283) rotate(90)']")) == 1
  expect tab.count(css(".arrows[data-gem=sky] [transform='translate(50 317) rotate(270)']")) == 1
  expect tab.is_visible("An arrow marks each cell that a mirror faces.")
}

test "nothing on the board singles out the honest mirror" {
  tab = open_tab("/")
  for part in [".glass", ".arrows", ".number-badge"] {
    (honest, liar) = (css("{part}[data-gem=ruby]"), css("{part}[data-gem=amber]"))
    for name in ["class", "data-standing", "aria-pressed"] {
      expect tab.attribute(honest, name) == tab.attribute(liar, name)
    }
  }

  expect tab.is_visible("Ruby mirror, no number") and tab.is_visible("Amber mirror, no number")
}

test "a click shades a cell black, then white, then blank, but leaves a given alone" {
  tab = open_tab("/")
  tab.click("B2, blank")
  expect tab.count(css("#cell-5.black")) == 1
  tab.click("B2, black")
  expect tab.count(css("#cell-5.white")) == 1
  tab.click("B2, white")
  expect tab.is_visible("B2, blank")
  tab.click("A1, white, given")
  expect tab.is_visible("A1, white, given")
}

test "the keyboard moves over the cells, stops at the edge and shades them" {
  tab = open_tab("/")
  tab.focus("A1, white, given")
  for key in ["left", "up", "right", "w", "down", "b", "right", "space"] { tab.press(key) }

  expect tab.is_visible("B1, white") and tab.is_visible("B2, black") and tab.is_focused("C2, black")
  tab.press("backspace")
  expect tab.is_focused("C2, blank")
}

test "a key that's meant for the browser shades nothing" {
  tab = open_tab("/")
  tab.press_in("B2, blank", each("ctrl+b", "alt+b", "meta+b"))
  expect tab.is_visible("B2, blank")
}

test "choosing a mirror shows its patch and a bead for each pair" {
  tab = open_tab("/")
  expect tab.count(css(".bead")) == 0
  choose(tab, "amber")
  expect tab.count(css(".patch rect")) == 6 and tab.count(css(".bead")) == 3
  expect tab.attribute("A3 and B3, unknown", "transform") == "translate(100 250)"
  choose(tab, "amber")
  expect tab.count(css(".patch")) == 0 and tab.count(css(".bead")) == 0
}

test "a bead goes from same to opposite to unlinked, and else shows how the shades compare" {
  tab = open_tab("/")
  choose(tab, "amber")
  tab.click("A1 and B1, unknown")
  tab.click("A1 and B1, same")
  tab.click("A1 and B1, opposite")
  expect tab.is_visible("A1 and B1, unknown")
  tab.click("B1, blank")
  expect tab.is_visible("A1 and B1, opposite") and tab.count(css(".bead .linked")) == 0
}

test "a link stays on the board until both its cells bear it out" {
  tab = open_tab("/")
  choose(tab, "amber")
  tab.click("A1 and B1, unknown")
  choose(tab, "sky")
  expect tab.attribute(css(".pending .cord"), "d") == "M50 50Q100 50 150 50"
  tab.click("B1, blank")
  expect tab.count(css(".pending .thread")) == 1
  tab.click("B1, black")
  expect tab.count(css(".pending .thread")) == 0
}

test "a right click goes round the other way" {
  tab = open_tab("/")
  tab.right_click("B2, blank")
  choose(tab, "amber")
  tab.right_click("A1 and B1, unknown")
  expect tab.is_visible("B2, white") and tab.is_visible("A1 and B1, opposite")
}

test "clicking about at random breaks nothing" {
  set_time_limit(2m)
  tab = open_tab("/?puzzle=6")
  tab.run_random_steps(80)
  expect tab.is_visible("One Honest Mirror")
}
