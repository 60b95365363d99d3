import test_tabs { BoundingBox, BrowserTab, css, open_blank_tab, open_tab, wait }
import ./gems { Gem }
import ./steps { choose, wait_for_board }

with test_tabs

test "the board shows the givens, the mirrors and their numbers" {
  tab = open_tab("/")
  expect tab.count(css(".tile")) == 16 and tab.count(css(".tile.given")) == 5
  expect tab.is_visible("A1, white, given") and tab.is_visible("C3, black, given")
  expect tab.texts(css(".number-badge")) == ["?", "?", "5", "1"]
  expect tab.attribute(css(".glass[data-gem=lime] .pane"), "d") == "M400 0L14 386"
  expect tab.count(css(".arrows[data-gem=lime] path")) == 10
  expect tab.count(css(".arrows[data-gem=sky] [transform='translate(50 283) rotate(90)']")) == 1
  expect tab.count(css(".arrows[data-gem=sky] [transform='translate(50 317) rotate(270)']")) == 1
  expect tab.is_visible("An arrow marks each cell that a mirror faces.")
}

test "nothing on the board singles out the honest mirror" {
  tab = open_tab("/")
  for part in [".glass", ".arrows", ".number-badge"] {
    (honest, liar) = (css("{part}[data-gem=ruby]"), css("{part}[data-gem=amber]"))
    for name in ["class", "data-standing", "aria-pressed"] {
      expect tab.attribute(honest, name) == tab.attribute(liar, name)
    }
  }

  expect tab.is_visible("Ruby mirror, no number") and tab.is_visible("Amber mirror, no number")
}

test "a click shades a cell black, then white, then blank, but leaves a given alone" {
  tab = open_tab("/")
  tab.click("B2, blank")
  expect tab.count(css("#cell-5.black")) == 1
  tab.click("B2, black")
  expect tab.count(css("#cell-5.white")) == 1
  tab.click("B2, white")
  expect tab.is_visible("B2, blank")
  tab.click("A1, white, given")
  expect tab.is_visible("A1, white, given")
}

test "the keyboard moves over the cells, stops at the edge and shades them" {
  tab = open_tab("/")
  tab.focus("A1, white, given")
  for key in ["left", "up", "right", "w", "down", "b", "right", "space"] { tab.press(key) }

  expect tab.is_visible("B1, white") and tab.is_visible("B2, black") and tab.is_focused("C2, black")
  tab.press("backspace")
  expect tab.is_focused("C2, blank")
}

test "a key that's meant for the browser shades nothing" {
  tab = open_tab("/")
  tab.press_in("B2, blank", each("ctrl+b", "alt+b", "meta+b"))
  expect tab.is_visible("B2, blank")
}

test "choosing a mirror shows its patch and a bead for each pair" {
  tab = open_tab("/")
  expect tab.count(css(".bead")) == 0
  choose(tab, "amber")
  expect tab.count(css(".patch rect")) == 6 and tab.count(css(".bead")) == 3
  expect tab.attribute("A3 and B3, unknown", "transform") == "translate(100 250)"
  choose(tab, "amber")
  expect tab.count(css(".patch")) == 0 and tab.count(css(".bead")) == 0
}

test "a bead goes from same to opposite to unlinked, and else shows how the shades compare" {
  tab = open_tab("/")
  choose(tab, "amber")
  tab.click("A1 and B1, unknown")
  tab.click("A1 and B1, same")
  tab.click("A1 and B1, opposite")
  expect tab.is_visible("A1 and B1, unknown")
  tab.click("B1, blank")
  expect tab.is_visible("A1 and B1, opposite") and tab.count(css(".bead .linked")) == 0
}

test "a link stays on the board until both its cells bear it out" {
  tab = open_tab("/")
  choose(tab, "amber")
  tab.click("A1 and B1, unknown")
  choose(tab, "sky")
  expect tab.attribute(css(".pending .cord"), "d") == "M50 50Q100 50 150 50"
  tab.click("B1, blank")
  expect tab.count(css(".pending .thread")) == 1
  tab.click("B1, black")
  expect tab.count(css(".pending .thread")) == 0
}

test "a right click goes round the other way" {
  tab = open_tab("/")
  tab.right_click("B2, blank")
  choose(tab, "amber")
  tab.right_click("A1 and B1, unknown")
  expect tab.is_visible("B2, white") and tab.is_visible("A1 and B1, opposite")
}

test "the largest puzzle and the dialogs fit a small phone" {
  tab = open_tab("/?puzzle=18")
  tab.resize(340, 640)
  tab.click("Hint")
  expect not tab.overflows_horizontally(css("html"))
    and not tab.overflows_horizontally(css(".mirror-row"))
  tab.tap("F6, blank")
  expect tab.is_visible("F6, black")
  for name in ["Puzzles", "How to play"] {
    tab.click(name)
    expect not tab.overflows_horizontally(css("dialog"))
    tab.click("Close")
  }
}

// All six are on one line, inside their row and clear of each other, and none is cut short.
fn expect_commands_to_fit(tab: BrowserTab, width: Int, height: Int) {
  tab.resize(width, height)
  (row, commands) = (tab.bounding_box(css(".toolbar")), tab.bounding_boxes(css(".toolbar button")))
  expect commands.size == 6 and is_within(row, tab.bounding_box(css("html")))
  for at, box in commands {
    expect is_within(box, row) and box.y == row.y
    expect not commands[..at].any(earlier => earlier.overlaps(box))
  }

  expect not tab.overflows_horizontally(css("html, .toolbar button"))
}

// The layout changes only at a whole number of rems, so this tries both sides of each.
test "the commands fit their row at every width" {
  set_time_limit(2m)
  tab = if each(false, true) { phone_at("/?puzzle=18") } else { open_tab("/?puzzle=18") }
  expect_commands_to_fit(tab, 340, 800)
  for rems in 20..=88 {
    expect_commands_to_fit(tab, rems * 16, 800)
    expect_commands_to_fit(tab, rems * 16 + 15, 800)
  }
}

test "the commands fit a tablet's touch screen, and a phone's" {
  tab = phone_at("/?puzzle=1")
  for (width, height) in [
    (1180, 820), (1194, 834), (1366, 1024), (1920, 1080), (480, 800), (500, 800), (320, 640),
  ] {
    expect_commands_to_fit(tab, width, height)
  }
}

fn phone_at(address: Str) -> BrowserTab {
  tab = open_blank_tab()
  tab.add_touch_screen()
  tab.resize(360, 740)
  tab.visit(address)
  tab
}

// The masthead is among these, so the page hasn't been scrolled.
fn expect_on_first_screen(tab: BrowserTab, buttons: [Text]) {
  boxes = buttons.map(it => tab.bounding_box(it)) + tab.bounding_boxes(css(".link-button"))
  for box in boxes + tab.bounding_boxes(css(".masthead, .board")) {
    expect 0.0 <= box.x
      and box.x + box.width <= 360.0
      and 0.0 <= box.y
      and box.y + box.height <= 740.0
  }

  felt = tab.bounding_box(css(".felt"))
  expect tab.bounding_box(css(".board")).width == 360.0
  expect boxes.all(box => box.width >= 40.0 and box.height >= 32.0 and not box.overlaps(felt))
}

test "a phone shows the whole board, a mirror's link buttons and a trial's buttons at once" {
  set_time_limit(2m)
  tab = phone_at("/?puzzle=18")
  tab.tap("Suppose")
  tab.tap("Choose Lime mirror, 4 lies")
  expect tab.count(css(".link-button")) == 12
  expect_on_first_screen(tab, ["Drop it", "Keep it"])

  // An alarm moves no link button.
  places = tab.bounding_boxes(css(".link-button"))
  for two in ["A4 and D4", "B4 and C4", "B3 and C3"] { tab.tap("Link {two} as same") }

  expect tab.count(css(".notice.alarm")) == 1 and tab.bounding_boxes(css(".link-button")) == places
  expect_on_first_screen(tab, ["Drop it", "Keep it"])
}

fn is_within(inner: BoundingBox, outer: BoundingBox) -> Bool {
  outer.x <= inner.x
    and inner.x + inner.width <= outer.x + outer.width
    and outer.y <= inner.y
    and inner.y + inner.height <= outer.y + outer.height
}

test "a phone shows the whole of Saturday's button and name, and any mirror's links in a trial" {
  set_time_limit(2m)
  tab = phone_at("/")
  wait(24h * 5)
  tab.tap("Puzzles")
  tab.focus("Today's puzzle Fiendish 7×7")
  button = tab.bounding_box(css(".daily"))
  expect tab.bounding_boxes(css(".daily > *")).all(words => is_within(words, button))
  expect not tab.overflows_horizontally(css("dialog"))
  tab.tap("Today's puzzle Fiendish 7×7")
  wait_for_board(tab)

  name = css(".puzzle-name", text: "Daily 2027-03-06, Fiendish")
  expect is_within(tab.bounding_box(name), tab.bounding_box(css(".masthead")))
  expect not tab.overflows_horizontally(name) and not tab.overflows_horizontally(css("html"))
  expect not tab.bounding_box(name).overlaps(tab.bounding_box("How to play"))

  tab.tap("Suppose")
  for gem in Gem.all {
    tab.tap(css(".number-badge[data-gem={gem.name}]"))
    expect tab.is_visible("{gem.title} mirror")
    expect_on_first_screen(tab, ["Drop it", "Keep it"])
  }
}

test "a phone shows a hint's buttons too, and Rule it out" {
  set_time_limit(2m)
  tab = phone_at("/?puzzle=6")
  tab.tap("Walk me through it")
  while not tab.is_visible("Show me") { tab.tap("Do it for me") }

  expect_on_first_screen(tab, ["Do it for me", "Show me"])
  tab.tap("Show me")
  while tab.is_visible("Do it for me") {
    expect_on_first_screen(tab, ["Do it for me"])
    tab.tap("Do it for me")
  }

  expect_on_first_screen(tab, ["Rule it out", "Drop it", "Keep it"])
}

test "clicking about at random breaks nothing" {
  set_time_limit(2m)
  tab = open_tab("/?puzzle=6")
  tab.run_random_steps(80)
  expect tab.is_visible("One Honest Mirror")
}
