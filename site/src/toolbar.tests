import test_tabs { BrowserTab, css, open_tab }
import ./steps { is_within, link_on_card, notice, open_by_touch, win_stairs }

with test_tabs

test "following links shades along a chain, as one step to undo" {
  tab = open_tab("/")
  expect tab.is_disabled("Follow links") and tab.is_disabled("Undo")
  link_on_card(tab, "lime", "A3 and B4 as opposite")
  link_on_card(tab, "amber", "A3 and B3 as opposite")
  tab.click("Follow links")
  expect tab.is_visible("A3, white")
    and tab.is_visible("B3, black")
    and tab.is_disabled("Follow links")
  tab.click("Undo")
  expect tab.is_visible("A3, blank") and tab.is_visible("B3, blank")
  expect tab.is_visible("A3 and B3, opposite")
  tab.click("Redo")
  expect tab.is_visible("B3, black") and tab.is_disabled("Redo")
}

test "a click that changes nothing leaves nothing to undo" {
  tab = open_tab("/")
  tab.click("A1, white, given")
  tab.press("f")
  expect tab.is_disabled("Undo") and tab.is_disabled("Start over")
}

test "starting over clears every mark, and can be undone" {
  tab = open_tab("/")
  tab.click("B2, blank")
  link_on_card(tab, "amber", "A1 and B1 as same")
  tab.click("This one is honest")
  tab.click("Start over")
  expect tab.is_visible("B2, blank") and tab.is_visible("A1 and B1, unknown")
  expect tab.texts(css(".number-badge")) == ["?", "?", "5", "1"]
  tab.press("ctrl+z")
  expect tab.is_visible("B2, black") and tab.is_visible("A1 and B1, same")
}

test "keys go round the mirrors, and Escape lets go" {
  tab = open_tab("/")
  tab.press("shift+m")
  expect tab.is_visible("Sky mirror")
  tab.press("m")
  expect tab.is_visible("Ruby mirror")
  tab.press("escape")
  expect not tab.is_visible("Ruby mirror")
}

test "a stray click can't spoil a game that's won" {
  tab = open_tab("/")
  win_stairs(tab)
  tab.click("B2, white")
  expect notice(tab).starts_with("Ruby is the honest mirror")
}

// All six are on one line, inside their row and clear of each other, and none is cut short.
fn expect_commands_to_fit(tab: BrowserTab, width: Int, height: Int) {
  tab.resize(width, height)
  (row, buttons) = (tab.bounding_box(css(".toolbar")), tab.bounding_boxes(css(".toolbar button")))
  expect buttons.size == 6 and is_within(row, tab.bounding_box(css("html")))
  for at, box in buttons {
    expect is_within(box, row) and box.y == row.y
    expect not buttons[..at].any(earlier => earlier.overlaps(box))
  }

  expect not tab.overflows_horizontally(css("html, .toolbar button"))
}

// The layout changes only at a whole number of rems, so this tries both sides of each.
test "the commands fit their row at every width" {
  set_time_limit(2m)
  address = "/?puzzle=18"
  tab = if each(false, true) { open_by_touch(address, 360, 740) } else { open_tab(address) }
  expect_commands_to_fit(tab, 340, 800)
  for rems in 20..=88 {
    expect_commands_to_fit(tab, rems * 16, 800)
    expect_commands_to_fit(tab, rems * 16 + 15, 800)
  }
}

test "the commands fit a tablet's touch screen, and a phone's" {
  tab = open_by_touch("/?puzzle=1", 360, 740)
  for (width, height) in [
    (1180, 820), (1194, 834), (1366, 1024), (1920, 1080), (480, 800), (500, 800), (320, 640),
  ] {
    expect_commands_to_fit(tab, width, height)
  }
}

// The row is the page's width less its margins, until it moves into the sidebar at 896.
test "the worded commands lose their icons only where the row is short" {
  set_time_limit(2m)
  by_touch = each(false, true)
  tab = if by_touch { open_by_touch("/", 360, 740) } else { open_tab("/") }
  for (width, with_mouse, with_finger) in [
    (479, false, false),
    (480, true, false),
    (519, true, false),
    (520, true, true),
    (895, true, true),
    (896, false, false),
    (1151, false, false),
    (1152, true, false),
  ] {
    tab.resize(width, 1200)
    icons = tab.bounding_boxes(css(".toolbar svg")).count(box => box.width > 0.0)
    has_all = if by_touch { with_finger } else { with_mouse }
    expect icons == if has_all { 6 } else { 3 }
  }
}
