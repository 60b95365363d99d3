import test_tabs { css, open_tab }
import ./steps { link, notice, win_stairs }

with test_tabs

test "following links shades along a chain, as one step to undo" {
  tab = open_tab("/")
  expect tab.is_disabled("Follow links") and tab.is_disabled("Undo")
  link(tab, "lime", "A3 and B4 as opposite")
  link(tab, "amber", "A3 and B3 as opposite")
  tab.click("Follow links")
  expect tab.is_visible("A3, white")
    and tab.is_visible("B3, black")
    and tab.is_disabled("Follow links")
  tab.click("Undo")
  expect tab.is_visible("A3, blank") and tab.is_visible("B3, blank")
  expect tab.is_visible("A3 and B3, opposite")
  tab.click("Redo")
  expect tab.is_visible("B3, black") and tab.is_disabled("Redo")
}

test "a click that changes nothing leaves nothing to undo" {
  tab = open_tab("/")
  tab.click("A1, white, given")
  tab.press("f")
  expect tab.is_disabled("Undo") and tab.is_disabled("Start over")
}

test "starting over clears every mark, and can be undone" {
  tab = open_tab("/")
  tab.click("B2, blank")
  link(tab, "amber", "A1 and B1 as same")
  tab.click("This one is honest")
  tab.click("Start over")
  expect tab.is_visible("B2, blank") and tab.is_visible("A1 and B1, unknown")
  expect tab.texts(css(".number-badge")) == ["?", "?", "5", "1"]
  tab.press("ctrl+z")
  expect tab.is_visible("B2, black") and tab.is_visible("A1 and B1, same")
}

test "keys go round the mirrors, and Escape lets go" {
  tab = open_tab("/")
  tab.press("shift+m")
  expect tab.is_visible("Sky mirror")
  tab.press("m")
  expect tab.is_visible("Ruby mirror")
  tab.press("escape")
  expect not tab.is_visible("Ruby mirror")
}

test "a stray click can't spoil a game that's won" {
  tab = open_tab("/")
  win_stairs(tab)
  tab.click("B2, white")
  expect notice(tab).starts_with("Ruby is the honest mirror")
}
