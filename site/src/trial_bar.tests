import test_tabs { css, open_tab }
import ./steps { link, notice, shade_by_keys, shade_stairs, supposed, win_stairs }

with test_tabs

test "a trial locks the sure marks, and is dropped whole, in one step to undo and redo" {
  tab = open_tab("/")
  tab.right_click("B2, blank")
  tab.press("s")
  expect supposed(tab) == "Shade or link what you suppose."
  tab.click("B2, white")
  expect tab.is_visible("B2, white")
  tab.click("B1, blank")
  tab.click("D2, blank")
  expect supposed(tab) == "B1 is supposed black."
  expect tab.is_visible("B1, black") and tab.is_visible("D2, black")

  tab.click("Drop it")
  expect supposed(tab) == "" and tab.is_visible("B2, white")
  expect tab.is_visible("B1, blank") and tab.is_visible("D2, blank")
  tab.click("Undo")
  expect supposed(tab) == "B1 is supposed black." and tab.is_visible("B2, white")
  expect tab.is_visible("B1, black") and tab.is_visible("D2, black")
  tab.click("Redo")
  expect supposed(tab) == "" and tab.is_visible("B1, blank") and tab.is_visible("D2, blank")
}

test "opening, each move and keeping are a step each" {
  tab = open_tab("/")
  tab.click("Suppose")
  link(tab, "amber", "A1 and B1 as same")
  tab.click("D4, blank")
  tab.click("Keep it")
  expect supposed(tab) == "" and tab.is_visible("D4, black") and tab.is_visible("A1 and B1, same")
  tab.click("Undo")
  expect supposed(tab) == "A1 and B1 are supposed the same." and tab.is_visible("D4, black")
  tab.click("Undo")
  expect supposed(tab) == "A1 and B1 are supposed the same." and tab.is_visible("D4, blank")
  tab.click("Undo")
  expect supposed(tab) == "Shade or link what you suppose."
  tab.click("Undo")
  expect supposed(tab) == "" and tab.is_disabled("Undo")
}

test "Suppose and its key do nothing in a trial, at an alarm or after a win" {
  tab = open_tab("/")
  expect tab.is_enabled("Suppose")
  match each(0..3) {
    0 => shade_by_keys(tab, "B1 s, B1 b")
    1 => link(tab, "lime", "B1 and D3 as same")
    else => win_stairs(tab)
  }

  before = supposed(tab)
  tab.press("s")
  expect tab.is_disabled("Suppose") and supposed(tab) == before
}

test "following links waits for a supposition, and is dropped with it" {
  tab = open_tab("/")
  link(tab, "lime", "A3 and B4 as opposite")
  tab.click("Suppose")
  tab.press("f")
  expect tab.is_disabled("Follow links") and tab.is_visible("A3, blank")
  tab.click("D4, blank")
  tab.click("Follow links")
  expect tab.count(css("#cell-8.white")) == 1 and supposed(tab) == "D4 is supposed black."
  tab.click("Drop it")
  expect tab.is_visible("A3, blank") and tab.is_visible("A3 and B4, opposite")
}

test "starting over ends a trial, even an empty one" {
  tab = open_tab("/")
  tab.click("Suppose")
  if each(false, true) { tab.click("B1, blank") }
  tab.click("Start over")
  expect supposed(tab) == "" and tab.is_visible("B1, blank") and tab.is_disabled("Start over")
  tab.click("Undo")
  expect tab.is_visible("Drop it")
}

test "a win ends a trial, and Undo goes back into it" {
  tab = open_tab("/")
  tab.click("Suppose")
  shade_stairs(tab)
  tab.click("It's Ruby")
  expect notice(tab).starts_with("Ruby is the honest mirror") and supposed(tab) == ""
  tab.click("Undo")
  expect supposed(tab) == "B1 is supposed white."
}
