import test_tabs { BrowserTab, css, open_tab }
import ./steps { choose, link_on_card, notice, shade_by_keys, shade_stairs, supposed, win_stairs }

with test_tabs

fn expect_b1_and_d2_to_be_tried(tab: BrowserTab) {
  expect tab.is_visible("B1, black, trial mark") and tab.is_visible("D2, black, trial mark")
  expect tab.count(css(":is(#cell-1, #cell-7).black .diamond")) == 2
  expect tab.count(css(".diamond")) == 2 and tab.is_visible("B2, white")
}

test "a trial locks the sure marks, and is dropped whole, in one step to undo and redo" {
  tab = open_tab("/")
  tab.right_click("B2, blank")
  tab.press("s")
  expect supposed(tab) == "Shade or link what you suppose."
  tab.click("B2, white")
  expect tab.is_visible("B2, white")
  tab.click("B1, blank")
  tab.click("D2, blank")
  expect supposed(tab) == "B1 is supposed black."
  expect_b1_and_d2_to_be_tried(tab)

  tab.click("Drop it")
  expect supposed(tab) == "" and tab.is_visible("B2, white")
  expect tab.is_visible("B1, blank") and tab.is_visible("D2, blank")
  tab.click("Undo")
  expect supposed(tab) == "B1 is supposed black." and tab.is_visible("B2, white")
  expect_b1_and_d2_to_be_tried(tab)
  tab.click("Redo")
  expect supposed(tab) == "" and tab.is_visible("B1, blank") and tab.is_visible("D2, blank")
}

test "opening, each move and keeping are a step each" {
  tab = open_tab("/")
  tab.click("Suppose")
  link_on_card(tab, "amber", "A1 and B1 as same")
  tab.click("D4, blank")
  tab.click("Keep it")
  expect supposed(tab) == "" and tab.is_visible("D4, black") and tab.is_visible("A1 and B1, same")
  tab.click("Undo")
  expect supposed(tab) == "A1 and B1 are supposed the same."
  expect tab.is_visible("D4, black, trial mark")
  tab.click("Undo")
  expect supposed(tab) == "A1 and B1 are supposed the same." and tab.is_visible("D4, blank")
  tab.click("Undo")
  expect supposed(tab) == "Shade or link what you suppose."
  tab.click("Undo")
  expect supposed(tab) == "" and tab.is_disabled("Undo")
}

test "Suppose and its key do nothing in a trial, at an alarm or after a win" {
  tab = open_tab("/")
  expect tab.is_enabled("Suppose")
  match each(0..3) {
    0 => shade_by_keys(tab, "B1 s, B1 b")
    1 => link_on_card(tab, "lime", "B1 and D3 as same")
    else => win_stairs(tab)
  }

  before = supposed(tab)
  tab.press("s")
  expect tab.is_disabled("Suppose") and supposed(tab) == before
}

test "following links waits for a supposition, and is dropped with it" {
  tab = open_tab("/")
  link_on_card(tab, "lime", "A3 and B4 as opposite")
  tab.click("Suppose")
  tab.press("f")
  expect tab.is_disabled("Follow links") and tab.is_visible("A3, blank")
  tab.click("D4, blank")
  tab.click("Follow links")
  expect tab.is_visible("A3, white, trial mark") and supposed(tab) == "D4 is supposed black."
  tab.click("Drop it")
  expect tab.is_visible("A3, blank") and tab.is_visible("A3 and B4, opposite")
}

test "starting over ends a trial, even an empty one" {
  tab = open_tab("/")
  tab.click("Suppose")
  if each(false, true) { tab.click("B1, blank") }
  tab.click("Start over")
  expect supposed(tab) == "" and tab.is_visible("B1, blank") and tab.is_disabled("Start over")
  tab.click("Undo")
  expect tab.is_visible("Drop it")
}

test "a win ends a trial, and Undo goes back into it" {
  tab = open_tab("/")
  tab.click("Suppose")
  shade_stairs(tab)
  tab.click("It's Ruby")
  expect notice(tab).starts_with("Ruby is the honest mirror") and supposed(tab) == ""
  expect tab.count(css(".diamond")) == 0
  tab.click("Undo")
  expect supposed(tab) == "B1 is supposed white."
}

test "a trial link or shade is told from a sure one, on its bead and on the card" {
  tab = open_tab("/")
  link_on_card(tab, "amber", "A1 and B1 as same")
  shade_by_keys(tab, "B2 w, B2 s, B3 b")
  tab.click("Link A2 and B2 as same")
  expect tab.is_visible("A1 and B1, same") and tab.is_visible("A2 and B2, same, trial mark")
  expect tab.name_of(css(".bead:has(.diamond)")) == "A2 and B2, same, trial mark"
  expect tab.name_of(css(".link-button.diamond")) == "Link A2 and B2 as same, trial mark"
  expect tab.texts(css(".swatch.diamond")) == ["B3 black, trial mark"]
  expect tab.is_disabled("Link A1 and B1 as same") and tab.is_disabled("Link A1 and B1 as opposite")
  tab.click("A1 and B1, same")
  expect tab.is_visible("A1 and B1, same")
  expect tab.texts(css(".standing"))
    == ["It could be the honest one. No lie so far, with 1 of 3 pairs unknown."]

  choose(tab, "sky")
  expect tab.count(css(".pending .bead")) == 2
  expect tab.attribute(css(".pending .bead:has(.diamond)"), "transform")
    == "translate(100 150) scale(0.72)"
  tab.click("Keep it")
  expect tab.count(css(".diamond")) == 0 and tab.count(css(".pending .bead")) == 2
}

test "naming waits for a supposition, and is then a trial mark" {
  tab = open_tab("/")
  tab.click("Suppose")
  choose(tab, "ruby")
  expect tab.is_disabled("This one is honest")
  tab.click("D4, blank")
  tab.click("This one is honest")
  label = "Ruby mirror, no number, named honest, trial mark"
  expect tab.name_of(css(".number-badge:has(.diamond)")) == label
  expect tab.name_of(css(".mirror-button:has(.diamond)")) == "Choose {label}"
  expect tab.is_enabled("This one is honest, trial mark")
  tab.click("Keep it")
  tab.click("Suppose")
  tab.click("C4, blank")
  expect tab.is_disabled("This one is honest") and tab.count(css(".number-badge .diamond")) == 0
}

test "a whole pattern that's sure leaves the suspects waiting in a trial" {
  tab = open_tab("/")
  shade_stairs(tab)
  tab.click("Suppose")
  expect tab.is_disabled("It's Ruby")
  link_on_card(tab, "amber", "A1 and B1 as same")
  expect tab.is_enabled("It's Ruby")
}

test "a supposition that breaks a rule is ruled out once an alarm shows" {
  tab = open_tab("/")
  shade_by_keys(tab, "B1 s, B1 b")
  expect notice(tab).starts_with("Find the honest mirror") and not tab.is_visible("Rule it out")
  shade_by_keys(tab, "A2 w")
  expect notice(tab)
    == "No honest mirror is left | Your marks have every mirror lying, but one never does. | Your "
      + "supposition breaks a rule without any other trial mark, so you can rule it out."
  tab.click("Rule it out")
  expect tab.is_visible("B1, white") and tab.is_visible("A2, blank") and supposed(tab) == ""
  tab.click("Undo")
  expect supposed(tab) == "B1 is supposed black." and tab.is_visible("A2, white, trial mark")
}

test "a supposition isn't ruled out for another mark's fault, and changing it clears the others" {
  tab = open_tab("/")
  shade_by_keys(tab, "B1 s, B1 w, A2 b, B2 w")
  expect notice(tab)
    == "No honest mirror is left | Your marks have every mirror lying, but one never does. | Another "
      + "trial mark may be to blame, so your supposition can't be ruled out."
  expect not tab.is_visible("Rule it out")
  shade_by_keys(tab, "B1 b")
  expect supposed(tab) == "B1 is supposed black."
  expect tab.is_visible("A2, blank") and tab.is_visible("B2, blank")
}

test "ruling out can win the game" {
  tab = open_tab("/")
  shade_stairs(tab)
  shade_by_keys(tab, "D4 backspace")
  link_on_card(tab, "ruby", "B1 and A2 as same")
  tab.click("This one is honest")
  shade_by_keys(tab, "D4 s, D4 w")
  tab.click("Rule it out")
  expect notice(tab).starts_with("Ruby is the honest mirror") and tab.count(css(".bead")) == 0
  tab.click("Puzzles")
  expect tab.is_visible("Stairs")
}

fn blame(tab: BrowserTab) -> Text { tab.texts(css(".notice .aside")).join("") }

test "a mirror that was named before the trial is blamed, with another mark only if there is one" {
  tab = open_tab("/")
  choose(tab, "amber")
  tab.click("This one is honest")
  tab.click("Suppose")
  link_on_card(tab, "amber", "A3 and B3 as opposite")
  has_other = each(false, true)
  if has_other { shade_by_keys(tab, "D4 b") }
  expect notice(tab).starts_with("Amber isn't honest")
  if each(false, true) { tab.click("Hint") }
  culprit = if has_other { "The name or another trial mark" } else { "The name" }
  expect blame(tab)
    == "You named that mirror before the trial. {culprit} may be to blame, so your supposition can't be ruled out."
  expect notice(tab).contains("trial mark") == has_other and not tab.is_visible("Rule it out")
}

test "another trial mark is no longer blamed once it's undone or rubbed out" {
  tab = open_tab("/")
  choose(tab, "amber")
  tab.click("This one is honest")
  tab.click("Suppose")
  link_on_card(tab, "amber", "A3 and B3 as opposite")
  shade_by_keys(tab, "D4 b")
  expect blame(tab).contains("The name or another trial mark may be to blame")
  if each(false, true) { tab.click("Undo") } else { shade_by_keys(tab, "D4 backspace") }
  expect blame(tab).contains("The name may be to blame")
}

test "only another trial mark is blamed for any other alarm, or for a name given in the trial" {
  tab = open_tab("/")
  tab.click("Suppose")
  if each(false, true) {
    shade_by_keys(tab, "D4 b, B1 b, A2 w")
  } else {
    link_on_card(tab, "amber", "A3 and B3 as opposite")
    tab.click("This one is honest")
  }

  expect blame(tab) == "Another trial mark may be to blame, so your supposition can't be ruled out."
}
