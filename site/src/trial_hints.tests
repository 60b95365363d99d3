// Hints while a trial is open, and as it opens and ends.
import test_tabs { BrowserTab, css, open_tab }
import ./steps { cell_labels, notice, shade_by_keys, supposed }

with test_tabs

test "in a trial, a hint says when there's no supposition, or an alarm is showing" {
  tab = open_tab("/")
  shade_by_keys(tab, "B1 s, B1 h")
  expect notice(tab).starts_with("There's no supposition yet")
    and not tab.is_visible("Do it for me")
  shade_by_keys(tab, "B1 b, A2 w")
  expect notice(tab).starts_with("No honest mirror is left")
  tab.click("Hint")
  expect notice(tab)
    .starts_with("An alarm is showing | No honest mirror is left. There's no next step")
  expect tab.is_visible("Rule it out") and not tab.is_visible("Do it for me")
}

fn take_hints(tab: BrowserTab) {
  tab.click("Hint")
  while tab.is_visible("Do it for me") {
    expect not notice(tab).starts_with("A slip") and not notice(tab).starts_with("Suppose…")
    tab.click("Do it for me")
    tab.press("h")
  }
}

test "hints follow a wrong supposition with trial marks, and find the slip once it's kept" {
  tab = open_tab("/?puzzle=6")
  tab.click("Suppose")
  tab.right_click("B1, blank")
  take_hints(tab)
  expect notice(tab).starts_with("No plain step is left")
    and tab.is_visible("A2, black, trial mark")
  cells = cell_labels(tab)
  expect cells.all(it => ["blank", "given", "trial mark"].any(end => it.ends_with(end)))
  expect tab.count(css(".pending .bead")) == tab.count(css(".pending .bead .diamond"))

  tab.reload()
  tab.click("Puzzles")
  tab.click("No. 1")
  tab.back()
  expect cell_labels(tab) == cells and supposed(tab) == "B1 is supposed white."
  tab.click("Keep it")
  expect cell_labels(tab) == cells.map(it => it.replace(", trial mark", ""))
  tab.click("Hint")
  expect notice(tab).starts_with("A slip")
}

test "hints follow a right supposition to a win, which ends the trial" {
  tab = open_tab("/")
  shade_by_keys(tab, "B1 s, B1 w")
  take_hints(tab)
  expect notice(tab).starts_with("Ruby is the honest mirror") and supposed(tab) == ""
  expect tab.count(css(".diamond")) == 0 and tab.is_visible("B1, white")
  tab.click("Puzzles")
  expect tab.is_visible("Stairs")
}

// Kept, the wrong supposition is still on the board, and its hint would make a wrong sure mark.
test "a trial's hint goes when the trial is kept, here or in another tab" {
  tab = open_tab("/")
  shade_by_keys(tab, "B1 s, B1 b, B1 h")
  expect notice(tab).starts_with("Only Ruby can be honest")
  keeper = if each(false, true) { open_tab("/") } else { tab }
  keeper.click("Keep it")
  expect notice(tab).starts_with("Find the honest mirror")
}

test "a hint from before a trial doesn't make its supposition" {
  tab = open_tab("/")
  is_walking = each(false, true)
  tab.click(if is_walking { "Walk me through it" } else { "Hint" })
  tab.click("Suppose")
  expect not tab.is_visible("Do it for me")
  tab.click("Drop it")
  expect tab.is_visible("Do it for me") == is_walking
}
