import test_tabs { BrowserTab, css, open_tab }
import ./steps { notice, shade_by_keys }

with test_tabs

fn is_warning(tab: BrowserTab) -> Bool {
  tab.has_text(css("body"), "Your changes couldn't be saved on this device.")
}

fn solved_count(tab: BrowserTab) -> Text {
  tab.click("Puzzles")
  count = tab.texts(css(".solved-count")).join("")
  tab.click("Close")
  count
}

// B1 is saved, and C1 isn't.
fn after_a_failed_save() -> BrowserTab {
  tab = open_tab("/?puzzle=1")
  shade_by_keys(tab, "B1 w")
  tab.set_storage_full(true)
  shade_by_keys(tab, "C1 w")
  expect is_warning(tab)
  tab
}

fn shade_a1_in_another_tab(key: Str) {
  other = open_tab("/?puzzle={key}")
  other.right_click("A1, blank")
  other.close()
}

test "once there's room, a move saves its whole game, and keeps what another tab has saved" {
  tab = after_a_failed_save()
  tab.click("Dismiss")
  tab.set_storage_full(false)
  shade_a1_in_another_tab("18")
  shade_by_keys(tab, "D4 b")
  tab.reload()
  expect tab.is_visible("B1, white") and tab.is_visible("C1, white") and tab.is_visible("D4, black")
  tab.visit("/?puzzle=18")
  expect tab.is_visible("A1, white")
}

test "a win is saved after a failed save, and the warning goes until the next one" {
  tab = after_a_failed_save()
  tab.set_storage_full(false)
  shade_a1_in_another_tab("18")
  expect is_warning(tab)
  while tab.is_enabled("Hint") {
    tab.click("Hint")
    tab.click("Do it for me")
    expect not is_warning(tab)
  }

  tab.reload()
  expect notice(tab).starts_with("Ruby is the honest mirror")
  expect solved_count(tab) == "1 of 18 solved"
  tab.set_storage_full(true)
  tab.visit("/?puzzle=2")
  tab.click("A1, blank")
  expect is_warning(tab)
}
