// Things that a player does, for the page tests.
import json
import test_tabs { BrowserTab, becomes_true, css, open_blank_tab }
import ./game { Marks }
import ./helpers { cell }
import ./progress { Progress, SavedGame }
import ./ties { Relation }

// Opens a puzzle that the player left with these marks.
pub fn open_with_marks(key: Str, marks: Marks) -> BrowserTab {
  tab = open_blank_tab()
  save_marks(tab, key, marks)
  tab.visit("/?puzzle={key}")
  tab
}

// A page that's open takes this as another tab's doing.
pub fn save_marks(tab: BrowserTab, key: Str, marks: Marks) {
  saved = Progress { games: [SavedGame { puzzle: key, marks }] }
  tab.store(:local, "progress", json.encode(saved))
}

pub fn wait_for_board(tab: BrowserTab) {
  expect becomes_true(10s, () => tab.count(css(".tile")) > 0)
}

pub fn open_todays_puzzle(tab: BrowserTab) {
  tab.click("Puzzles")
  tab.click(css(".daily"))
  wait_for_board(tab)
}

// Chooses a mirror by its number on the board.
pub fn choose(tab: BrowserTab, gem: Str) { tab.click(css(".number-badge[data-gem={gem}]")) }

// Presses a button on a mirror's card, as in `link(tab, "sky", "A3 and A4 as same")`.
pub fn link(tab: BrowserTab, gem: Str, how: Str) {
  if tab.count(css(".number-badge[data-gem={gem}][aria-pressed=true]")) == 0 { choose(tab, gem) }
  tab.click("Link {how}")
}

// The paths that a bead draws.
pub table sign(relation: Relation) -> Str {
  :same     => "M-8 -4H8M-8 4H8"
  :opposite => "M-8 -4H8M-8 4H8M4 -10L-4 10"
}

pub fn notice(tab: BrowserTab) -> Text { tab.texts(css(".notice h2, .notice p")).join(" | ") }

// What the trial's bar says, which is nothing if there's no trial.
pub fn supposed(tab: BrowserTab) -> Text { tab.texts(css(".trial-bar p")).join("") }

// Shades cells of Stairs by their keys, as in `shade_by_keys(tab, "B1 b, A2 w")`.
pub fn shade_by_keys(tab: BrowserTab, marks: Str) {
  for mark in marks.split_text(", ") { tab.press_in(css("#cell-{cell(mark[..2])}"), mark[3..]) }
}

// Fills in the pattern of Stairs, which helpers.tests shows.
pub fn shade_stairs(tab: BrowserTab) {
  for name in ["B1", "C1", "A2", "B2", "A3"] { tab.press_in("{name}, blank", "w") }

  for name in ["C2", "D2", "B3", "D3", "C4", "D4"] { tab.press_in("{name}, blank", "b") }
}

pub fn win_stairs(tab: BrowserTab) {
  shade_stairs(tab)
  choose(tab, "ruby")
  tab.click("This one is honest")
}

pub fn walk_to_the_end(tab: BrowserTab) {
  tab.click("Walk me through it")
  while tab.is_visible("Do it for me") { tab.click("Do it for me") }
}
