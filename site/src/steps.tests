// Things that a player does and sees, for the page tests.
import json
import test_tabs { BoundingBox, BrowserTab, becomes_true, css, open_blank_tab, open_tab }
import ./game { Game, Marks, Move }
import ./gems
import ./grid { cell_name }
import ./helpers { cell, stairs_pattern }
import ./layout
import ./progress { Progress, SavedGame }
import ./puzzle { Puzzle }
import ./ties { Relation }
import ./words

pub fn stored_progress(tab: BrowserTab) -> Progress {
  json.decode<Progress>(tab.stored(:local, "progress") else "\{}")
}

// A page that's open takes this as another tab's doing.
pub fn store_progress(tab: BrowserTab, saved: Progress) {
  tab.store(:local, "progress", json.encode(saved))
}

fn just_one_game(key: Str, marks: Marks) -> Progress {
  Progress { games: [SavedGame { puzzle: key, marks }] }
}

pub fn save_marks(tab: BrowserTab, key: Str, marks: Marks) {
  store_progress(tab, just_one_game(key, marks))
}

// Opens the page in a browser whose storage already holds this text.
pub fn open_with_save(address: Str, text: Str?) -> BrowserTab {
  tab = open_blank_tab()
  tab.store(:local, "progress", text)
  tab.visit(address)
  tab
}

// Opens a puzzle that the player left with these marks.
pub fn open_with_marks(key: Str, marks: Marks) -> BrowserTab {
  open_with_save("/?puzzle={key}", json.encode(just_one_game(key, marks)))
}

pub fn open_by_touch(address: Str, width: Int, height: Int) -> BrowserTab {
  tab = open_blank_tab()
  tab.add_touch_screen()
  tab.resize(width, height)
  tab.visit(address)
  tab
}

// B1 is saved, and C1 isn't.
pub fn after_a_failed_save() -> BrowserTab {
  tab = open_tab("/?puzzle=1")
  shade_by_keys(tab, "B1 w")
  tab.set_storage_full(true)
  shade_by_keys(tab, "C1 w")
  expect is_warning(tab)
  tab
}

pub fn wait_for_board(tab: BrowserTab) {
  expect becomes_true(10s, () => tab.count(css(".tile")) > 0)
}

// Chooses a mirror by its number on the board.
pub fn choose(tab: BrowserTab, gem: Str) { tab.click(css(".number-badge[data-gem={gem}]")) }

// Chooses a mirror, unless it's chosen already.
pub fn open_card(tab: BrowserTab, gem: Str) {
  if tab.count(css(".number-badge[data-gem={gem}][aria-pressed=true]")) == 0 { choose(tab, gem) }
}

// Presses a button on a mirror's card, as in `link_on_card(tab, "sky", "A3 and A4 as same")`.
pub fn link_on_card(tab: BrowserTab, gem: Str, how: Str) {
  open_card(tab, gem)
  tab.click("Link {how}")
}

// Shades cells of Stairs by their keys, as in `shade_by_keys(tab, "B1 b, A2 w")`.
pub fn shade_by_keys(tab: BrowserTab, marks: Str) {
  for mark in marks.split_text(", ") { tab.press_in(css("#cell-{cell(mark[..2])}"), mark[3..]) }
}

// Makes the move on the page, and in `game`, which is what the page has on its board.
pub fn make_move(tab: BrowserTab, edit game: Game, move: Move) {
  clues = game.puzzle.clues
  match move {
    :shade(at, shade) =>
      tab.press_in(css("#cell-{at}"), shade.map(it => it.name[..1]) else "backspace")
    // A button that's pressed again rubs its mark out.
    :link(pair, relation) => if relation != game.link_on(pair) {
      (at, _) = clues.pair_between(pair.front, pair.back) else panic("it's a mirrored pair")
      pressed = relation else game.link_on(pair) else panic("they aren't both none")
      link_on_card(tab, gems.gem(at).name, "{words.pair_name(pair, clues.side)} as {pressed.name}")
    }
    :trust(at) => if at != game.marks.trusted {
      pressed = at else game.marks.trusted else panic("they aren't both none")
      open_card(tab, gems.gem(pressed).name)
      tab.click("This one is honest")
    }
  }

  game.play(move)
}

// Fills in the pattern of Stairs, which helpers.tests shows.
pub fn shade_stairs(tab: BrowserTab) {
  for move in stairs_pattern() {
    :shade(at, some(shade)) = move else panic("a pattern has only shades")
    tab.press_in("{cell_name(at, 4)}, blank", shade.name[..1])
  }
}

pub fn win_stairs(tab: BrowserTab) {
  shade_stairs(tab)
  choose(tab, "ruby")
  tab.click("This one is honest")
}

pub fn walk_to_the_end(tab: BrowserTab) {
  tab.click("Walk me through it")
  while tab.is_visible("Do it for me") { tab.click("Do it for me") }
}

pub fn notice(tab: BrowserTab) -> Text { tab.texts(css(".notice h2, .notice p")).join(" | ") }

// What the trial's bar says, which is nothing if there's no trial.
pub fn supposed(tab: BrowserTab) -> Text { tab.texts(css(".trial-bar p")).join("") }

// What a screen reader says of each cell, such as "A1, white, given".
pub fn cell_labels(tab: BrowserTab) -> List<Text> {
  count = tab.count(css(".tile"))
  expect count > 0
  List.filled_by(count, at => tab.name_of(css("#cell-{at}")))
}

// How many cells are shaded, apart from the givens.
pub fn own_shades(tab: BrowserTab) -> Int { tab.count(css(".tile:is(.black, .white):not(.given)")) }

pub fn solved_count(tab: BrowserTab) -> Text {
  tab.click("Puzzles")
  count = tab.texts(css(".solved-count")).join("")
  tab.click("Close")
  count
}

pub fn is_warning(tab: BrowserTab) -> Bool {
  tab.has_text(css("body"), "Your changes couldn't be saved on this device.")
}

// The board has this puzzle's givens, glass and numbers, and nothing else is shaded.
pub fn expect_board(tab: BrowserTab, puzzle: Puzzle) {
  wait_for_board(tab)
  clues = puzzle.clues
  labels = cell_labels(tab)
  expect labels.size == clues.givens.size
  for at, given in clues.givens {
    state = given.map(shade => "{shade.name}, given") else "blank"
    expect labels[at] == "{cell_name(at, clues.side)}, {state}"
  }

  faces = clues.mirrors.map(clue => clue.number.map(number => "{number}") else "?")
  expect tab.texts(css(".number-badge")) == faces
  for at, clue in clues.mirrors {
    pane = css(".glass[data-gem={gems.gem(at).name}] .pane")
    expect tab.attribute(pane, "d") == layout.glass_path(clue.mirror)
  }
}

// The paths that a bead draws.
pub table sign(relation: Relation) -> Str {
  :same     => "M-8 -4H8M-8 4H8"
  :opposite => "M-8 -4H8M-8 4H8M4 -10L-4 10"
}

pub fn is_within(inner: BoundingBox, outer: BoundingBox) -> Bool {
  outer.x <= inner.x
    and inner.x + inner.width <= outer.x + outer.width
    and outer.y <= inner.y
    and inner.y + inner.height <= outer.y + outer.height
}
