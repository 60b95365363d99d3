import random
import test_tabs { BrowserTab, css, open_blank_tab, open_tab }
import ./gallery
import ./grid { Shade }
import ./steps {
  cell_labels, notice, open_with_save, own_shades, shade_by_keys, stored_progress, supposed,
  win_stairs,
}

with test_tabs

fn is_warning(tab: BrowserTab) -> Bool {
  tab.has_text(css("body"), "Your changes couldn't be saved on this device.")
}

fn solved_count(tab: BrowserTab) -> Text {
  tab.click("Puzzles")
  count = tab.texts(css(".solved-count")).join("")
  tab.click("Close")
  count
}

// B1 is saved, and C1 isn't.
fn after_a_failed_save() -> BrowserTab {
  tab = open_tab("/?puzzle=1")
  shade_by_keys(tab, "B1 w")
  tab.set_storage_full(true)
  shade_by_keys(tab, "C1 w")
  expect is_warning(tab)
  tab
}

fn shade_a1_in_another_tab(key: Str) {
  other = open_tab("/?puzzle={key}")
  other.right_click("A1, blank")
  other.close()
}

test "once there's room, a move saves its whole game, and keeps what another tab has saved" {
  tab = after_a_failed_save()
  tab.click("Dismiss")
  tab.set_storage_full(false)
  shade_a1_in_another_tab("18")
  shade_by_keys(tab, "D4 b")
  tab.reload()
  expect tab.is_visible("B1, white") and tab.is_visible("C1, white") and tab.is_visible("D4, black")
  tab.visit("/?puzzle=18")
  expect tab.is_visible("A1, white")
}

test "a win is saved after a failed save, and the warning goes until the next one" {
  tab = after_a_failed_save()
  tab.set_storage_full(false)
  shade_a1_in_another_tab("18")
  expect is_warning(tab)
  while tab.is_enabled("Hint") {
    tab.click("Hint")
    tab.click("Do it for me")
    expect not is_warning(tab)
  }

  tab.reload()
  expect notice(tab).starts_with("Ruby is the honest mirror")
  expect solved_count(tab) == "1 of 18 solved"
  tab.set_storage_full(true)
  tab.visit("/?puzzle=2")
  tab.click("A1, blank")
  expect is_warning(tab)
}

// The shades of each puzzle that has been played, by its number.
type Boards = Map<Int, List<Shade?>>

// What one tab has on its board, and the moves that it has had no room for.
data Player {
  number: Int,
  board: List<Shade?>,
  unsaved: Boards = Map(),
  is_board_ahead: Bool = false,
  is_warned: Bool = false,
}

fn givens(number: Int) -> List<Shade?> { gallery.exhibits[number - 1].puzzle().clues.givens }

fn stored_boards(tab: BrowserTab) -> Boards {
  games = stored_progress(tab).games
  Map.of(games, game => (game.puzzle.to_int() else panic("it's a picture"), game.marks.shades))
}

fn shows(tab: BrowserTab, board: [Shade?]) -> Bool {
  labels = cell_labels(tab)
  every cell, shade in board { labels[cell].contains(shade.map(it => it.name) else "blank") }
}

// One tab shades in black and the other in white, so it's plain whose move was kept.
test "every move is saved once there's room, and undoes nothing that another tab saved" {
  set_time_limit(2m)
  tabs = [open_tab("/?puzzle=1"), open_tab("/?puzzle=2")]
  var players = [Player { number: 1, board: givens(1) }, Player { number: 2, board: givens(2) }]
  var rng = random.new(each(0..8)), saved = Boards(), is_full = false
  for _ in 0..40 {
    actor = rng.below(2)
    tab = tabs[actor]
    var player = copy players[actor]
    match rng.below(12) {
      0..=2 => {
        is_full = not is_full
        for open in tabs { open.set_storage_full(is_full) }
      }
      3..=4 => {
        number = (player.number + rng.below(2)) % 3 + 1
        tab.click("Puzzles")
        tab.click("No. {number}")
        player.number = number
        player.board = player.unsaved.get(number) else saved.get(number) else givens(number)
        player.is_board_ahead = false
      }
      5 if not is_full => {
        tab.store(:local, "progress", none)
        saved.clear()
      }
      else => {
        cell = player.board.find(none) else continue
        tab.press_in(css("#cell-{cell}"), ["b", "w"][actor])
        player.board[cell] = Shade.all[actor]
        player.unsaved[player.number] = player.board
        player.is_board_ahead = is_full
        player.is_warned = is_full
        if not is_full {
          // The other tab's own moves in these puzzles give way, unless they're still on its board.
          edit other = players[1 - actor]
          for number, board in replace(edit player.unsaved, Map()) {
            saved[number] = board
            _ = other.unsaved.swap_remove(number)
            if other.number == number and not other.is_board_ahead { other.board = board }
          }
        }
      }
    }

    players[actor] = player
    expect stored_boards(tab) == saved
    for at, open in tabs {
      expect shows(open, players[at].board) and is_warning(open) == players[at].is_warned
    }
  }
}

test "a win and a game that there was no room for are saved by a move in another puzzle" {
  tab = open_tab("/?puzzle=1")
  tab.set_storage_full(true)
  win_stairs(tab)
  tab.click("Puzzles")
  tab.click("No. 2")
  tab.set_storage_full(false)
  is_overtaken = each(false, true)
  if is_overtaken { shade_by_keys(open_tab("/?puzzle=1"), "B1 w") }
  expect solved_count(tab) == "1 of 18 solved"
  tab.click("A1, blank")
  tab.visit("/?puzzle=1")
  expect tab.is_visible(if is_overtaken { "D4, blank" } else { "D4, black" })
  expect tab.is_visible("B1, white") and solved_count(tab) == "1 of 18 solved"
}

test "a move keeps what was saved while its tab wasn't listening" {
  tab = if each(false, true) { after_a_failed_save() } else { open_tab("/?puzzle=1") }
  tab.set_storage_full(false)
  theirs = `{"games":[{"puzzle":"18","marks":{"shades":["white"]}}],"solved":["2"]}`
  tab.store(:local, "progress", theirs, is_heard: false)
  shade_by_keys(tab, "D4 b")
  tab.reload()
  expect tab.is_visible("D4, black") and solved_count(tab) == "1 of 18 solved"
  tab.visit("/?puzzle=18")
  expect tab.is_visible("A1, white")
}

const b1_white = `"marks":{"shades":[null,"white"]}`

// No. 18 has A1 white, Nos. 2 and 3 are solved, and No. 1's game has these fields.
fn save_with(fields: Str) -> Text {
  `{"games":[{"puzzle":"18","marks":{"shades":["white"]}},{"puzzle":"1",`
    + fields
    + `}],"solved":["2","3"]}`
}

fn says_unread(tab: BrowserTab) -> Bool {
  tab.has_text(css("body"), "Your saved games couldn't be read")
}

test "a damaged trial costs only that trial, and a damaged game only that game" {
  (fields, b1) = each((b1_white + `,"trial":5`, "white"), (Text(`"marks":5`), "blank"))
  tab = open_with_save("/?puzzle=1", save_with(fields))
  expect tab.is_visible("B1, {b1}") and own_shades(tab) == if b1 == "white" { 1 } else { 0 }
  expect supposed(tab) == "" and not says_unread(tab)
  if each(false, true) {
    shade_by_keys(tab, "D4 b")
    tab.reload()
    expect tab.is_visible("B1, {b1}") and tab.is_visible("D4, black")
  }

  expect solved_count(tab) == "2 of 18 solved"
  tab.visit("/?puzzle=18")
  expect tab.is_visible("A1, white")
}

test "a save that was cut short is set aside, and the player is told until there's a new one" {
  sound = save_with(b1_white)
  cut = sound[..sound.size - 9]
  tab = open_with_save("/?puzzle=1", cut)
  expect own_shades(tab) == 0 and says_unread(tab)
  shade_by_keys(tab, "B1 w")
  tab.reload()
  expect tab.is_visible("B1, white") and not says_unread(tab)
  expect tab.stored(:local, "progress.unread") == cut
}

test "nothing is said of a sound save, or of none" {
  tab = open_with_save("/?puzzle=1", each(none, some(save_with(b1_white))))
  expect not says_unread(tab)
  shade_by_keys(tab, "D4 b")
  expect not says_unread(tab)
}

test "a save that's torn while the page is open is told of once, and the board is saved afresh" {
  tab = after_a_failed_save()
  tab.store(:local, "progress", "torn", is_heard: each(false, true))
  shade_by_keys(tab, "D4 b")
  tab.set_storage_full(false)
  shade_by_keys(tab, "C4 b")
  expect tab.count(css("[data-kind=warning]")) == 1 and says_unread(tab) and not is_warning(tab)
  tab.reload()
  expect own_shades(tab) == 4 and tab.stored(:local, "progress.unread") == "torn"
}
