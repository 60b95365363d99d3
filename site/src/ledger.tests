// Saving while the storage is full, and once it has room again.
import random
import test_tabs { BrowserTab, css, open_tab }
import ./gallery
import ./grid { Shade }
import ./steps {
  after_a_failed_save, cell_labels, is_warning, notice, own_shades, shade_by_keys, solved_count,
  stored_progress, supposed, win_stairs,
}

with test_tabs

// This goes by way of Puzzles, since a reload would lose what's unsaved.
fn change_to(tab: BrowserTab, number: Int) {
  tab.click("Puzzles")
  tab.click(css(".exhibits li:nth-child({number}) a"))
}

fn shade_a1_in_another_tab(key: Str) {
  other = open_tab("/?puzzle={key}")
  other.right_click("A1, blank")
  other.close()
}

test "once there's room, a move saves its whole game, and keeps what another tab has saved" {
  tab = after_a_failed_save()
  tab.click("Dismiss")
  tab.set_storage_full(false)
  shade_a1_in_another_tab("18")
  shade_by_keys(tab, "D4 b")
  tab.reload()
  expect tab.is_visible("B1, white") and tab.is_visible("C1, white") and tab.is_visible("D4, black")
  tab.visit("/?puzzle=18")
  expect tab.is_visible("A1, white")
}

test "a win is saved after a failed save, and the warning goes until the next one" {
  tab = after_a_failed_save()
  tab.set_storage_full(false)
  shade_a1_in_another_tab("18")
  expect is_warning(tab)
  while tab.is_enabled("Hint") {
    tab.click("Hint")
    tab.click("Do it for me")
    expect not is_warning(tab)
  }

  tab.reload()
  expect notice(tab).starts_with("Ruby is the honest mirror")
  expect solved_count(tab) == "1 of 18 solved"
  tab.set_storage_full(true)
  tab.visit("/?puzzle=2")
  tab.click("A1, blank")
  expect is_warning(tab)
}

test "a win and a game that there was no room for are saved by a move in another puzzle" {
  tab = open_tab("/?puzzle=1")
  tab.set_storage_full(true)
  win_stairs(tab)
  change_to(tab, 2)
  tab.set_storage_full(false)
  is_overtaken = each(false, true)
  if is_overtaken { shade_by_keys(open_tab("/?puzzle=1"), "B1 w") }
  expect solved_count(tab) == "1 of 18 solved"
  tab.click("A1, blank")
  tab.visit("/?puzzle=1")
  expect tab.is_visible(if is_overtaken { "D4, blank" } else { "D4, black" })
  expect tab.is_visible("B1, white") and solved_count(tab) == "1 of 18 solved"
}

test "a move keeps what was saved while its tab wasn't listening" {
  tab = if each(false, true) { after_a_failed_save() } else { open_tab("/?puzzle=1") }
  tab.set_storage_full(false)
  theirs = `{"games":[{"puzzle":"18","marks":{"shades":["white"]}}],"solved":["2"]}`
  tab.store(:local, "progress", theirs, is_heard: false)
  shade_by_keys(tab, "D4 b")
  tab.reload()
  expect tab.is_visible("D4, black") and solved_count(tab) == "1 of 18 solved"
  tab.visit("/?puzzle=18")
  expect tab.is_visible("A1, white")
}

fn expect_cells(tab: BrowserTab, labels: [Text]) {
  for label in labels { expect tab.is_visible(label) }
}

// The second tab has never seen the first's C1.
fn shade_d4_in_a_second_tab() -> BrowserTab {
  second = open_tab("/?puzzle=1")
  expect_cells(second, ["B1, white", "C1, blank"])
  shade_by_keys(second, "D4 b")
  second
}

test "a board keeps its unsaved moves, and its next move replaces another tab's game" {
  first = after_a_failed_save()
  first.set_storage_full(false)
  second = shade_d4_in_a_second_tab()
  expect_cells(first, ["B1, white", "C1, white", "D4, blank"])
  expect is_warning(first)
  shade_by_keys(first, "A2 w")
  expect not is_warning(first)
  for tab in [first, second] {
    expect_cells(tab, ["B1, white", "C1, white", "A2, white", "D4, blank"])
  }
}

test "unsaved moves give way to another tab's game if their puzzle is left, before or after" {
  first = after_a_failed_save()
  leaves_before = each(true, false)
  if leaves_before { change_to(first, 2) }
  first.set_storage_full(false)
  _ = shade_d4_in_a_second_tab()
  if not leaves_before { change_to(first, 2) }
  change_to(first, 1)
  expect_cells(first, ["B1, white", "D4, black", "C1, blank"])
}

test "a trial that there was no room for is saved by a move in another puzzle" {
  tab = open_tab("/?puzzle=1")
  tab.set_storage_full(true)
  shade_by_keys(tab, "B1 w")
  tab.click("Suppose")
  shade_by_keys(tab, "D4 b")
  change_to(tab, 2)
  tab.set_storage_full(false)
  shade_a1_in_another_tab("18")
  tab.click("A1, blank")
  tab.reload()
  expect tab.is_visible("A1, black")
  change_to(tab, 1)
  expect supposed(tab) == "D4 is supposed black."
  tab.click("Drop it")
  expect tab.is_visible("B1, white") and own_shades(tab) == 1
  change_to(tab, 18)
  expect tab.is_visible("A1, white")
}

// The shades of each puzzle that has been played, by its number.
type Boards = Map<Int, List<Shade?>>

// What one tab has on its board, and the moves that it has had no room for.
data Player {
  number: Int,
  board: List<Shade?>,
  unsaved: Boards = Map(),
  is_board_ahead: Bool = false,
  is_warned: Bool = false,
}

fn givens(number: Int) -> List<Shade?> { gallery.exhibits[number - 1].puzzle().clues.givens }

fn stored_boards(tab: BrowserTab) -> Boards {
  games = stored_progress(tab).games
  Map.of(games, game => (game.puzzle.to_int() else panic("it's a picture"), game.marks.shades))
}

fn shows(tab: BrowserTab, board: [Shade?]) -> Bool {
  labels = cell_labels(tab)
  every cell, shade in board { labels[cell].contains(shade.map(it => it.name) else "blank") }
}

// One tab shades in black and the other in white, so it's plain whose move was kept.
test "every move is saved once there's room, and undoes nothing that another tab saved" {
  set_time_limit(2m)
  tabs = [open_tab("/?puzzle=1"), open_tab("/?puzzle=2")]
  var players = [Player { number: 1, board: givens(1) }, Player { number: 2, board: givens(2) }]
  var rng = random.new(each(0..8)), saved = Boards(), is_full = false
  for _ in 0..40 {
    actor = rng.below(2)
    tab = tabs[actor]
    var player = copy players[actor]
    match rng.below(12) {
      0..=2 => {
        is_full = not is_full
        for open in tabs { open.set_storage_full(is_full) }
      }
      3..=4 => {
        number = (player.number + rng.below(2)) % 3 + 1
        change_to(tab, number)
        player.number = number
        player.board = player.unsaved.get(number) else saved.get(number) else givens(number)
        player.is_board_ahead = false
      }
      5 if not is_full => {
        tab.store(:local, "progress", none)
        saved.clear()
      }
      else => {
        cell = player.board.find(none) else continue
        tab.press_in(css("#cell-{cell}"), ["b", "w"][actor])
        player.board[cell] = Shade.all[actor]
        player.unsaved[player.number] = player.board
        player.is_board_ahead = is_full
        player.is_warned = is_full
        if not is_full {
          // The other tab's own moves in these puzzles give way, unless they're still on its board.
          edit other = players[1 - actor]
          for number, board in replace(edit player.unsaved, Map()) {
            saved[number] = board
            _ = other.unsaved.swap_remove(number)
            if other.number == number and not other.is_board_ahead { other.board = board }
          }
        }
      }
    }

    players[actor] = player
    expect stored_boards(tab) == saved
    for at, open in tabs {
      expect shows(open, players[at].board) and is_warning(open) == players[at].is_warned
    }
  }
}
