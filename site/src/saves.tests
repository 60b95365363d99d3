// What the page keeps between visits. ledger.tests has what it does when there's no room.
import random
import test_tabs { BrowserTab, css, open_tab }
import ./game { Marks }
import ./helpers { designed }
import ./progress { Progress, SavedGame }
import ./steps {
  after_a_failed_save, cell_labels, choose, is_warning, link_on_card, notice, open_with_save,
  own_shades, shade_by_keys, solved_count, store_progress, stored_progress, supposed,
  wait_for_board, win_stairs,
}

with test_tabs

test "marks last through a reload, and each puzzle keeps its own" {
  tab = open_tab("/")
  tab.click("D4, blank")
  link_on_card(tab, "amber", "A1 and B1 as same")
  tab.click("This one is honest")
  tab.visit("/?puzzle=2")
  expect tab.count(css(".tile.black:not(.given)")) == 0
  tab.click("A1, blank")

  tab.visit("/")
  expect tab.address() == "/?puzzle=2" and tab.is_visible("A1, black")
  tab.visit("/?puzzle=1")
  choose(tab, "amber")
  expect tab.is_visible("D4, black") and tab.is_visible("A1 and B1, same")
  expect tab.texts(css(".number-badge")) == ["?", "★", "5", "1"]
}

test "an undo is saved too" {
  tab = open_tab("/")
  tab.click("D4, blank")
  tab.click("Undo")
  tab.reload()
  expect tab.is_visible("D4, blank")
}

test "a trial lasts through a reload, another puzzle and another tab" {
  tab = open_tab("/")
  shade_by_keys(tab, "B2 w, B2 s")
  link_on_card(tab, "amber", "A3 and B3 as opposite")
  shade_by_keys(tab, "D2 b")
  var back = tab
  match each(0..3) {
    0 => tab.reload()
    1 => {
      tab.click("Puzzles")
      tab.click("No. 2")
      expect supposed(tab) == ""
      tab.click("A1, blank")
      tab.back()
    }
    else => back = open_tab("/?puzzle=1")
  }

  expect supposed(back) == "A3 and B3 are supposed opposite."
  expect back.is_visible("D2, black, trial mark") and back.is_visible("B2, white")
  back.click("Drop it")
  expect supposed(tab) == "" and tab.is_visible("B2, white") and tab.is_visible("D2, blank")
}

// Players' browsers hold saves in this form, so these tests spell it out.
const a3_opposite_b3 = `{"pair":{"front":8,"back":9},"relation":"opposite"}`
const a3_supposed_opposite = `"supposition":{"link":[{"front":8,"back":9},"opposite"]}`

test "a saved game opens with its sure marks and its trial" {
  tab = open_with_save(
    "/?puzzle=1",
    `{"games":[{"puzzle":"1","marks":{"shades":[null,"white"],"trusted":0},`
      + `"trial":{"marks":{"shades":[null,"white"],"links":[`
      + a3_opposite_b3
      + `],"trusted":0},`
      + a3_supposed_opposite
      + `}}]}`,
  )
  expect tab.is_visible("B1, white") and tab.texts(css(".number-badge")) == ["★", "?", "5", "1"]
  expect supposed(tab) == "A3 and B3 are supposed opposite."
}

test "a game and its trial are written under the names that they always had" {
  tab = open_tab("/?puzzle=1")
  shade_by_keys(tab, "B1 w")
  choose(tab, "ruby")
  tab.click("This one is honest")
  tab.click("Suppose")
  link_on_card(tab, "amber", "A3 and B3 as opposite")
  shades = `"shades":["white","white",null,"black",null,null,null,null,`
    + `null,null,"black",null,"black","black",null,null]`
  expect tab.stored(:local, "progress")
    == `{"games":[{"puzzle":"1","marks":{`
      + shades
      + `,"links":[],"trusted":0},`
      + `"trial":{"marks":{`
      + shades
      + `,"links":[`
      + a3_opposite_b3
      + `],"trusted":0},`
      + a3_supposed_opposite
      + `}}],"solved":[]}`
}

test "a game that was saved before there were trials has only sure marks" {
  marks = `{"shades":["white","white"],"links":[` + a3_opposite_b3 + `],"trusted":0}`
  tab = open_with_save("/", `{"games":[{"puzzle":"1","marks":` + marks + `}],"solved":[]}`)
  expect supposed(tab) == ""
  tab.click("Suppose")
  tab.click("Drop it")
  choose(tab, "amber")
  expect tab.is_visible("B1, white") and tab.is_visible("A3 and B3, opposite")
  expect tab.texts(css(".number-badge")) == ["★", "?", "5", "1"]
}

fn saved_keys(tab: BrowserTab) -> List<Text> { stored_progress(tab).games.map(game => game.puzzle) }

fn gentle_keys() -> List<Text> { List.filled_by(99, at => "gentle-{at + 1}") }

fn won_marks(seed: Int) -> Marks {
  puzzle = designed(:gentle, seed)
  Marks { shades: puzzle.answer.map(shade => some(shade)), trusted: puzzle.honest }
}

test "a half-done game outlasts the solved ones that were played after it" {
  set_time_limit(2m)
  tab = open_tab("/?puzzle=18")
  tab.click("A1, blank")
  var kept = stored_progress(tab)
  for at, key in gentle_keys() {
    // Only the first two are opened again, so the rest needn't be made.
    kept.games.push(SavedGame {
      puzzle: key,
      marks: if at < 2 { won_marks(at + 1) } else { Marks {} },
    })

    kept.solved.push(key)
  }

  store_progress(tab, kept)
  tab.visit("/?puzzle=1")
  tab.click("D4, blank")

  tab.visit("/?puzzle=18")
  expect tab.is_visible("A1, black")
  tab.visit("/?puzzle=gentle-1")
  wait_for_board(tab)
  expect own_shades(tab) == 0
  expect tab.is_visible("Walk me through it") and stored_progress(tab).solved == gentle_keys()
  tab.visit("/?puzzle=gentle-2")
  wait_for_board(tab)
  expect notice(tab).contains("is the honest mirror")
}

fn unsolved_games(keys: [Text]) -> Progress {
  Progress { games: keys.map(key => SavedGame { puzzle: key, marks: Marks {} }) }
}

test "with none solved, only a new puzzle drops a game, and that's the oldest" {
  tab = open_tab("/?puzzle=2")
  store_progress(tab, unsolved_games(["18", "2"] + gentle_keys()[..98]))
  tab.click("A1, blank")
  expect saved_keys(tab) == ["18"] + gentle_keys()[..98] + ["2"]
  tab.visit("/?puzzle=1")
  tab.click("D4, blank")
  expect saved_keys(tab) == gentle_keys()[..98] + ["2", "1"]
}

test "a solved puzzle that's being replayed makes way first, and stays solved" {
  tab = open_tab("/?puzzle=1")
  store_progress(tab, unsolved_games(gentle_keys()))
  win_stairs(tab)
  tab.click("Start over")
  tab.click("D4, blank")
  expect saved_keys(tab) == gentle_keys() + ["1"]
  tab.visit("/?puzzle=2")
  tab.click("A1, blank")
  expect saved_keys(tab) == gentle_keys() + ["2"]
  tab.click("Puzzles")
  tab.click("Stairs")
  expect tab.address() == "/?puzzle=1" and tab.is_visible("D4, blank")
}

// Another tab has played these puzzles since the last save.
fn play_elsewhere(tab: BrowserTab, count: Int) {
  var kept = stored_progress(tab)
  for seed in 0..count {
    kept.record(SavedGame { puzzle: "gentle-{seed}", marks: Marks { trusted: 1 } })
  }

  store_progress(tab, kept)
}

test "an open board keeps its marks when another tab's game takes its place in storage" {
  first = open_tab("/")
  first.click("D4, blank")
  play_elsewhere(first, 99)
  open_tab("/?puzzle=2").click("A1, blank")
  expect first.is_visible("D4, black") and first.is_enabled("Undo")
}

test "only a move in the same puzzle, whatever else befalls the storage, changes an open board" {
  set_time_limit(2m)
  tab = open_tab("/?puzzle=1")
  var rng = random.new(each(0..3)), boards: List<List<Text>> = []
  for _ in 0..8 {
    boards.push(cell_labels(tab))
    tab.click(css("#cell-{[1, 5, 15][rng.below(3)]}"))
    before = cell_labels(tab)
    play_elsewhere(tab, rng.below(150))
    if rng.chance(0.5) {
      tab.store(:local, "progress", [none, some("\{}"), "torn"][rng.below(3)])
    }

    expect cell_labels(tab) == before
  }

  for earlier in reverse boards {
    tab.click("Undo")
    expect cell_labels(tab) == earlier
  }
}

test "saved marks that break the rules are dropped" {
  link_text = `{"pair":{"front":0,"back":99},"relation":"same"}`
  marks = `{"shades":["black","white"],"links":[` + link_text + `],"trusted":2}`
  tab = open_with_save("/", `{"games":[{"puzzle":"1","marks":` + marks + `}]}`)
  expect tab.is_visible("A1, white, given") and tab.is_visible("B1, white")
  expect tab.texts(css(".number-badge")) == ["?", "?", "5", "1"]
  expect notice(tab).starts_with("Find the honest mirror")
}

test "a saved trial that doesn't fit its game is dropped, and the sure marks stay" {
  tab = open_tab("/")
  shade_by_keys(tab, "B2 w, B2 s, B1 b")
  var kept = stored_progress(tab)
  if edit kept.games[0].trial is some(trial) {
    match each(0..4) {
      0 => trial.marks.shades[5] = :black
      1 => trial.supposition = none
      2 => trial.supposition = :shade(5, :white)
      else => trial.supposition = :shade(99, :black)
    }
  }

  store_progress(tab, kept)
  expect supposed(tab) == "" and tab.is_visible("B2, white") and tab.is_visible("B1, blank")
}

const b1_white = `"marks":{"shades":[null,"white"]}`

// No. 18 has A1 white, Nos. 2 and 3 are solved, and No. 1's game has these fields.
fn save_with(fields: Str) -> Text {
  `{"games":[{"puzzle":"18","marks":{"shades":["white"]}},{"puzzle":"1",`
    + fields
    + `}],"solved":["2","3"]}`
}

fn says_unread(tab: BrowserTab) -> Bool {
  tab.has_text(css("body"), "Your saved games couldn't be read")
}

test "a damaged trial costs only that trial, and a damaged game only that game" {
  (fields, b1) = each((b1_white + `,"trial":5`, "white"), (Text(`"marks":5`), "blank"))
  tab = open_with_save("/?puzzle=1", save_with(fields))
  expect tab.is_visible("B1, {b1}") and own_shades(tab) == if b1 == "white" { 1 } else { 0 }
  expect supposed(tab) == "" and not says_unread(tab)
  if each(false, true) {
    shade_by_keys(tab, "D4 b")
    tab.reload()
    expect tab.is_visible("B1, {b1}") and tab.is_visible("D4, black")
  }

  expect solved_count(tab) == "2 of 18 solved"
  tab.visit("/?puzzle=18")
  expect tab.is_visible("A1, white")
}

test "a save that was cut short is set aside, and the player is told until there's a new one" {
  sound = save_with(b1_white)
  cut = sound[..sound.size - 9]
  tab = open_with_save("/?puzzle=1", cut)
  expect own_shades(tab) == 0 and says_unread(tab)
  shade_by_keys(tab, "B1 w")
  tab.reload()
  expect tab.is_visible("B1, white") and not says_unread(tab)
  expect tab.stored(:local, "progress.unread") == cut
}

test "nothing is said of a sound save, or of none" {
  tab = open_with_save("/?puzzle=1", each(none, some(save_with(b1_white))))
  expect not says_unread(tab)
  shade_by_keys(tab, "D4 b")
  expect not says_unread(tab)
}

test "a save that's torn while the page is open is told of once, and the board is saved afresh" {
  tab = after_a_failed_save()
  tab.store(:local, "progress", "torn", is_heard: each(false, true))
  shade_by_keys(tab, "D4 b")
  tab.set_storage_full(false)
  shade_by_keys(tab, "C4 b")
  expect tab.count(css("[data-kind=warning]")) == 1 and says_unread(tab) and not is_warning(tab)
  tab.reload()
  expect own_shades(tab) == 4 and tab.stored(:local, "progress.unread") == "torn"
}
