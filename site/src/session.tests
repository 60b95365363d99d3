import random
import test_tabs { BrowserTab, css, open_blank_tab, open_tab }
import ./game { Marks }
import ./helpers { designed }
import ./progress { Progress, SavedGame }
import ./steps {
  cell_labels, choose, link, notice, open_with_save, own_shades, shade_by_keys, shade_stairs,
  store_progress, stored_progress, supposed, wait_for_board, win_stairs,
}

with test_tabs

test "marks last through a reload, and each puzzle keeps its own" {
  tab = open_tab("/")
  tab.click("D4, blank")
  link(tab, "amber", "A1 and B1 as same")
  tab.click("This one is honest")
  tab.visit("/?puzzle=2")
  expect tab.count(css(".tile.black:not(.given)")) == 0
  tab.click("A1, blank")

  tab.visit("/")
  expect tab.address() == "/?puzzle=2" and tab.is_visible("A1, black")
  tab.visit("/?puzzle=1")
  choose(tab, "amber")
  expect tab.is_visible("D4, black") and tab.is_visible("A1 and B1, same")
  expect tab.texts(css(".number-badge")) == ["?", "★", "5", "1"]
}

test "an undo is saved too" {
  tab = open_tab("/")
  tab.click("D4, blank")
  tab.click("Undo")
  tab.reload()
  expect tab.is_visible("D4, blank")
}

test "two tabs on one puzzle see each other's marks, and neither can undo the other's" {
  first = open_tab("/")
  second = open_tab("/")
  first.click("D4, blank")
  second.click("C4, blank")
  expect first.is_visible("C4, black") and second.is_visible("D4, black")
  expect first.is_disabled("Undo")
}

test "a move in another puzzle's tab leaves this one's history alone" {
  first = open_tab("/")
  first.click("D4, blank")
  open_tab("/?puzzle=2").click("A1, blank")
  expect not first.is_disabled("Undo") and first.is_visible("D4, black")
}

fn saved_keys(tab: BrowserTab) -> List<Text> { stored_progress(tab).games.map(game => game.puzzle) }

fn gentle_keys() -> List<Text> { List.filled_by(99, at => "gentle-{at + 1}") }

fn won_marks(seed: Int) -> Marks {
  puzzle = designed(:gentle, seed)
  Marks { shades: puzzle.answer.map(shade => some(shade)), trusted: puzzle.honest }
}

test "a half-done game outlasts the solved ones that were played after it" {
  set_time_limit(2m)
  tab = open_tab("/?puzzle=18")
  tab.click("A1, blank")
  var kept = stored_progress(tab)
  for at, key in gentle_keys() {
    // Only the first two are opened again, so the rest needn't be made.
    kept.games.push(SavedGame {
      puzzle: key,
      marks: if at < 2 { won_marks(at + 1) } else { Marks {} },
    })

    kept.solved.push(key)
  }

  store_progress(tab, kept)
  tab.visit("/?puzzle=1")
  tab.click("D4, blank")

  tab.visit("/?puzzle=18")
  expect tab.is_visible("A1, black")
  tab.visit("/?puzzle=gentle-1")
  wait_for_board(tab)
  expect own_shades(tab) == 0
  expect tab.is_visible("Walk me through it") and stored_progress(tab).solved == gentle_keys()
  tab.visit("/?puzzle=gentle-2")
  wait_for_board(tab)
  expect notice(tab).contains("is the honest mirror")
}

fn unsolved_games(keys: [Text]) -> Progress {
  Progress { games: keys.map(key => SavedGame { puzzle: key, marks: Marks {} }) }
}

test "with none solved, only a new puzzle drops a game, and that's the oldest" {
  tab = open_tab("/?puzzle=2")
  store_progress(tab, unsolved_games(["18", "2"] + gentle_keys()[..98]))
  tab.click("A1, blank")
  expect saved_keys(tab) == ["18"] + gentle_keys()[..98] + ["2"]
  tab.visit("/?puzzle=1")
  tab.click("D4, blank")
  expect saved_keys(tab) == gentle_keys()[..98] + ["2", "1"]
}

test "a solved puzzle that's being replayed makes way first, and stays solved" {
  tab = open_tab("/?puzzle=1")
  store_progress(tab, unsolved_games(gentle_keys()))
  win_stairs(tab)
  tab.click("Start over")
  tab.click("D4, blank")
  expect saved_keys(tab) == gentle_keys() + ["1"]
  tab.visit("/?puzzle=2")
  tab.click("A1, blank")
  expect saved_keys(tab) == gentle_keys() + ["2"]
  tab.click("Puzzles")
  tab.click("Stairs")
  expect tab.address() == "/?puzzle=1" and tab.is_visible("D4, blank")
}

// Another tab has played these puzzles since the last save.
fn play_elsewhere(tab: BrowserTab, count: Int) {
  var kept = stored_progress(tab)
  for seed in 0..count { kept.record("gentle-{seed}", Marks { trusted: 1 }, false) }

  store_progress(tab, kept)
}

test "an open board keeps its marks when another tab's game takes its place in storage" {
  first = open_tab("/")
  first.click("D4, blank")
  play_elsewhere(first, 99)
  open_tab("/?puzzle=2").click("A1, blank")
  expect first.is_visible("D4, black") and first.is_enabled("Undo")
}

test "only a move in the same puzzle, whatever else befalls the storage, changes an open board" {
  set_time_limit(2m)
  tab = open_tab("/?puzzle=1")
  var rng = random.new(each(0..3)), boards: List<List<Text>> = []
  for _ in 0..8 {
    boards.push(cell_labels(tab))
    tab.click(css("#cell-{[1, 5, 15][rng.below(3)]}"))
    before = cell_labels(tab)
    play_elsewhere(tab, rng.below(150))
    if rng.chance(0.5) {
      tab.store(:local, "progress", [none, some("\{}"), "torn"][rng.below(3)])
    }

    expect cell_labels(tab) == before
  }

  for earlier in reverse boards {
    tab.click("Undo")
    expect cell_labels(tab) == earlier
  }
}

test "saved marks that break the rules are dropped" {
  link_text = `{"pair":{"front":0,"back":99},"relation":"same"}`
  marks = `{"shades":["black","white"],"links":[` + link_text + `],"trusted":2}`
  tab = open_with_save("/", `{"games":[{"puzzle":"1","marks":` + marks + `}]}`)
  expect tab.is_visible("A1, white, given") and tab.is_visible("B1, white")
  expect tab.texts(css(".number-badge")) == ["?", "?", "5", "1"]
  expect notice(tab).starts_with("Find the honest mirror")
}

test "a trial lasts through a reload, another puzzle and another tab" {
  tab = open_tab("/")
  shade_by_keys(tab, "B2 w, B2 s")
  link(tab, "amber", "A3 and B3 as opposite")
  shade_by_keys(tab, "D2 b")
  var back = tab
  match each(0..3) {
    0 => tab.reload()
    1 => {
      tab.click("Puzzles")
      tab.click("No. 2")
      expect supposed(tab) == ""
      tab.click("A1, blank")
      tab.back()
    }
    else => back = open_tab("/?puzzle=1")
  }

  expect supposed(back) == "A3 and B3 are supposed opposite."
  expect back.is_visible("D2, black, trial mark") and back.is_visible("B2, white")
  back.click("Drop it")
  expect supposed(tab) == "" and tab.is_visible("B2, white") and tab.is_visible("D2, blank")
}

test "a tab hears another open or keep a trial, though no mark comes or goes" {
  (first, second) = (open_tab("/"), open_tab("/"))
  first.click("Suppose")
  expect supposed(second) == "Shade or link what you suppose."
  second.click("D4, blank")
  first.click("Keep it")
  expect supposed(second) == "" and second.is_visible("D4, black") and second.is_disabled("Undo")
}

test "a game that was saved before there were trials has only sure marks" {
  link_text = `{"pair":{"front":8,"back":9},"relation":"opposite"}`
  marks = `{"shades":["white","white"],"links":[` + link_text + `],"trusted":0}`
  tab = open_with_save("/", `{"games":[{"puzzle":"1","marks":` + marks + `}],"solved":[]}`)
  expect supposed(tab) == ""
  tab.click("Suppose")
  tab.click("Drop it")
  choose(tab, "amber")
  expect tab.is_visible("B1, white") and tab.is_visible("A3 and B3, opposite")
  expect tab.texts(css(".number-badge")) == ["★", "?", "5", "1"]
}

test "a saved trial that doesn't fit its game is dropped, and the sure marks stay" {
  tab = open_tab("/")
  shade_by_keys(tab, "B2 w, B2 s, B1 b")
  var kept = stored_progress(tab)
  if edit kept.games[0].trial is some(trial) {
    match each(0..4) {
      0 => trial.marks.shades[5] = :black
      1 => trial.supposition = none
      2 => trial.supposition = :shade(5, :white)
      else => trial.supposition = :shade(99, :black)
    }
  }

  store_progress(tab, kept)
  expect supposed(tab) == "" and tab.is_visible("B2, white") and tab.is_visible("B1, blank")
}

test "the gallery shows a picture only once it's been solved" {
  tab = open_tab("/")
  tab.click("Puzzles")
  expect tab.count(css(".exhibits li:first-child .black")) == 4 and not tab.is_visible("Stairs")
  expect tab.count(css(".exhibits li:first-child .white")) == 1
  tab.click("Close")
  win_stairs(tab)
  tab.click("Start over")
  tab.reload()
  tab.click("Puzzles")
  expect tab.count(css(".exhibits li:first-child .black")) == 10 and tab.is_visible("Stairs")
  expect tab.texts(css(".solved-count")) == ["1 of 18 solved"]
}

test "the pattern alone doesn't count as solving a puzzle" {
  tab = open_tab("/")
  shade_stairs(tab)
  tab.click("Puzzles")
  expect tab.texts(css(".solved-count")) == ["0 of 18 solved"]
}

type Deed = click_b2 | click_d4 | undo | redo | start_over | reload

// B2 and D4, as how far each is round from blank to black to white.
data Shading { b2: Int = 0, d4: Int = 0 }
data Memory { past: List<Shading> = [], future: List<Shading> = [] }

fn Memory.act(edit self, deed: Deed, now: Shading) -> Shading {
  next = match deed {
    :click_b2 => Shading { ..now, b2: (now.b2 + 1) % 3 }
    :click_d4 => Shading { ..now, d4: (now.d4 + 1) % 3 }
    :start_over => Shading {}
    :undo => @past.pop() else now
    :redo => @future.pop() else now
    :reload => now
  }

  if deed == :reload { self = Memory {} }
  if next == now { return now }
  if deed == :undo { @future.push(now) } else { @past.push(now) }
  if deed is not :undo | :redo { @future.clear() }
  next
}

fn perform(tab: BrowserTab, deed: Deed) {
  match deed {
    :click_b2 => tab.click(css("#cell-5"))
    :click_d4 => tab.click(css("#cell-15"))
    :undo => if tab.is_enabled("Undo") { tab.click("Undo") }
    :redo => if tab.is_enabled("Redo") { tab.click("Redo") }
    :start_over => if tab.is_enabled("Start over") { tab.click("Start over") }
    :reload => tab.reload()
  }
}

test "two tabs that take turns agree with a plain model of undo and saving" {
  set_time_limit(2m)
  tabs = [open_tab("/?puzzle=1"), open_tab("/?puzzle=1")]
  states = ["blank", "black", "white"]
  var now = Shading {}, memories = [Memory {}, Memory {}]
  var rng = random.new(each(0..4)), actor = 0
  for _ in 0..60 {
    if rng.chance(0.15) { actor = 1 - actor }
    deed = Deed.all[rng.below(Deed.all.size)]
    perform(tabs[actor], deed)
    next = memories[actor].act(deed, now)
    if next != now { memories[1 - actor] = Memory {} }
    now = next
    for at, tab in tabs {
      expect tab.is_visible("B2, {states[now.b2]}") and tab.is_visible("D4, {states[now.d4]}")
      expect tab.is_disabled("Undo") == memories[at].past.is_empty()
      expect tab.is_disabled("Redo") == memories[at].future.is_empty()
    }
  }
}
