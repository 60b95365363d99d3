// The page makes its puzzles in Wasm, and endless.tests pins what the native code makes.
import test_tabs { BrowserTab, css, open_blank_tab, open_tab, wait }
import ./gems { gem }
import ./grid { Shade }
import ./helpers { designed }
import ./layout
import ./steps { cell_labels, open_todays_puzzle, wait_for_board }

with test_tabs

// The board has this puzzle's givens, glass and numbers, and nothing else is shaded.
fn expect_board(tab: BrowserTab, puzzle: Puzzle) {
  wait_for_board(tab)
  clues = puzzle.clues
  labels = cell_labels(tab)
  expect labels.size == clues.givens.size
  for cell, given in clues.givens {
    state = given.map(shade => "{shade.name}, given") else "blank"
    expect labels[cell] == "{grid.cell_name(cell, clues.side)}, {state}"
  }

  faces = clues.mirrors.map(clue => clue.number.map(number => "{number}") else "?")
  expect tab.texts(css(".number-badge")) == faces
  for at, clue in clues.mirrors {
    pane = css(".glass[data-gem={gem(at).name}] .pane")
    expect tab.attribute(pane, "d") == layout.glass_path(clue.mirror)
  }
}

test "an address puts its own level's and seed's puzzle on the board" {
  set_time_limit(2m)
  level = each(Level.gentle, Level.tricky, Level.fiendish)
  seed = each(1, 99_999, Int.max_value())
  expect_board(open_tab("/?puzzle={level.name}-{seed}"), designed(level, seed))
}

test "a daily address gives its own level's puzzle, named for its date and its level" {
  set_time_limit(2m)
  (key, level, name) = each(
    ("daily-gentle-2027-03-01", Level.gentle, "Daily 2027-03-01, Gentle"),
    ("daily-2027-03-01", Level.tricky, "Daily 2027-03-01, Tricky"),
    ("daily-fiendish-2027-03-01", Level.fiendish, "Daily 2027-03-01, Fiendish"),
  )
  tab = open_tab("/?puzzle={key}")
  expect_board(tab, designed(level, 20270301))
  expect tab.texts(css(".puzzle-name")) == [name] and tab.title() == "One Honest Mirror: {name}"
}

test "a number puts that exhibit on the board" {
  number = each(1, 13, 18)
  expect_board(open_tab("/?puzzle={number}"), gallery.exhibits[number - 1].puzzle())
}

test "a fresh puzzle is a new one each time" {
  tab = open_tab("/")
  var addresses = Set<Text>()
  for _ in 0..3 {
    tab.click("Puzzles")
    tab.click("Gentle 5×5")
    wait_for_board(tab)
    addresses.add(tab.address())
  }

  expect addresses.size == 3
}

// The clock starts at 09:00 UTC on 2027-03-01.
test "the daily puzzle changes at midnight, and the last one keeps its address" {
  (monday, tuesday) = (designed(:gentle, 20270301), designed(:gentle, 20270302))
  expect monday.answer != tuesday.answer
  tab = open_tab("/")
  wait(14h + 50m)
  open_todays_puzzle(tab)
  expect_board(tab, monday)
  wait(20m)
  open_todays_puzzle(tab)
  expect_board(tab, tuesday)
  expect tab.address() == "/?puzzle=daily-gentle-2027-03-02"
  tab.visit("/?puzzle=daily-gentle-2027-03-01")
  expect_board(tab, monday)
}

test "the daily puzzle grows harder through the week, and each day's is another" {
  set_time_limit(2m)
  week: List<Level> = [:gentle, :gentle, :tricky, :tricky, :tricky, :fiendish, :fiendish, :gentle]
  tab = open_tab("/")
  var sizes = List<Int>(), answers = Set<List<Shade>>()
  for at, level in week {
    puzzle = designed(level, 20270301 + at)
    open_todays_puzzle(tab)
    expect_board(tab, puzzle)
    sizes.push(tab.count(css(".tile")))
    answers.add(puzzle.answer)
    wait(24h)
  }

  expect sizes == [25, 25, 36, 36, 36, 49, 49, 25] and answers.size == 8
}

test "the daily puzzle changes though the list of puzzles was left open" {
  tab = open_tab("/")
  wait(14h + 58m)
  tab.click("Puzzles")
  wait(4m)
  tab.click("Today's puzzle Gentle 5×5")
  expect tab.address() == "/?puzzle=daily-gentle-2027-03-02"
}

test "Today's puzzle follows the player's calendar, in any zone and whenever the list was opened" {
  set_time_limit(2m)
  (zone, until_midnight, before, after) = each(
    ("UTC", 15h, "gentle-2027-03-01", "gentle-2027-03-02"),
    ("Pacific/Honolulu", 1h, "fiendish-2027-02-28", "gentle-2027-03-01"),
    ("Pacific/Kiritimati", 1h, "gentle-2027-03-01", "gentle-2027-03-02"),
    ("Asia/Kolkata", 9h + 30m, "gentle-2027-03-01", "gentle-2027-03-02"),
  )
  open_for = each(10s, 47s, 2m)
  tab = open_blank_tab()
  tab.set_time_zone(zone)
  tab.visit("/")
  wait(until_midnight - open_for)
  tab.click("Puzzles")
  wait(open_for - 3s)
  expect tab.attribute(css(".daily"), "href") == "?puzzle=daily-{before}"
  wait(6s)
  expect tab.attribute(css(".daily"), "href") == "?puzzle=daily-{after}"
}

test "today is the player's own day, and a date has one puzzle everywhere" {
  set_time_limit(2m)
  tab = open_blank_tab()
  tab.set_time_zone("Pacific/Honolulu")
  tab.visit("/")
  open_todays_puzzle(tab)
  expect tab.address() == "/?puzzle=daily-fiendish-2027-02-28"
  expect_board(tab, designed(:fiendish, 20270228))
  expect tab.texts(css(".puzzle-name")) == ["Daily 2027-02-28, Fiendish"]

  london = open_blank_tab(browser: "london")
  london.set_time_zone("Europe/London")
  london.visit("/")
  open_todays_puzzle(london)
  wait(2h)
  open_todays_puzzle(tab)
  for player in [london, tab] {
    expect_board(player, designed(:gentle, 20270301))
    expect player.texts(css(".puzzle-name")) == ["Daily 2027-03-01, Gentle"]
  }
}

// The worker's script fails to load this many times.
type Flaky { failures: Int }

Flaky is Designer {
  fn design(edit self, level: Level, seed: Int) -> Designer.design {
    @failures -= 1
    if @failures >= 0 { return :unavailable }
    (picture, mirrors) = endless.design(level, seed)
    :made(picture, mirrors)
  }
}

test "a puzzle that can't be made says so" with Designer = Flaky { failures: 1 } {
  tab = open_tab("/?puzzle=gentle-5")
  expect tab.screen().contains("That puzzle couldn't be made.")
}

test "a puzzle that can't be made keeps its address, so it can be tried again"
    with Designer = Flaky { failures: 1 } {
  tab = open_tab("/?puzzle=gentle-5")
  expect tab.address() == "/?puzzle=gentle-5"
  tab.click("Try again")
  expect_board(tab, designed(:gentle, 5))
}

test "Start over can still be undone after backing out of a puzzle that's being made" {
  tab = open_tab("/")
  tab.click("D4, blank")
  tab.click("Start over")
  tab.click("Puzzles")
  tab.click("Fiendish 7×7")
  tab.back()
  tab.press("ctrl+z")
  expect tab.is_visible("D4, black")
}

// The connection is lost once this puzzle has been made.
type Dropping { first: Int, has_made_it: Bool = false }

Dropping is Designer {
  fn design(edit self, level: Level, seed: Int) -> Designer.design {
    if @has_made_it or seed != @first { return :unavailable }
    @has_made_it = true
    (picture, mirrors) = endless.design(level, seed)
    :made(picture, mirrors)
  }
}

test "asking for a puzzle that never comes loses neither its address nor the game in hand"
    with Designer = Dropping { first: 20270109 } {
  set_time_limit(2m)
  tab = open_tab("/?puzzle={each("1", "13", "gentle-20270109", "daily-2027-01-09")}")
  wait_for_board(tab)
  untouched = tab.screen()
  tab.click(css(".tile:nth-child(1 of :not(.given))"))
  marked = tab.screen()
  tab.click("Puzzles")
  (button, key) =
    each(("Today's puzzle Gentle 5×5", "daily-gentle-2027-03-01"), ("Fiendish 7×7", "fiendish-"))
  tab.click(button)
  expect tab.address().starts_with("/?puzzle={key}")
  tab.back()
  expect tab.screen() == marked
  tab.click("Undo")
  expect tab.screen() == untouched.replace("[Redo, disabled]", "[Redo]")
}
