// The page makes its puzzles in Wasm, and endless.tests pins what the native code makes.
import test_tabs { BrowserTab, css, open_blank_tab, open_tab, wait }
import ./helpers { designed }
import ./steps { cell_labels, expect_board, wait_for_board }

with test_tabs

test "an address puts its own level's and seed's puzzle on the board" {
  set_time_limit(2m)
  level = each(Level.gentle, Level.tricky, Level.fiendish)
  seed = each(1, 99_999, Int.max_value())
  expect_board(open_tab("/?puzzle={level.name}-{seed}"), designed(level, seed))
}

test "a number puts that exhibit on the board" {
  number = each(1, 13, 18)
  expect_board(open_tab("/?puzzle={number}"), gallery.exhibits[number - 1].puzzle())
}

test "a fresh puzzle is a new one each time" {
  tab = open_tab("/")
  var addresses = Set<Text>()
  for _ in 0..3 {
    tab.click("Puzzles")
    tab.click("Gentle 5×5")
    wait_for_board(tab)
    addresses.add(tab.address())
  }

  expect addresses.size == 3
}

// The worker's script fails to load this many times.
type Flaky { failures: Int }

Flaky is Designer {
  fn design(edit self, level: Level, seed: Int) -> Designer.design {
    @failures -= 1
    if @failures >= 0 { return :unavailable }
    (picture, mirrors) = endless.design(level, seed)
    :made(picture, mirrors)
  }
}

test "a puzzle that can't be made says so" with Designer = Flaky { failures: 1 } {
  tab = open_tab("/?puzzle=gentle-5")
  expect tab.screen().contains("That puzzle couldn't be made.")
}

test "a puzzle that can't be made keeps its address, so it can be tried again"
    with Designer = Flaky { failures: 1 } {
  tab = open_tab("/?puzzle=gentle-5")
  expect tab.address() == "/?puzzle=gentle-5"
  tab.click("Try again")
  expect_board(tab, designed(:gentle, 5))
}

test "Start over can still be undone after backing out of a puzzle that's being made" {
  tab = open_tab("/")
  tab.click("D4, blank")
  tab.click("Start over")
  tab.click("Puzzles")
  tab.click("Fiendish 7×7")
  tab.back()
  tab.press("ctrl+z")
  expect tab.is_visible("D4, black")
}

// The connection is lost once this puzzle has been made.
type Dropping { first: Int, has_made_it: Bool = false }

Dropping is Designer {
  fn design(edit self, level: Level, seed: Int) -> Designer.design {
    if @has_made_it or seed != @first { return :unavailable }
    @has_made_it = true
    (picture, mirrors) = endless.design(level, seed)
    :made(picture, mirrors)
  }
}

test "asking for a puzzle that never comes loses neither its address nor the game in hand"
    with Designer = Dropping { first: 20270109 } {
  set_time_limit(2m)
  tab = open_tab("/?puzzle={each("1", "13", "gentle-20270109", "daily-2027-01-09")}")
  wait_for_board(tab)
  untouched = tab.screen()
  tab.click(css(".tile:nth-child(1 of :not(.given))"))
  marked = tab.screen()
  tab.click("Puzzles")
  (button, key) =
    each(("Today's puzzle Gentle 5×5", "daily-gentle-2027-03-01"), ("Fiendish 7×7", "fiendish-"))
  tab.click(button)
  expect tab.address().starts_with("/?puzzle={key}")
  tab.back()
  expect tab.screen() == marked
  tab.click("Undo")
  expect tab.screen() == untouched.replace("[Redo, disabled]", "[Redo]")
}
