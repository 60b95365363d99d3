// Today's puzzle, played from its button. The clock starts at 09:00 UTC on Monday 2027-03-01.
import json
import test_tabs { BrowserTab, css, open_blank_tab, open_tab, wait }
import ./game { Game }
import ./gems { Gem }
import ./helpers { designed }
import ./progress { Progress, SavedGame }
import ./steps {
  cell_labels, choose, notice, open_todays_puzzle, open_with_save, own_shades, supposed,
  wait_for_board, walk_to_the_end,
}

with test_tabs

const first_blank = ".tile:nth-child(1 of :not(.black, .white))"

fn button(tab: BrowserTab) -> Text { tab.name_of(css(".daily")) }

fn cells_and_mirrors(tab: BrowserTab) -> (Int, Int) {
  (tab.count(css(".tile")), tab.count(css(".number-badge")))
}

// Each cell's spoken label, and then the links on each mirror's card.
fn marks_shown(tab: BrowserTab) -> List<Text> {
  var marks = cell_labels(tab)
  for gem in Gem.all[..tab.count(css(".number-badge"))] {
    if not tab.is_visible("{gem.title} mirror") { choose(tab, gem.name) }
    linked = css(".mirror-card li:has([aria-pressed=true]) > :not([aria-pressed=false])")
    marks.push(tab.texts(linked).join(" "))
  }

  marks
}

test "Monday's puzzle is won without supposing, and then has its tick" {
  set_time_limit(2m)
  tab = open_tab("/")
  open_todays_puzzle(tab)
  expect cells_and_mirrors(tab) == (25, 6)
  tab.click("Walk me through it")
  while tab.is_visible("Do it for me") {
    expect not notice(tab).contains("Suppose") and not tab.is_visible("Show me")
    tab.click("Do it for me")
  }

  expect tab.is_visible("Make me a gentle one")
  tab.click("Puzzles")
  expect button(tab) == "Today's puzzle ✓ Gentle 5×5"
}

test "Saturday's puzzle keeps its sure marks and its trial, and leads on to a fiendish one" {
  set_time_limit(2m)
  tab = open_tab("/")
  wait(24h * 5)
  open_todays_puzzle(tab)
  expect cells_and_mirrors(tab) == (49, 10)
  untouched = marks_shown(tab)
  tab.click("Hint")
  tab.click("Do it for me")
  sure = marks_shown(tab)
  expect sure != untouched
  tab.click("Suppose")
  tab.click(css(first_blank))
  (tried, supposition) = (marks_shown(tab), supposed(tab))
  expect tab.count(css(".tile .diamond")) == 1 and tried != sure

  tab.click("Puzzles")
  tab.click("No. 1")
  tab.reload()
  open_todays_puzzle(tab)
  expect marks_shown(tab) == tried and supposed(tab) == supposition
  tab.click("Drop it")
  expect marks_shown(tab) == sure
  while not tab.is_visible("Solved") {
    tab.click("Hint")
    tab.click("Do it for me")
  }

  expect tab.is_visible("Make me a fiendish one")
}

test "Sunday's level and tick leave the button at midnight, in a list that's open" {
  set_time_limit(2m)
  tab = open_tab("/")
  wait(24h * 6 + 14h + 58m)
  open_todays_puzzle(tab)
  walk_to_the_end(tab)
  tab.click("Puzzles")
  expect button(tab) == "Today's puzzle ✓ Fiendish 7×7"
  wait(2m)
  expect button(tab) == "Today's puzzle Gentle 5×5"
  tab.click(css(".daily"))
  wait_for_board(tab)
  expect tab.texts(css(".puzzle-name")) == ["Daily 2027-03-08, Gentle"]
  expect cells_and_mirrors(tab) == (25, 6)
}

// The player solved this date's puzzle when it was still tricky, and has begun it again.
fn save_with_old_game(day: Int) -> Text {
  key = "daily-2027-03-0{day}"
  var game = Game(designed(:tricky, 20270300 + day))
  blank = game.marks.shades.find(none) else panic("not every cell is given")
  game.play(:shade(blank, :black))
  json.encode(Progress { games: [SavedGame { puzzle: key, marks: game.marks }], solved: [key] })
}

test "a game from when every day was tricky keeps its puzzle, and lends nothing to another level's" {
  set_time_limit(2m)
  (day, label, cells, shades) = each(
    (1, "Today's puzzle Gentle 5×5", 25, 0),
    (3, "Today's puzzle ✓ Tricky 6×6", 36, 1),
    (6, "Today's puzzle Fiendish 7×7", 49, 0),
  )
  tab = open_with_save("/?puzzle=1", save_with_old_game(day))
  wait(24h * (day - 1))
  tab.visit("/")
  wait_for_board(tab)
  (address, marks) = (tab.address(), marks_shown(tab))
  expect address == "/?puzzle=daily-2027-03-0{day}"
    and tab.count(css(".tile")) == 36
    and own_shades(tab) == 1

  tab.click("Puzzles")
  tab.click(label)
  wait_for_board(tab)
  expect tab.count(css(".tile")) == cells and own_shades(tab) == shades
  tab.click("Suppose")
  tab.visit(address)
  wait_for_board(tab)
  expect marks_shown(tab) == marks
}
