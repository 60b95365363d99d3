// The daily puzzle. The clock starts at 09:00 UTC on Monday 2027-03-01.
import json
import test_tabs { BrowserTab, css, open_blank_tab, open_tab, wait }
import ./endless { Level }
import ./game { Game }
import ./gems { Gem }
import ./grid { Shade }
import ./helpers { designed }
import ./progress { Progress, SavedGame }
import ./steps {
  cell_labels, choose, expect_board, notice, open_with_save, own_shades, supposed, wait_for_board,
  walk_to_the_end,
}

with test_tabs

fn open_todays_puzzle(tab: BrowserTab) {
  tab.click("Puzzles")
  tab.click(css(".daily"))
  wait_for_board(tab)
}

test "today's puzzle has its level on its button, and is named for that and the date" {
  set_time_limit(2m)
  (days_later, level, name, cells) = each(
    (0, "Gentle 5×5", "Daily 2027-03-01, Gentle", 25),
    (305, "Tricky 6×6", "Daily 2027-12-31, Tricky", 36),
    (306, "Fiendish 7×7", "Daily 2028-01-01, Fiendish", 49),
    (365, "Gentle 5×5", "Daily 2028-02-29, Gentle", 25),
  )
  tab = open_tab("/")
  wait(24h * days_later)
  tab.click("Puzzles")
  expect tab.texts(css(".endless button")) == ["Gentle 5×5", "Tricky 6×6", "Fiendish 7×7"]
  expect tab.screen().contains(
    "Today's puzzle is gentle on Monday and Tuesday, tricky from Wednesday to Friday, and fiendish "
      + "on Saturday and Sunday."
  )
  tab.click("Today's puzzle {level}")
  wait_for_board(tab)
  expect tab.address().starts_with("/?puzzle=daily-") and tab.count(css(".tile")) == cells
  expect tab.texts(css(".puzzle-name")) == [name] and tab.title() == "One Honest Mirror: {name}"
}

test "a daily address gives its own level's puzzle, named for its date and its level" {
  set_time_limit(2m)
  (key, level, name) = each(
    ("daily-gentle-2027-03-01", Level.gentle, "Daily 2027-03-01, Gentle"),
    ("daily-2027-03-01", Level.tricky, "Daily 2027-03-01, Tricky"),
    ("daily-fiendish-2027-03-01", Level.fiendish, "Daily 2027-03-01, Fiendish"),
  )
  tab = open_tab("/?puzzle={key}")
  expect_board(tab, designed(level, 20270301))
  expect tab.texts(css(".puzzle-name")) == [name] and tab.title() == "One Honest Mirror: {name}"
}

test "the daily puzzle grows harder through the week, and each day's is another" {
  set_time_limit(2m)
  week: List<Level> = [:gentle, :gentle, :tricky, :tricky, :tricky, :fiendish, :fiendish, :gentle]
  tab = open_tab("/")
  var sizes = List<Int>(), answers = Set<List<Shade>>()
  for at, level in week {
    puzzle = designed(level, 20270301 + at)
    open_todays_puzzle(tab)
    expect_board(tab, puzzle)
    sizes.push(tab.count(css(".tile")))
    answers.add(puzzle.answer)
    wait(24h)
  }

  expect sizes == [25, 25, 36, 36, 36, 49, 49, 25] and answers.size == 8
}

test "the daily puzzle changes at midnight, and the last one keeps its address" {
  (monday, tuesday) = (designed(:gentle, 20270301), designed(:gentle, 20270302))
  expect monday.answer != tuesday.answer
  tab = open_tab("/")
  wait(14h + 50m)
  open_todays_puzzle(tab)
  expect_board(tab, monday)
  wait(20m)
  open_todays_puzzle(tab)
  expect_board(tab, tuesday)
  expect tab.address() == "/?puzzle=daily-gentle-2027-03-02"
  tab.visit("/?puzzle=daily-gentle-2027-03-01")
  expect_board(tab, monday)
}

test "the daily puzzle changes though the list of puzzles was left open" {
  tab = open_tab("/")
  wait(14h + 58m)
  tab.click("Puzzles")
  wait(4m)
  tab.click("Today's puzzle Gentle 5×5")
  expect tab.address() == "/?puzzle=daily-gentle-2027-03-02"
}

test "Today's puzzle follows the player's calendar, in any zone and whenever the list was opened" {
  set_time_limit(2m)
  (zone, until_midnight, before, after) = each(
    ("UTC", 15h, "gentle-2027-03-01", "gentle-2027-03-02"),
    ("Pacific/Honolulu", 1h, "fiendish-2027-02-28", "gentle-2027-03-01"),
    ("Pacific/Kiritimati", 1h, "gentle-2027-03-01", "gentle-2027-03-02"),
    ("Asia/Kolkata", 9h + 30m, "gentle-2027-03-01", "gentle-2027-03-02"),
  )
  open_for = each(10s, 47s, 2m)
  tab = open_blank_tab()
  tab.set_time_zone(zone)
  tab.visit("/")
  wait(until_midnight - open_for)
  tab.click("Puzzles")
  wait(open_for - 3s)
  expect tab.attribute(css(".daily"), "href") == "?puzzle=daily-{before}"
  wait(6s)
  expect tab.attribute(css(".daily"), "href") == "?puzzle=daily-{after}"
}

test "today is the player's own day, and a date has one puzzle everywhere" {
  set_time_limit(2m)
  tab = open_blank_tab()
  tab.set_time_zone("Pacific/Honolulu")
  tab.visit("/")
  open_todays_puzzle(tab)
  expect tab.address() == "/?puzzle=daily-fiendish-2027-02-28"
  expect_board(tab, designed(:fiendish, 20270228))
  expect tab.texts(css(".puzzle-name")) == ["Daily 2027-02-28, Fiendish"]

  london = open_blank_tab(browser: "london")
  london.set_time_zone("Europe/London")
  london.visit("/")
  open_todays_puzzle(london)
  wait(2h)
  open_todays_puzzle(tab)
  for player in [london, tab] {
    expect_board(player, designed(:gentle, 20270301))
    expect player.texts(css(".puzzle-name")) == ["Daily 2027-03-01, Gentle"]
  }
}

const first_blank = ".tile:nth-child(1 of :not(.black, .white))"

fn button(tab: BrowserTab) -> Text { tab.name_of(css(".daily")) }

fn cells_and_mirrors(tab: BrowserTab) -> (Int, Int) {
  (tab.count(css(".tile")), tab.count(css(".number-badge")))
}

// Each cell's spoken label, and then the links on each mirror's card.
fn marks_shown(tab: BrowserTab) -> List<Text> {
  var marks = cell_labels(tab)
  for gem in Gem.all[..tab.count(css(".number-badge"))] {
    if not tab.is_visible("{gem.title} mirror") { choose(tab, gem.name) }
    linked = css(".mirror-card li:has([aria-pressed=true]) > :not([aria-pressed=false])")
    marks.push(tab.texts(linked).join(" "))
  }

  marks
}

test "Monday's puzzle is won without supposing, and then has its tick" {
  set_time_limit(2m)
  tab = open_tab("/")
  open_todays_puzzle(tab)
  expect cells_and_mirrors(tab) == (25, 6)
  tab.click("Walk me through it")
  while tab.is_visible("Do it for me") {
    expect not notice(tab).contains("Suppose") and not tab.is_visible("Show me")
    tab.click("Do it for me")
  }

  expect tab.is_visible("Make me a gentle one")
  tab.click("Puzzles")
  expect button(tab) == "Today's puzzle ✓ Gentle 5×5"
}

test "Saturday's puzzle keeps its sure marks and its trial, and leads on to a fiendish one" {
  set_time_limit(2m)
  tab = open_tab("/")
  wait(24h * 5)
  open_todays_puzzle(tab)
  expect cells_and_mirrors(tab) == (49, 10)
  untouched = marks_shown(tab)
  tab.click("Hint")
  tab.click("Do it for me")
  sure = marks_shown(tab)
  expect sure != untouched
  tab.click("Suppose")
  tab.click(css(first_blank))
  (tried, supposition) = (marks_shown(tab), supposed(tab))
  expect tab.count(css(".tile .diamond")) == 1 and tried != sure

  tab.click("Puzzles")
  tab.click("No. 1")
  tab.reload()
  open_todays_puzzle(tab)
  expect marks_shown(tab) == tried and supposed(tab) == supposition
  tab.click("Drop it")
  expect marks_shown(tab) == sure
  while not tab.is_visible("Solved") {
    tab.click("Hint")
    tab.click("Do it for me")
  }

  expect tab.is_visible("Make me a fiendish one")
}

test "Sunday's level and tick leave the button at midnight, in a list that's open" {
  set_time_limit(2m)
  tab = open_tab("/")
  wait(24h * 6 + 14h + 58m)
  open_todays_puzzle(tab)
  walk_to_the_end(tab)
  tab.click("Puzzles")
  expect button(tab) == "Today's puzzle ✓ Fiendish 7×7"
  wait(2m)
  expect button(tab) == "Today's puzzle Gentle 5×5"
  tab.click(css(".daily"))
  wait_for_board(tab)
  expect tab.texts(css(".puzzle-name")) == ["Daily 2027-03-08, Gentle"]
  expect cells_and_mirrors(tab) == (25, 6)
}

// The player solved this date's puzzle when it was still tricky, and has begun it again.
fn save_with_old_game(day: Int) -> Text {
  key = "daily-2027-03-0{day}"
  var game = Game(designed(:tricky, 20270300 + day))
  blank = game.marks.shades.find(none) else panic("not every cell is given")
  game.play(:shade(blank, :black))
  json.encode(Progress { games: [SavedGame { puzzle: key, marks: game.marks }], solved: [key] })
}

test "a game from when every day was tricky keeps its puzzle, and lends nothing to another level's" {
  set_time_limit(2m)
  (day, label, cells, shades) = each(
    (1, "Today's puzzle Gentle 5×5", 25, 0),
    (3, "Today's puzzle ✓ Tricky 6×6", 36, 1),
    (6, "Today's puzzle Fiendish 7×7", 49, 0),
  )
  tab = open_with_save("/?puzzle=1", save_with_old_game(day))
  wait(24h * (day - 1))
  tab.visit("/")
  wait_for_board(tab)
  (address, marks) = (tab.address(), marks_shown(tab))
  expect address == "/?puzzle=daily-2027-03-0{day}"
    and tab.count(css(".tile")) == 36
    and own_shades(tab) == 1

  tab.click("Puzzles")
  tab.click(label)
  wait_for_board(tab)
  expect tab.count(css(".tile")) == cells and own_shades(tab) == shades
  tab.click("Suppose")
  tab.visit(address)
  wait_for_board(tab)
  expect marks_shown(tab) == marks
}
