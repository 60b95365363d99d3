import test_tabs { BrowserTab, css, open_tab, wait }
import ./steps { notice, shade_stairs, wait_for_board, win_stairs }

with test_tabs

test "a puzzle is chosen from the gallery, and Back returns" {
  tab = open_tab("/")
  expect tab.address() == "/?puzzle=1"
  tab.click("Puzzles")
  expect tab.count(css(".exhibits a")) == 18
  tab.click("No. 13")
  expect tab.address() == "/?puzzle=13" and not tab.is_visible("The gallery")
  expect tab.count(css(".tile")) == 49 and tab.texts(css(".puzzle-name")) == ["No. 13"]
  tab.back()
  expect tab.count(css(".tile")) == 16
}

test "just the pictures that need a supposition are marked, and the order is kept" {
  tab = open_tab("/")
  tab.click("Puzzles")
  expect tab.texts(css(".exhibits a")) == List.filled_by(18, at => "No. {at + 1}")
  expect tab.texts(css(".exhibits a:has(.supposing)"))
    == [6, 9, 10, 11, 12, 14, 15, 16, 17, 18].map(number => "No. {number}")
  expect tab.name_of(css(".exhibits li:nth-child(6) a")) == "No. 6 needs a supposition"
}

test "nothing from a large puzzle lingers in a small one" {
  tab = open_tab("/?puzzle=18")
  tab.press_in("F6, blank", "b")
  tab.click("Hint")
  tab.click(css(".mirror-button:last-child"))
  tab.click("Puzzles")
  tab.click("No. 2")
  expect notice(tab).starts_with("Find the honest mirror") and tab.is_disabled("Undo")
  expect tab.count(css(".patch")) == 0 and tab.count(css(".tile[tabindex='0']")) == 1
}

test "an address that names no puzzle says so" {
  tab = open_tab("/?puzzle=99")
  expect tab.is_visible("There's no puzzle at that address.") and tab.address() == "/?puzzle=1"
}

fn givens(tab: BrowserTab) -> List<Bool> {
  List.filled_by(25, cell => tab.count(css("#cell-{cell}.given")) == 1)
}

test "a fresh puzzle's address gives a friend the same puzzle" {
  tab = open_tab("/")
  tab.click("Puzzles")
  tab.click("Gentle 5×5")
  expect tab.is_visible("Polishing the mirrors…") and tab.address().starts_with("/?puzzle=gentle-")
  wait_for_board(tab)
  friend = open_tab(tab.address(), browser: "friend")
  wait_for_board(friend)
  expect tab.count(css(".tile")) == 25 and givens(friend) == givens(tab)
  expect friend.texts(css(".number-badge")) == tab.texts(css(".number-badge"))
}

test "leaving while a puzzle is being made calls it off, and keys do nothing meanwhile" {
  tab = open_tab("/")
  tab.click("D4, blank")
  tab.click("Puzzles")
  tab.click("Fiendish 7×7")
  tab.press("ctrl+z")
  tab.back()
  wait(5s)
  expect tab.count(css(".tile")) == 16 and tab.is_visible("D4, black")
}

test "the gallery shows a picture only once it's been solved" {
  tab = open_tab("/")
  tab.click("Puzzles")
  expect tab.count(css(".exhibits li:first-child .black")) == 4 and not tab.is_visible("Stairs")
  expect tab.count(css(".exhibits li:first-child .white")) == 1
  tab.click("Close")
  win_stairs(tab)
  tab.click("Start over")
  tab.reload()
  tab.click("Puzzles")
  expect tab.count(css(".exhibits li:first-child .black")) == 10 and tab.is_visible("Stairs")
  expect tab.texts(css(".solved-count")) == ["1 of 18 solved"]
}

test "the pattern alone doesn't count as solving a puzzle" {
  tab = open_tab("/")
  shade_stairs(tab)
  tab.click("Puzzles")
  expect tab.texts(css(".solved-count")) == ["0 of 18 solved"]
}
