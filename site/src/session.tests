import test_tabs { css, open_blank_tab, open_tab }
import ./steps { choose, link, notice, win_stairs }

with test_tabs

test "marks last through a reload, and each puzzle keeps its own" {
  tab = open_tab("/")
  tab.click("D4, blank")
  link(tab, "amber", "A1 and B1 as same")
  tab.click("This one is honest")
  tab.visit("/?puzzle=2")
  expect tab.count(css(".tile.black:not(.given)")) == 0
  tab.click("A1, blank")

  tab.visit("/")
  expect tab.address() == "/?puzzle=2" and tab.is_visible("A1, black")
  tab.visit("/?puzzle=1")
  choose(tab, "amber")
  expect tab.is_visible("D4, black") and tab.is_visible("A1 and B1, same")
  expect tab.texts(css(".number-badge")) == ["?", "★", "5", "1"]
}

test "an undo is saved too" {
  tab = open_tab("/")
  tab.click("D4, blank")
  tab.click("Undo")
  tab.reload()
  expect tab.is_visible("D4, blank")
}

test "two tabs on one puzzle see each other's marks, and neither can undo the other's" {
  first = open_tab("/")
  second = open_tab("/")
  first.click("D4, blank")
  second.click("C4, blank")
  expect first.is_visible("C4, black") and second.is_visible("D4, black")
  expect first.is_disabled("Undo")
}

test "a move in another puzzle's tab leaves this one's history alone" {
  first = open_tab("/")
  first.click("D4, blank")
  open_tab("/?puzzle=2").click("A1, blank")
  expect not first.is_disabled("Undo") and first.is_visible("D4, black")
}

test "saved marks that break the rules are dropped" {
  tab = open_blank_tab()
  link_text = `{"pair":{"front":0,"back":99},"relation":"same"}`
  marks = `{"shades":["black","white"],"links":[` + link_text + `],"trusted":2}`
  tab.store(:local, "progress", `{"games":[{"puzzle":"1","marks":` + marks + `}]}`)
  tab.visit("/")
  expect tab.is_visible("A1, white, given") and tab.is_visible("B1, white")
  expect tab.texts(css(".number-badge")) == ["?", "?", "5", "1"]
  expect notice(tab).starts_with("Find the honest mirror")
}

test "the gallery shows a picture only once it's been solved" {
  tab = open_tab("/")
  tab.click("Puzzles")
  expect tab.count(css(".exhibits li:first-child .black")) == 4 and not tab.is_visible("Stairs")
  tab.click("Close")
  win_stairs(tab)
  tab.click("Start over")
  tab.reload()
  tab.click("Puzzles")
  expect tab.count(css(".exhibits li:first-child .black")) == 10 and tab.is_visible("Stairs")
  expect tab.texts(css(".solved-count")) == ["1 of 18 solved"]
}
