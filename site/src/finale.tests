import test_tabs { BrowserTab, becomes_true, css, open_tab }
import ./steps { link_on_card, wait_for_board, walk_to_the_end, win_stairs }

with test_tabs

test "winning names the picture, counts the lies and leads to the next puzzle" {
  tab = open_tab("/")
  expect not tab.is_visible("Next puzzle")
  win_stairs(tab)
  expect tab.texts(css(".plaque h2, .plaque p"))
    == ["Stairs", "You saw through 7 lies, told by 3 mirrors."]
  expect tab.attribute(css(".glass.honest"), "data-gem") == "ruby"
  tab.click("Next puzzle")
  expect tab.address() == "/?puzzle=2" and tab.count(css(".plaque")) == 0
}

test "the moves that README.md gives win No. 1" {
  tab = open_tab("/?puzzle=1")
  for name in ["C2", "D2", "B3", "D3", "C4", "D4"] { tab.click("{name}, blank") }

  for name in ["B1", "C1", "A2", "B2", "A3"] {
    tab.click("{name}, blank")
    tab.click("{name}, black")
  }

  expect tab.is_visible("The pattern fits")
  tab.click("It's Ruby")
  expect tab.is_visible("Ruby is the honest mirror") and tab.is_visible("Stairs")
  tab.click("Start over")
  expect tab.is_visible("Walk me through it")
}

test "a wrong link doesn't stand in the way of a win, or outlast it" {
  tab = open_tab("/")
  link_on_card(tab, "sky", "A3 and A4 as same")
  win_stairs(tab)
  expect tab.is_visible("Stairs") and tab.count(css(".knot, .thread")) == 0
  tab.click("Choose Sky mirror, 1 lie")
  expect tab.is_visible("A3 and A4, opposite") and tab.is_disabled("Link A3 and A4 as same")
  expect tab.texts(css(".standing")) == ["Exactly 1 of its 4 pairs differs, just as you have it."]
}

test "the last exhibit leads on to a fresh puzzle" {
  tab = open_tab("/?puzzle=18")
  walk_to_the_end(tab)
  expect tab.is_visible("Hand mirror")
  tab.click("Make me a fiendish one")
  expect becomes_true(10s, () => tab.is_visible("Walk me through it"))
  expect tab.address().starts_with("/?puzzle=fiendish-")
}

test "the walkthrough wins a daily or an endless puzzle, which leads on to another of its level" {
  set_time_limit(2m)
  (key, level) = each(
    ("daily-gentle-2027-03-01", "gentle"),
    ("daily-2027-03-01", "tricky"),
    ("daily-fiendish-2027-03-06", "fiendish"),
    ("gentle-1", "gentle"),
  )
  tab = open_tab("/?puzzle={key}")
  wait_for_board(tab)
  walk_to_the_end(tab)
  expect tab.texts(css(".plaque h2")) == ["Solved"]
  tab.click("Puzzles")
  tick = if key == "daily-gentle-2027-03-01" { " ✓" } else { "" }
  expect tab.texts(css(".daily")) == ["Today's puzzle{tick} Gentle 5×5"]
  expect tab.texts(css(".solved-count")) == ["0 of 18 solved"]
  tab.click("Close")
  tab.click("Make me a {level} one")
  expect tab.address().starts_with("/?puzzle={level}-") and tab.address() != "/?puzzle={key}"
}
