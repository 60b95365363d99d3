import test_tabs { css, open_tab }
import ./gallery
import ./game { Marks }
import ./steps { choose, link_on_card, notice, open_with_marks, save_marks, shade_stairs }

with test_tabs

test "an impossible circle of links is highlighted in full, and nothing else is" {
  tab = open_tab("/")
  link_on_card(tab, "ruby", "B1 and A2 as same")
  link_on_card(tab, "amber", "A2 and B2 as same")
  link_on_card(tab, "lime", "B2 and C3 as opposite")
  link_on_card(tab, "sky", "C3 and C4 as same")
  expect tab.count(css(".knot")) == 0
  link_on_card(tab, "lime", "A2 and C4 as same")

  expect notice(tab)
    == "An impossible circle | Follow C4 = C3 ≠ B2 = A2 = C4, and C4 is its own opposite. "
      + "One of these links is wrong."
  expect tab.count(css(".knotted-cell")) == 4 and tab.count(css(".rope")) == 4
  for name in ["A2", "B2", "C3", "C4"] {
    expect tab.count(css(".knotted-cell[data-cell={name}]")) == 1
  }

  for path in [
    "M50 150Q100 150 150 150",
    "M150 150Q148 252 250 250",
    "M250 250Q250 300 250 350",
    "M50 150Q106 294 250 350",
  ] {
    expect tab.count(css(".rope[d='{path}']")) == 1
  }

  tab.click("Link A2 and C4 as opposite")
  expect tab.count(css(".knot")) == 0
}

test "links that clash with the shades at their ends are highlighted too" {
  tab = open_tab("/")
  link_on_card(tab, "sky", "A3 and A4 as same")
  link_on_card(tab, "lime", "A3 and B4 as opposite")
  expect notice(tab)
    == "An impossible circle | A4 is black and A4 = A3 ≠ B4, which makes B4 white. But it's black. "
      + "A link or a shade is wrong."
  expect tab.count(css(".knotted-cell")) == 3 and tab.count(css(".rope")) == 2
}

test "two circles are both shown, and a bead in one leads to its mirror" {
  tab = open_tab("/")
  link_on_card(tab, "amber", "A1 and B1 as same")
  tab.click("B1, blank")
  link_on_card(tab, "sky", "C3 and C4 as opposite")
  tab.click("C4, blank")
  expect tab.count(css(".knot")) == 2 and notice(tab).starts_with("2 impossible circles")
  bead = css(".knotted-bead[transform='translate(100 50)']")
  tab.click(bead)
  expect tab.is_visible("Amber mirror")
  tab.click(bead)
  expect tab.is_visible("A1 and B1, opposite") and tab.count(css(".knot")) == 1
}

test "a broken number is named" {
  tab = open_tab("/")
  link_on_card(tab, "lime", "B1 and D3 as same")
  expect notice(tab)
    == "Lime's number is broken | All 5 of its pairs differ, but you've left room for only 4."
  expect tab.attribute(css(".number-badge[data-gem=lime]"), "data-standing") == "too_few"
}

test "the right pattern asks for the honest mirror, and a liar won't do" {
  tab = open_tab("/")
  expect notice(tab).starts_with("Find the honest mirror")
  shade_stairs(tab)
  expect notice(tab).starts_with("The pattern fits")
  expect tab.texts(css(".notice button")) == ["It's Ruby", "It's Amber"]
  tab.click("It's Amber")
  expect notice(tab).starts_with("Amber isn't honest")
  tab.click("It's Ruby")
  expect notice(tab).starts_with("Ruby is the honest mirror")
  expect tab.texts(css(".number-badge")) == ["★", "1", "5", "1"]
}

test "marks that leave no mirror honest, or two, are called out" {
  tab = open_tab("/")
  for two in ["B1 and A2", "C1 and A3", "C2 and B3"] { link_on_card(tab, "ruby", "{two} as same") }

  for two in ["A1 and B1", "A2 and B2", "A3 and B3"] { link_on_card(tab, "amber", "{two} as same") }

  expect notice(tab).starts_with("Too many honest mirrors")
  link_on_card(tab, "amber", "A3 and B3 as opposite")
  expect notice(tab).starts_with("Find the honest mirror")
  link_on_card(tab, "ruby", "C2 and B3 as opposite")
  expect notice(tab).starts_with("No honest mirror is left")
}

test "a clash between a black and a white end is told the right way round" {
  tab = open_tab("/")
  link_on_card(tab, "amber", "A1 and B1 as same")
  tab.click("B1, blank")
  expect notice(tab)
    == "An impossible circle | A1 is white and A1 = B1, which makes B1 white. But it's black. A link or a shade is wrong."
}

test "naming a liar gives nothing away until the marks catch it" {
  tab = open_tab("/")
  choose(tab, "amber")
  tab.click("This one is honest")
  expect notice(tab).starts_with("Find the honest mirror")
  tab.click("Link A3 and B3 as opposite")
  expect notice(tab).starts_with("Amber isn't honest")
}

test "every suspect is offered, and the win names the one that's honest" {
  answer = gallery.exhibits[8].puzzle().answer
  tab = open_with_marks("9", Marks { shades: answer.map(shade => some(shade)) })
  expect tab.texts(css(".notice button")) == ["It's Sky", "It's Violet", "It's Lemon"]
  tab.click("It's Lemon")
  expect notice(tab).starts_with("Lemon is the honest mirror")
  expect tab.attribute(css(".glass.honest"), "data-gem") == "lemon"
  expect tab.texts(css(".plaque h2")) == ["Cat"]
}

test "a suspect isn't left showing when its button goes from under the pointer" {
  tab = open_tab("/")
  shade_stairs(tab)
  tab.hover("It's Ruby")
  expect tab.count(css(".patch")) == 1
  tab.press("ctrl+z")
  tab.hover("How to play")
  expect tab.count(css(".patch")) == 0
}

type Change = rub_out | undo | redo | start_over | other_tab

test "however the game changes, only a mirror that's chosen or pointed at is shown" {
  set_time_limit(2m)
  answer = gallery.exhibits[0].puzzle().answer
  tab = open_with_marks("1", Marks { shades: answer.map(shade => some(shade)) })

  // There's now a step to undo and one to redo, and either leaves a cell blank.
  for key in ["backspace", "b", "backspace", "ctrl+z"] { tab.press_in(css("#cell-15"), key) }

  tab.hover(each("It's Ruby", css(".number-badge[data-gem=sky]"), "Choose Sky mirror, 1 lie"))
  expect tab.count(css(".patch")) == 1
  match each(Change.all) {
    :rub_out => tab.press("backspace")
    :undo => tab.press("ctrl+z")
    :redo => tab.press("ctrl+shift+z")
    :start_over => tab.press_in("Start over", "enter")
    :other_tab => save_marks(tab, "1", Marks {})
  }

  tab.hover("How to play")
  expect tab.is_visible("D4, blank") and tab.count(css(".patch")) == 0
}
