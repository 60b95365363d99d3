// When a hint comes and goes. See also slips.tests, trial_hints.tests and show_me.tests.
import random
import test_tabs { css, open_tab }
import ./gallery
import ./game { Game }
import ./helpers { hint_for, is_still_on, random_move }
import ./hint
import ./steps { link_on_card, make_move, notice, save_marks }

with test_tabs

test "a hint selects its mirror, and stays until it's been acted on" {
  tab = open_tab("/")
  tab.click("Hint")
  said =
    "Lime lies about every pair | Its number is 5, and it has just 5 pairs. So every one differs. "
      + "Link them as opposite."
  expect notice(tab) == said and tab.is_visible("Lime mirror")
  for two in ["B1 and D3", "C1 and D2", "A2 and C4", "B2 and C3"] {
    tab.click("Link {two} as opposite")
  }

  expect notice(tab) == said
  tab.click("Link A3 and B4 as opposite")
  expect notice(tab).starts_with("Find the honest mirror")
}

test "a hint points at the cells that it's about, and can be carried out" {
  tab = open_tab("/")
  link_on_card(tab, "lime", "A3 and B4 as opposite")
  tab.press("h")
  expect tab.count(css(".pointed")) == 1
  expect tab.attribute(css(".pointed"), "transform") == "translate(50 250)"
  tab.click("Do it for me")
  expect tab.is_visible("A3, white") and tab.count(css(".pointed")) == 0
}

test "a hint goes when its reason is undone" {
  tab = open_tab("/")
  link_on_card(tab, "lime", "A3 and B4 as opposite")
  tab.click("Hint")
  tab.click("Undo")
  expect notice(tab).starts_with("Find the honest mirror")
}

test "a hint goes when its reason is rubbed out" {
  tab = open_tab("/")
  link_on_card(tab, "lime", "A3 and B4 as opposite")
  tab.click("Hint")
  expect notice(tab).starts_with("Follow Lime's links")
  tab.click("Link A3 and B4 as opposite")
  expect notice(tab).starts_with("Find the honest mirror") and tab.count(css(".pointed")) == 0
}

// In Hourglass, the fourth hint's argument goes by way of C4 and D5.
test "a hint keeps its whole argument while the player works on it" {
  tab = open_tab("/?puzzle=6")
  tab.click("Walk me through it")
  for _ in 0..3 { tab.click("Do it for me") }

  said = notice(tab)
  expect said.contains("Then your marks give C4 ≠ D5.")
  link_on_card(tab, "violet", "C4 and D5 as same")
  expect notice(tab) == said
}

test "a hint goes when the game is started over, here or in another tab" {
  tab = open_tab("/")
  link_on_card(tab, "lime", "A3 and B4 as opposite")
  tab.click("Hint")
  expect notice(tab).starts_with("Follow Lime's links")
  starter = if each(false, true) { open_tab("/") } else { tab }
  starter.click("Start over")
  expect notice(tab).starts_with("Find the honest mirror")
}

test "an alarm is shown over a hint, and the next hint finds the slip" {
  tab = open_tab("/")
  tab.click("Hint")
  tab.click("Link B1 and D3 as same")
  expect notice(tab).starts_with("Lime's number is broken")
  tab.click("Hint")
  expect notice(tab) == "A slip | The link between B1 and D3 is wrong."
  tab.click("Do it for me")
  expect tab.is_visible("B1 and D3, unknown")
}

test "the walkthrough goes from hint to hint until the game is won" {
  tab = open_tab("/")
  tab.click("Walk me through it")
  for _ in 0..9 { tab.click("Do it for me") }

  expect notice(tab).starts_with("Ruby is the honest mirror")
}

test "the walkthrough can be left" {
  tab = open_tab("/")
  tab.click("Walk me through it")
  tab.click("I'll take it from here")
  tab.click("D4, blank")
  expect notice(tab).starts_with("Find the honest mirror")
}

// Hourglass's hints count, follow, chain and suppose. This starts from each of them in turn.
test "a hint that's showing is always the hint for marks that are still on the board" {
  set_time_limit(2m)
  var rng = random.new(each(0..3)), start = Game(gallery.exhibits[5].puzzle())
  tab = open_tab("/?puzzle=6")
  while hint.next(start) is some(given) {
    save_marks(tab, "6", start.marks)
    tab.press("h")
    expect notice(tab) == hint_for(start)
    var game = copy start, boards: List<Game> = [start]
    while tab.is_visible("Do it for me") {
      expect boards.any(board => is_still_on(game, board) and notice(tab) == hint_for(board))

      // Hints rest on links above all, and a move at random would seldom find one that's there.
      move = match rng.choice(game.marks.links) {
        some(made) if rng.chance(0.25) => Move.link(made.pair, made.relation.other())
        else => random_move(game, edit rng)
      }

      make_move(tab, edit game, move)
      boards.push(game)
    }

    for move in given.moves { start.play(move) }
  }
}
