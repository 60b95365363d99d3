// Hints that point out a wrong mark, and the alarms that are shown over them.
import random { Rng }
import test_tabs { BrowserTab, css, open_tab }
import ./gallery
import ./game { Game, Move }
import ./helpers { hint_for, is_still_on, random_move }
import ./hint
import ./steps {
  choose, link_on_card, make_move, notice, save_marks, shade_by_keys, stored_progress,
}
import ./verdict
import ./words

with test_tabs

fn slip_at_b1() -> BrowserTab {
  tab = open_tab("/")
  shade_by_keys(tab, "B1 b, B1 h")
  tab
}

test "a hint about a wrong shade stays while other marks are added, until it's mended" {
  tab = slip_at_b1()
  shade_by_keys(tab, "D4 b")
  expect notice(tab) == "A slip | B1 has the wrong shade."
  expect tab.attribute(css(".pointed"), "transform") == "translate(150 50)"
  b1 = each("blank", "white")
  if b1 == "blank" { tab.click("Do it for me") } else { shade_by_keys(tab, "B1 w") }
  expect tab.is_visible("B1, {b1}") and tab.is_visible("D4, black")
  expect notice(tab).starts_with("Find the honest mirror") and tab.count(css(".pointed")) == 0
}

test "a hint about a wrong link stays until it's rubbed out" {
  tab = open_tab("/")
  link_on_card(tab, "sky", "B3 and B4 as opposite")
  shade_by_keys(tab, "D4 h, D4 b")
  expect notice(tab) == "A slip | The link between B3 and B4 is wrong."
  link_on_card(tab, "sky", "B3 and B4 as opposite")
  expect notice(tab).starts_with("Find the honest mirror")
}

test "a hint about a wrong name stays until another mirror is named" {
  tab = open_tab("/")
  choose(tab, "amber")
  tab.click("This one is honest")
  shade_by_keys(tab, "D4 h, D4 b")
  expect notice(tab) == "A slip | Amber isn't the honest mirror."
  choose(tab, "ruby")
  tab.click("This one is honest")
  expect notice(tab).starts_with("Find the honest mirror")
}

test "an alarm that a later move sets off is shown over a hint about a slip" {
  tab = slip_at_b1()
  shade_by_keys(tab, "A2 w")
  expect notice(tab).starts_with("No honest mirror is left")
  tab.click("Hint")
  shade_by_keys(tab, "D4 b")
  expect notice(tab) == "A slip | B1 has the wrong shade."
  link_on_card(tab, "amber", "A1 and B1 as same")
  expect notice(tab).starts_with("An impossible circle")
}

test "a hint that an alarm hides keeps its outline, and is back once the alarm is undone" {
  tab = slip_at_b1()
  shade_by_keys(tab, "A2 w")
  expect notice(tab).starts_with("No honest mirror is left") and not tab.is_visible("Do it for me")
  expect tab.attribute(css(".pointed"), "transform") == "translate(150 50)"
  tab.click("Undo")
  expect notice(tab) == "A slip | B1 has the wrong shade."
  expect tab.texts(css(".notice button")) == ["Do it for me", "Hide the hint"]
}

test "a hint about a slip outlasts its circle being shortened, but gives way to a second circle" {
  tab = open_tab("/")
  link_on_card(tab, "sky", "A3 and A4 as same")
  link_on_card(tab, "lime", "A3 and B4 as opposite")
  shade_by_keys(tab, "A3 h, A3 w")
  expect notice(tab) == "A slip | The link between A3 and A4 is wrong."
  link_on_card(tab, "sky", "C3 and C4 as same")
  shade_by_keys(tab, "C4 w")
  expect notice(tab).starts_with("2 impossible circles")
}

// It may be right or wrong, and changes no mark that's there.
fn added_mark(game: Game, edit rng: Rng) -> Move {
  loop {
    move = random_move(game, edit rng)
    after = game.after(move)
    if is_still_on(after, game) and not is_still_on(game, after) { return move }
  }
}

test "whatever is added, a slip's hint shows unless there's a new alarm, and rubs out just the slip" {
  set_time_limit(2m)
  var rng = random.new(each(0..4))
  tab = open_tab("/?puzzle=6")
  for _ in 0..6 {
    var asked = Game(gallery.exhibits[5].puzzle())
    while hint.next(asked)?.is_about_slip() != true or rng.chance(0.5) {
      asked.play(added_mark(asked, edit rng))
    }

    save_marks(tab, "6", asked.marks)
    tab.press("h")
    var game = copy asked
    for _ in 0..3 {
      make_move(tab, edit game, added_mark(game, edit rng))
      (then, now) = (verdict.of(asked), verdict.of(game))
      if now == then or not now.is_alarm() {
        expect notice(tab) == hint_for(asked)
      } else if then is not :knotted(_) {
        expect notice(tab).starts_with(words.describe(game, now).0)
      }
    }

    if tab.is_visible("Do it for me") {
      tab.click("Do it for me")
      slip = hint.next(asked) else panic("the game isn't won")
      expect stored_progress(tab).games[0].marks == game.after(slip.moves[0]).marks
    }
  }
}
