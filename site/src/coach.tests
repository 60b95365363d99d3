import random { Rng }
import test_tabs { BrowserTab, css, open_tab }
import ./gallery
import ./game { Game, Link, Marks }
import ./gems { gem }
import ./helpers { random_move }
import ./hint
import ./hint_words
import ./mirror { Pair }
import ./progress { Progress, SavedGame }
import ./steps {
  cell_labels, choose, link, notice, open_card, save_marks, shade_by_keys, stored_progress,
  supposed,
}
import ./verdict
import ./words

with test_tabs

test "a hint selects its mirror, and stays until it's been acted on" {
  tab = open_tab("/")
  tab.click("Hint")
  said =
    "Lime lies about every pair | Its number is 5, and it has just 5 pairs. So every one differs. "
      + "Link them as opposite."
  expect notice(tab) == said and tab.is_visible("Lime mirror")
  for two in ["B1 and D3", "C1 and D2", "A2 and C4", "B2 and C3"] {
    tab.click("Link {two} as opposite")
  }

  expect notice(tab) == said
  tab.click("Link A3 and B4 as opposite")
  expect notice(tab).starts_with("Find the honest mirror")
}

test "a hint points at the cells that it's about, and can be carried out" {
  tab = open_tab("/")
  link(tab, "lime", "A3 and B4 as opposite")
  tab.press("h")
  expect tab.count(css(".pointed")) == 1
  expect tab.attribute(css(".pointed"), "transform") == "translate(50 250)"
  tab.click("Do it for me")
  expect tab.is_visible("A3, white") and tab.count(css(".pointed")) == 0
}

test "a hint goes when its reason is undone" {
  tab = open_tab("/")
  link(tab, "lime", "A3 and B4 as opposite")
  tab.click("Hint")
  tab.click("Undo")
  expect notice(tab).starts_with("Find the honest mirror")
}

test "a hint goes when its reason is rubbed out" {
  tab = open_tab("/")
  link(tab, "lime", "A3 and B4 as opposite")
  tab.click("Hint")
  expect notice(tab).starts_with("Follow Lime's links")
  tab.click("Link A3 and B4 as opposite")
  expect notice(tab).starts_with("Find the honest mirror") and tab.count(css(".pointed")) == 0
}

// In Hourglass, the fourth hint's argument goes by way of C4 and D5.
test "a hint keeps its whole argument while the player works on it" {
  tab = open_tab("/?puzzle=6")
  tab.click("Walk me through it")
  for _ in 0..3 { tab.click("Do it for me") }

  said = notice(tab)
  expect said.contains("Then your marks give C4 ≠ D5.")
  link(tab, "violet", "C4 and D5 as same")
  expect notice(tab) == said
}

test "a hint goes when the game is started over, here or in another tab" {
  tab = open_tab("/")
  link(tab, "lime", "A3 and B4 as opposite")
  tab.click("Hint")
  expect notice(tab).starts_with("Follow Lime's links")
  starter = if each(false, true) { open_tab("/") } else { tab }
  starter.click("Start over")
  expect notice(tab).starts_with("Find the honest mirror")
}

test "an alarm is shown over a hint, and the next hint finds the slip" {
  tab = open_tab("/")
  tab.click("Hint")
  tab.click("Link B1 and D3 as same")
  expect notice(tab).starts_with("Lime's number is broken")
  tab.click("Hint")
  expect notice(tab) == "A slip | The link between B1 and D3 is wrong."
  tab.click("Do it for me")
  expect tab.is_visible("B1 and D3, unknown")
}

test "the walkthrough goes from hint to hint until the game is won" {
  tab = open_tab("/")
  tab.click("Walk me through it")
  for _ in 0..9 { tab.click("Do it for me") }

  expect notice(tab).starts_with("Ruby is the honest mirror")
}

test "the walkthrough can be left" {
  tab = open_tab("/")
  tab.click("Walk me through it")
  tab.click("I'll take it from here")
  tab.click("D4, blank")
  expect notice(tab).starts_with("Find the honest mirror")
}

test "in a trial, a hint says when there's no supposition, or an alarm is showing" {
  tab = open_tab("/")
  shade_by_keys(tab, "B1 s, B1 h")
  expect notice(tab).starts_with("There's no supposition yet")
    and not tab.is_visible("Do it for me")
  shade_by_keys(tab, "B1 b, A2 w")
  expect notice(tab).starts_with("No honest mirror is left")
  tab.click("Hint")
  expect notice(tab)
    .starts_with("An alarm is showing | No honest mirror is left. There's no next step")
  expect tab.is_visible("Rule it out") and not tab.is_visible("Do it for me")
}

fn take_hints(tab: BrowserTab) {
  tab.click("Hint")
  while tab.is_visible("Do it for me") {
    expect not notice(tab).starts_with("A slip") and not notice(tab).starts_with("Suppose…")
    tab.click("Do it for me")
    tab.press("h")
  }
}

test "hints follow a wrong supposition with trial marks, and find the slip once it's kept" {
  tab = open_tab("/?puzzle=6")
  tab.click("Suppose")
  tab.right_click("B1, blank")
  take_hints(tab)
  expect notice(tab).starts_with("No plain step is left")
    and tab.is_visible("A2, black, trial mark")
  cells = cell_labels(tab)
  expect cells.all(it => ["blank", "given", "trial mark"].any(end => it.ends_with(end)))
  expect tab.count(css(".pending .bead")) == tab.count(css(".pending .bead .diamond"))

  tab.reload()
  tab.click("Puzzles")
  tab.click("No. 1")
  tab.back()
  expect cell_labels(tab) == cells and supposed(tab) == "B1 is supposed white."
  tab.click("Keep it")
  expect cell_labels(tab) == cells.map(it => it.replace(", trial mark", ""))
  tab.click("Hint")
  expect notice(tab).starts_with("A slip")
}

test "hints follow a right supposition to a win, which ends the trial" {
  tab = open_tab("/")
  shade_by_keys(tab, "B1 s, B1 w")
  take_hints(tab)
  expect notice(tab).starts_with("Ruby is the honest mirror") and supposed(tab) == ""
  expect tab.count(css(".diamond")) == 0 and tab.is_visible("B1, white")
  tab.click("Puzzles")
  expect tab.is_visible("Stairs")
}

// Kept, the wrong supposition is still on the board, and its hint would make a wrong sure mark.
test "a trial's hint goes when the trial is kept, here or in another tab" {
  tab = open_tab("/")
  shade_by_keys(tab, "B1 s, B1 b, B1 h")
  expect notice(tab).starts_with("Only Ruby can be honest")
  keeper = if each(false, true) { open_tab("/") } else { tab }
  keeper.click("Keep it")
  expect notice(tab).starts_with("Find the honest mirror")
}

test "a hint from before a trial doesn't make its supposition" {
  tab = open_tab("/")
  is_walking = each(false, true)
  tab.click(if is_walking { "Walk me through it" } else { "Hint" })
  tab.click("Suppose")
  expect not tab.is_visible("Do it for me")
  tab.click("Drop it")
  expect tab.is_visible("Do it for me") == is_walking
}

fn hourglass_at_its_supposition() -> BrowserTab {
  tab = open_tab("/?puzzle=6")
  tab.click("Walk me through it")
  for _ in 0..3 {
    expect not tab.is_visible("Show me")
    tab.click("Do it for me")
  }

  expect notice(tab).starts_with("Suppose… | Say D4 and C5 were opposite.")
  tab
}

test "Show me tries a hint's supposition until it's ruled out, and the walkthrough goes on" {
  tab = hourglass_at_its_supposition()
  expect tab.texts(css(".notice button")) == ["Do it for me", "Show me", "I'll take it from here"]
  before = stored_progress(tab).games[0].marks
  tab.click("Show me")
  expect supposed(tab) == "D4 and C5 are supposed opposite." and not tab.is_visible("Rule it out")
  while tab.is_visible("Do it for me") { tab.click("Do it for me") }

  expect notice(tab).starts_with("No honest mirror is left")
  expect tab.is_visible("C4 and D5, opposite, trial mark")
  tab.click("Rule it out")
  d4_is_c5 = Link { pair: Pair { front: 18, back: 22 }, relation: :same }
  expect stored_progress(tab).games[0]
    == SavedGame { puzzle: "6", marks: Marks { ..before, links: before.links + [d4_is_c5] } }
  expect notice(tab).contains("Your links run C4 = C5 = D4.")
}

test "outside a walkthrough, Show me's hints end with its trial" {
  tab = hourglass_at_its_supposition()
  tab.click("I'll take it from here")
  tab.click("Hint")
  tab.click("Show me")
  ending = each("Undo", "Drop it", "Keep it", "Rule it out")
  expect tab.is_visible("Do it for me")
  if ending == "Rule it out" {
    while tab.is_visible("Do it for me") { tab.click("Do it for me") }
  }

  tab.click(ending)
  expect supposed(tab) == "" and notice(tab).starts_with("Find the honest mirror")
  tab.click("Suppose")
  expect notice(tab).starts_with("Find the honest mirror")
}

test "Show me can't suppose a link that the player has since made sure" {
  tab = hourglass_at_its_supposition()
  tab.click("Link D4 and C5 as opposite")
  expect tab.is_disabled("Show me")
}

test "every picture is won with Show me and Rule it out at each supposition" {
  set_time_limit(2m)
  number = each(1..=18)
  tab = open_tab("/?puzzle={number}")
  tab.click("Walk me through it")
  var ruled_out = 0
  while not notice(tab).contains("is the honest mirror") {
    if not notice(tab).starts_with("Suppose…") {
      tab.click("Do it for me")
      continue
    }

    tab.click("Show me")
    while not tab.is_visible("Rule it out") { tab.click("Do it for me") }

    expect tab.count(css(".notice.alarm")) == 1
    tab.click("Rule it out")
    expect not notice(tab).starts_with("A slip")
    ruled_out += 1
  }

  expect (ruled_out > 0) == [6, 9, 10, 11, 12, 14, 15, 16, 17, 18].has(number)
}

fn make(tab: BrowserTab, edit game: Game, move: Move) {
  clues = game.puzzle.clues
  match move {
    :shade(cell, shade) =>
      tab.press_in(css("#cell-{cell}"), shade.map(it => it.name[..1]) else "backspace")
    // A button that's pressed again rubs its mark out.
    :link(pair, relation) => if relation != game.link_on(pair) {
      (at, _) = clues.pair_between(pair.front, pair.back) else panic("it's a mirrored pair")
      pressed = relation else game.link_on(pair) else panic("they aren't both none")
      link(tab, gem(at).name, "{words.pair_name(pair, clues.side)} as {pressed.name}")
    }
    :trust(at) => if at != game.marks.trusted {
      pressed = at else game.marks.trusted else panic("they aren't both none")
      open_card(tab, gem(pressed).name)
      tab.click("This one is honest")
    }
  }

  game.play(move)
}

fn hint_for(game: Game) -> Text {
  (heading, detail) = hint_words.describe(game, hint.next(game) else panic("the game isn't won"))
  "{heading} | {detail}"
}

fn is_still_on(board: Game, earlier: Game) -> Bool {
  earlier.marks.links.all(made => board.marks.links.has(made))
    and (earlier.marks.trusted is none or earlier.marks.trusted == board.marks.trusted)
    and every cell, shade in earlier.marks.shades {
      shade is none or board.marks.shades[cell] == shade
    }
}

// Hourglass's hints count, follow, chain and suppose. This starts from each of them in turn.
test "a hint that's showing is always the hint for marks that are still on the board" {
  set_time_limit(2m)
  var rng = random.new(each(0..3)), start = Game(gallery.exhibits[5].puzzle())
  tab = open_tab("/?puzzle=6")
  while hint.next(start) is some(given) {
    save_marks(tab, "6", start.marks)
    tab.press("h")
    expect notice(tab) == hint_for(start)
    var game = copy start, boards: List<Game> = [start]
    while tab.is_visible("Do it for me") {
      expect boards.any(board => is_still_on(game, board) and notice(tab) == hint_for(board))

      // Hints rest on links above all, and a move at random would seldom find one that's there.
      move = match rng.choice(game.marks.links) {
        some(made) if rng.chance(0.25) => Move.link(made.pair, made.relation.other())
        else => random_move(game, edit rng)
      }

      make(tab, edit game, move)
      boards.push(game)
    }

    for move in given.moves { start.play(move) }
  }
}

fn slip_at_b1() -> BrowserTab {
  tab = open_tab("/")
  shade_by_keys(tab, "B1 b, B1 h")
  tab
}

test "a hint about a wrong shade stays while other marks are added, until it's mended" {
  tab = slip_at_b1()
  shade_by_keys(tab, "D4 b")
  expect notice(tab) == "A slip | B1 has the wrong shade."
  expect tab.attribute(css(".pointed"), "transform") == "translate(150 50)"
  b1 = each("blank", "white")
  if b1 == "blank" { tab.click("Do it for me") } else { shade_by_keys(tab, "B1 w") }
  expect tab.is_visible("B1, {b1}") and tab.is_visible("D4, black")
  expect notice(tab).starts_with("Find the honest mirror") and tab.count(css(".pointed")) == 0
}

test "an alarm that a later move sets off is shown over a hint about a slip" {
  tab = slip_at_b1()
  shade_by_keys(tab, "A2 w")
  expect notice(tab).starts_with("No honest mirror is left")
  tab.click("Hint")
  shade_by_keys(tab, "D4 b")
  expect notice(tab) == "A slip | B1 has the wrong shade."
  link(tab, "amber", "A1 and B1 as same")
  expect notice(tab).starts_with("An impossible circle")
}

test "a hint about a slip outlasts its circle being shortened, but gives way to a second circle" {
  tab = open_tab("/")
  link(tab, "sky", "A3 and A4 as same")
  link(tab, "lime", "A3 and B4 as opposite")
  shade_by_keys(tab, "A3 h, A3 w")
  expect notice(tab) == "A slip | The link between A3 and A4 is wrong."
  link(tab, "sky", "C3 and C4 as same")
  shade_by_keys(tab, "C4 w")
  expect notice(tab).starts_with("2 impossible circles")
}

test "a hint about a wrong link stays until it's rubbed out" {
  tab = open_tab("/")
  link(tab, "sky", "B3 and B4 as opposite")
  shade_by_keys(tab, "D4 h, D4 b")
  expect notice(tab) == "A slip | The link between B3 and B4 is wrong."
  link(tab, "sky", "B3 and B4 as opposite")
  expect notice(tab).starts_with("Find the honest mirror")
}

test "a hint about a wrong name stays until another mirror is named" {
  tab = open_tab("/")
  choose(tab, "amber")
  tab.click("This one is honest")
  shade_by_keys(tab, "D4 h, D4 b")
  expect notice(tab) == "A slip | Amber isn't the honest mirror."
  choose(tab, "ruby")
  tab.click("This one is honest")
  expect notice(tab).starts_with("Find the honest mirror")
}

// It may be right or wrong, and changes no mark that's there.
fn added_mark(game: Game, edit rng: Rng) -> Move {
  loop {
    move = random_move(game, edit rng)
    after = game.after(move)
    if is_still_on(after, game) and not is_still_on(game, after) { return move }
  }
}

test "whatever is added, a slip's hint shows unless there's a new alarm, and rubs out just the slip" {
  set_time_limit(2m)
  var rng = random.new(each(0..4))
  tab = open_tab("/?puzzle=6")
  for _ in 0..6 {
    var asked = Game(gallery.exhibits[5].puzzle())
    while hint.next(asked)?.is_about_mistake() != true or rng.chance(0.5) {
      asked.play(added_mark(asked, edit rng))
    }

    save_marks(tab, "6", asked.marks)
    tab.press("h")
    var game = copy asked
    for _ in 0..3 {
      make(tab, edit game, added_mark(game, edit rng))
      (then, now) = (verdict.of(asked), verdict.of(game))
      if now == then or not now.is_alarm() {
        expect notice(tab) == hint_for(asked)
      } else if then is not :knotted(_) {
        expect notice(tab).starts_with(words.describe(game, now).0)
      }
    }

    if tab.is_visible("Do it for me") {
      tab.click("Do it for me")
      slip = hint.next(asked) else panic("the game isn't won")
      expect stored_progress(tab).games[0].marks == game.after(slip.moves[0]).marks
    }
  }
}
