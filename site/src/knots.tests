// These read back every cell, rope and sign of the circles on the board.
import random
import test_tabs { BrowserTab, css, open_tab }
import ./gallery
import ./game { Game }
import ./grid { Shade }
import ./steps { link_on_card, notice, open_with_marks, sign }
import ./ties { Relation }

with test_tabs

// A link, with the path of its rope and the place of its bead.
data Drawn { rope: Text, bead: Text, relation: Relation }

// The circle at this place among those on the board has these cells and links, and no others.
fn expect_circle(tab: BrowserTab, at: Int, cells: [Text], links: [Drawn]) {
  knot = ".knot:nth-child({at + 1} of .knot)"
  beads = ".knot-beads:nth-child({at + 1} of .knot-beads)"
  expect tab.count(css("{knot} .knotted-cell")) == cells.size
  for name in cells {
    (x, y) = ((Int(name[0]) - Int('A')) * 100 + 50, (Int(name[1]) - Int('1')) * 100 + 50)
    outline = css("{knot} .knotted-cell[data-cell={name}]")
    expect tab.attribute(outline, "transform") == "translate({x} {y})"
  }

  for part in ["{knot} .glow", "{knot} .rope", "{beads} .knotted-bead"] {
    expect tab.count(css(part)) == links.size
  }

  for drawn in links {
    expect tab.is_visible(css("{knot} .glow[d='{drawn.rope}']"))
    expect tab.is_visible(css("{knot} .rope[d='{drawn.rope}']"))
    face = css("{beads} .knotted-bead[transform='{drawn.bead}'] .sign")
    expect tab.attribute(face, "d") == sign(drawn.relation)
  }
}

fn draw_chain_of_five(tab: BrowserTab) {
  link_on_card(tab, "pearl", "E5 and F5 as same")
  link_on_card(tab, "jade", "D3 and F5 as opposite")
  link_on_card(tab, "lime", "D3 and C4 as opposite")
  link_on_card(tab, "jade", "C4 and E6 as opposite")
  link_on_card(tab, "pearl", "E6 and F6 as same")
}

fn draw_circle_of_six(tab: BrowserTab) {
  draw_chain_of_five(tab)
  link_on_card(tab, "cobalt", "E5 and F6 as same")
}

// The positions were worked out by hand.
fn expect_circle_of_six(tab: BrowserTab, at: Int) {
  expect_circle(
    tab,
    at,
    ["E5", "F5", "D3", "C4", "E6", "F6"],
    [
      Drawn { rope: "M450 450Q500 450 550 450", bead: "translate(500 450)", relation: :same },
      Drawn { rope: "M350 250Q406 394 550 450", bead: "translate(428 372)", relation: :opposite },
      Drawn { rope: "M350 250Q300 300 250 350", bead: "translate(300 300)", relation: :opposite },
      Drawn { rope: "M250 350Q306 494 450 550", bead: "translate(328 472)", relation: :opposite },
      Drawn { rope: "M450 550Q500 550 550 550", bead: "translate(500 550)", relation: :same },
      Drawn { rope: "M450 450Q448 552 550 550", bead: "translate(474 526)", relation: :same },
    ],
  )
}

test "a circle of six is drawn and told in full" {
  tab = open_tab("/?puzzle=13")
  draw_circle_of_six(tab)
  expect tab.count(css(".knot")) == 1
  expect_circle_of_six(tab, 0)
  expect notice(tab)
    == "An impossible circle | Follow F6 = E6 ≠ C4 ≠ D3 ≠ F5 = E5 = F6, and F6 is its own opposite. "
      + "One of these links is wrong."
}

fn suppose_circle_of_six(tab: BrowserTab) {
  draw_chain_of_five(tab)
  tab.click("Suppose")
  link_on_card(tab, "cobalt", "E5 and F6 as same")
}

test "a circle lies behind the numbers, and shows its one trial link, which can be ruled out" {
  tab = open_tab("/?puzzle=13")
  suppose_circle_of_six(tab)
  expect_circle_of_six(tab, 0)
  expect tab.attribute(css(".knotted-bead:has(.diamond)"), "transform") == "translate(474 526)"
  expect tab.count(css(".knot ~ .number-badge")) == 10
    and tab.count(css(".number-badge ~ .knot")) == 0
  tab.click("Rule it out")
  expect tab.count(css(".knot")) == 0 and tab.count(css(".diamond")) == 0
  expect tab.is_visible("E5 and F6, opposite") and tab.count(css(".pending .bead")) == 5
}

test "a second circle is drawn as fully as the first" {
  // A1 is given as white.
  tab = open_tab("/?puzzle=13")
  link_on_card(tab, "violet", "A1 and A4 as same")
  tab.press_in("A4, blank", "b")
  draw_circle_of_six(tab)
  expect tab.count(css(".knot")) == 2
  expect_circle_of_six(tab, 0)
  expect_circle(
    tab,
    1,
    ["A1", "A4"],
    [Drawn { rope: "M50 50Q150 200 50 350", bead: "translate(100 200)", relation: :same }],
  )
}

fn drawn_as(game: Game, tie: Tie) -> Drawn {
  for pair, bead in layout.beads(game.puzzle.clues) {
    if [pair.front, pair.back].sorted() != [tie.from, tie.to].sorted() { continue }
    rope = layout.thread_path(pair, bead, game.puzzle.clues.side)
    return Drawn { rope, bead: bead.transform(), relation: tie.relation }
  }

  panic("only mirrored pairs are linked")
}

// Every pair is linked, so there are many circles, and some are long.
test "every circle in the verdict is drawn in full" {
  set_time_limit(2m)
  var rng = random.new(each(0..8)), game = Game(gallery.exhibits[12].puzzle())
  for pair in game.puzzle.clues.mirrors.flat_map(clue => clue.pairs) {
    game.play(:link(pair, Relation.all[rng.below(2)]))
  }

  for _ in 0..rng.below(10) { game.play(:shade(rng.below(49), Shade.all[rng.below(2)])) }

  :knotted(knots) = verdict.of(game) else panic("so many links at random can't be kept")
  tab = open_with_marks("13", game.marks)
  expect tab.count(css(".knot")) == knots.size
  for at, knot in knots {
    cells = Set.of(knot.links.flat_map(tie => [tie.from, tie.to]))
    expect_circle(
      tab,
      at,
      cells.map(cell => grid.cell_name(cell, 7)),
      knot.links.map(tie => drawn_as(game, tie)),
    )
  }
}
