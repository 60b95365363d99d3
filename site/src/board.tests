// These read the drawing back, and compare it with positions that were worked out by hand.
import test_tabs { BrowserTab, css, open_tab, wait }
import ./gallery
import ./game { Move }
import ./gems { Gem }
import ./grid { Shade }
import ./helpers { pair, stairs_after }
import ./steps { choose, link_on_card, open_with_marks, sign, wait_for_board }
import ./ties { Relation }

with test_tabs

fn has_one(tab: BrowserTab, selector: Str) -> Bool { tab.count(css(selector)) == 1 }

test "each number sits at the head of its own glass" {
  tab = open_tab("/")
  for (gem, head) in [("ruby", "0 0"), ("amber", "100 0"), ("lime", "400 0"), ("sky", "0 300")] {
    expect tab.attribute(css(".number-badge[data-gem={gem}]"), "transform") == "translate({head})"
    expect has_one(tab, ".glass[data-gem={gem}] .pane[d^='M{head}L']")
  }
}

test "each mirror's name is by its number, on the board and in the row, with none chosen" {
  tab = open_tab("/?puzzle=13")
  names: List<Text> = [
    "Ruby", "Amber", "Lime", "Sky", "Violet", "Jade", "Rose", "Lemon", "Cobalt", "Pearl",
  ]
  expect tab.texts(css(".name-tag")) == names and tab.texts(css(".mirror-button .name")) == names
  for name in names {
    expect tab.attribute(css(".name-tag", text: name), "transform")
      == tab.attribute(css(".number-badge[data-gem={name.lower_ascii()}]"), "transform")
  }
}

// No. 13 has Violet at the left edge, under row 2's number, and No. 17 has Cobalt under row 5's.
test "no name covers a row's number or a column's letter, on a phone or a desktop" {
  set_time_limit(2m)
  tab = open_tab("/?puzzle={each(1, 5, 9, 13, 17, 18)}")
  for (width, height) in [(1280, 800), (360, 740)] {
    tab.resize(width, height)
    expect_clear_coordinates(tab)
  }
}

fn expect_clear_coordinates(tab: BrowserTab) {
  names = tab.bounding_boxes(css(".name-tag"))
  for label in tab.bounding_boxes(css(".coordinates text")) {
    expect label.x >= 0.0 and not names.any(name => name.overlaps(label))
  }
}

// A box leaves out its shape's stroke, so this asks for room for that too, in the drawing's units.
fn expect_name_above(tab: BrowserTab, name: Str, shape: Str, half_stroke: F64) {
  wait(1s)
  badge = ".number-badge[data-gem={name.lower_ascii()}]"
  unit = tab.bounding_box(css("{badge} .reach")).width / 64.0
  tag = tab.bounding_box(css(".name-tag", text: name))
  expect tag.y + tag.height <= tab.bounding_box(css("{badge} {shape}")).y - half_stroke * unit
}

// Lime is in the middle of No. 18, Violet is at its left edge and Ruby is at its top.
test "a chosen number and its focus ring cover none of its name, on a phone or a desktop" {
  set_time_limit(2m)
  tab = open_tab("/?puzzle=18")
  (width, height) = each((1280, 800), (360, 740))
  tab.resize(width, height)
  for name in ["Lime", "Violet", "Ruby"] {
    choose(tab, name.lower_ascii())
    expect_name_above(tab, name, ".disc", 1.7)
    expect_name_above(tab, name, ".ring", 1.5)
    expect_clear_coordinates(tab)
    expect tab.texts(css(".name-tag.raised")) == [name]
  }

  // The ring outlasts the choice, and a choice from the row has no ring.
  choose(tab, "ruby")
  expect_name_above(tab, "Ruby", ".ring", 1.5)
  tab.click("Choose Lime mirror, 4 lies")
  expect_name_above(tab, "Lime", ".disc", 1.7)
  expect tab.texts(css(".name-tag.raised")) == ["Lime"] and not tab.is_visible(css(".ring"))
}

test "neither a diamond nor an alarm's thick edge covers a name, chosen or not" {
  set_time_limit(2m)
  tab = open_tab("/")
  tab.click("Suppose")
  link_on_card(tab, "lime", "B1 and D3 as same")
  expect_name_above(tab, "Lime", ".disc", 5.1)
  choose(tab, "amber")
  tab.click("This one is honest")
  expect_name_above(tab, "Amber", ".diamond", 1.5)
  choose(tab, "sky")
  expect_name_above(tab, "Lime", ".disc", 4.5)
  expect_name_above(tab, "Amber", ".diamond", 1.5)
}

test "a diagonal mirror's patch is the cells on both sides, and not those under the glass" {
  tab = open_tab("/")
  choose(tab, "ruby")
  expect tab.count(css(".patch rect")) == 6
  for (x, y) in [(100, 0), (200, 0), (200, 100), (0, 100), (0, 200), (100, 200)] {
    expect has_one(tab, ".patch rect[x='{x}'][y='{y}']")
  }
}

test "each bead and thread shows its own pair's relation" {
  tab = open_tab("/")
  link_on_card(tab, "amber", "A1 and B1 as same")
  link_on_card(tab, "amber", "A3 and B3 as opposite")
  expect tab.attribute(css("[transform='translate(100 50)'] .sign"), "d") == sign(:same)
  expect tab.attribute(css("[transform='translate(100 250)'] .sign"), "d") == sign(:opposite)
  expect tab.attribute(css(".thread.opposite .cord"), "d") == "M50 250Q100 250 150 250"
  expect tab.attribute(css(".thread.open .cord"), "d") == "M50 150Q100 150 150 150"
}

test "a bead in an impossible circle keeps its sign" {
  tab = open_tab("/")
  link_on_card(tab, "amber", "A1 and B1 as same")
  tab.click("B1, blank")
  expect tab.attribute(css(".knotted-bead .sign"), "d") == sign(:same)
}

test "a right click still turns a bead that's in an impossible circle" {
  tab = open_tab("/")
  tab.click("B1, blank")
  link_on_card(tab, "amber", "A1 and B1 as same")
  tab.right_click(css(".knotted-bead"))
  expect tab.count(css(".knot")) == 0
}

// A1 is given as white, so B1's shade decides whether a link is pending, borne out or in a circle.
test "a bead answers either button in the same way, however it's drawn" {
  set_time_limit(2m)
  round: List<Relation?> = [none, :same, :opposite]
  (at, is_selected, is_right) = (each(0..3), each(true, false), each(true, false))
  shade = each(none, some(Shade.black), some(Shade.white))
  moves: List<Move> = [:shade(1, shade), :link(pair("A1-B1"), round[at])]
  tab = open_with_marks("1", stairs_after(moves).marks)
  if is_selected { choose(tab, "amber") }

  // These are from the front to the back. A link that's borne out shows only with its mirror.
  layers = [".knotted-bead", ".bead"].map(it => css("{it}[transform^='translate(100 50)']"))
  bead = layers.first_where(it => tab.count(it) == 1) else return
  if is_right { tab.right_click(bead) } else { tab.click(bead) }

  steps_round = if not is_selected { 0 } else if is_right { 2 } else { 1 }
  for relation in Relation.all {
    expect tab.attribute("Link A1 and B1 as {relation.name}", "aria-pressed")
      == "{round[(at + steps_round) % 3] == relation}"
  }
}

test "resting on a number shows that mirror, without selecting it" {
  tab = open_tab("/")
  choose(tab, "amber")
  tab.hover(css(".number-badge[data-gem=sky]"))
  expect tab.count(css(".patch rect")) == 8 and tab.is_visible("Amber mirror")
  tab.hover("D4, blank")
  expect tab.count(css(".patch rect")) == 6
}

test "links that cross each keep a bead of their own, in a circle or out of one" {
  tab = open_tab("/")
  link_on_card(tab, "ruby", "C2 and B3 as opposite")
  link_on_card(tab, "lime", "B2 and C3 as same")
  expect tab.attribute("B2 and C3, same", "transform") == "translate(174 226)"
  expect has_one(tab, ".pending .bead[transform^='translate(200 200)']")
  choose(tab, "ruby")
  expect has_one(tab, ".pending .bead[transform^='translate(174 226)']")
  expect tab.attribute(css(".pending .cord"), "d") == "M150 150Q148 252 250 250"

  for (name, key) in [("C2", "b"), ("B3", "b"), ("B2", "w")] { tab.press_in("{name}, blank", key) }

  for (place, relation) in [("200 200", Relation.opposite), ("174 226", :same)] {
    face = css(".knotted-bead[transform='translate({place})'] .sign")
    expect tab.attribute(face, "d") == sign(relation)
  }

  expect tab.count(css(".knot ~ .knot-beads")) == 2 and tab.count(css(".knot-beads ~ .knot")) == 0
}

// Four mirrors cross at the corner that B2 and C3 share, and each wants it for a bead.
test "a bead in a crowd stays on its glass, between its cells, and a click there links them" {
  set_time_limit(2m)
  tab = open_tab("/?puzzle=daily-2027-03-24")
  wait_for_board(tab)
  choose(tab, "lime")
  expect tab.attribute("B2 and C3, unknown", "transform") == "translate(174 226)"

  // Measuring it moves the test to Chromium, where a covered bead can't be clicked.
  expect tab.bounding_box("B2 and C3, unknown").overlaps(tab.bounding_box(css("#cell-13")))
  tab.click("B2 and C3, unknown")
  expect tab.attribute("Link B2 and C3 as same", "aria-pressed") == "true"
}

// A cell's center on a grid of seven.
fn middle(cell: Int) -> (Int, Int) { (cell % 7 * 100 + 50, cell / 7 * 100 + 50) }

// The cell is in the patch that's showing, and has an arrow that points at its twin.
fn expect_marked(tab: BrowserTab, gem: Str, cell: Int, twin: Int) {
  ((x, y), (twin_x, twin_y)) = (middle(cell), middle(twin))
  expect has_one(tab, ".patch rect[x='{x - 50}'][y='{y - 50}']")

  compass = [(1, 0), (1, 1), (0, 1), (-1, 1), (-1, 0), (-1, -1), (0, -1), (1, -1)]
  (right, down) = ((twin_x - x).clamp(-1, 1), (twin_y - y).clamp(-1, 1))
  eighths = compass.find((right, down)) else panic("a cell isn't its own twin")
  reach = if eighths % 2 == 0 { 33 } else { 29 }
  place = "translate({x + right * reach} {y + down * reach}) rotate({eighths * 45})"
  expect has_one(tab, ".arrows[data-gem={gem}] [transform='{place}']")
}

// No. 13 has ten mirrors, of all four slants and with up to six pairs.
test "every pair of a large puzzle has its patch, its arrows, its bead and its row on the card" {
  tab = open_tab("/?puzzle=13")
  for at, clue in gallery.exhibits[12].puzzle().clues.mirrors {
    gem = Gem.all[at].name
    choose(tab, gem)
    cells = clue.pairs.flat_map(pair => [pair.front, pair.back])
    expect tab.texts(css(".swatch")) == cells.map(cell => grid.cell_name(cell, 7))
    expect tab.count(css(".patch rect")) == cells.size
    expect tab.count(css(".arrows[data-gem={gem}] path")) == cells.size
    expect tab.count(css(".pairs .bead")) == clue.pairs.size
    expect tab.count(css(".pairs .thread")) == clue.pairs.size
    for pair in clue.pairs {
      expect_marked(tab, gem, pair.front, pair.back)
      expect_marked(tab, gem, pair.back, pair.front)
    }
  }
}

test "a glass of each slant runs for its own length" {
  tab = open_tab("/?puzzle=13")
  for (gem, path) in [
    ("ruby", "M200 0L486 286"),
    ("amber", "M500 0L500 286"),
    ("sky", "M400 100L686 100"),
    ("cobalt", "M700 300L414 586"),
  ] {
    expect tab.attribute(css(".glass[data-gem={gem}] .pane"), "d") == path
  }
}

test "the columns and rows are labeled as the sentences name them" {
  tab = open_tab("/")
  expect tab.texts(css(".coordinates text[y='-32']")) == ["A", "B", "C", "D"]
  expect tab.texts(css(".coordinates text[x='-32']")) == ["1", "2", "3", "4"]
  expect tab.texts(css(".coordinates text[x='250'], .coordinates text[y='150']")) == ["2", "C"]
  expect tab.attribute("C2, blank", "transform") == "translate(250 150)"
}
