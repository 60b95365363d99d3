// These read the drawing back, and compare it with positions that were worked out by hand.
import test_tabs { BrowserTab, css, open_tab }
import ./steps { choose, link, sign }
import ./ties { Relation }

with test_tabs

fn has_one(tab: BrowserTab, selector: Str) -> Bool { tab.count(css(selector)) == 1 }

test "each number sits at the head of its own glass" {
  tab = open_tab("/")
  for (gem, head) in [("ruby", "0 0"), ("amber", "100 0"), ("lime", "400 0"), ("sky", "0 300")] {
    expect tab.attribute(css(".number-badge[data-gem={gem}]"), "transform") == "translate({head})"
    expect has_one(tab, ".glass[data-gem={gem}] .pane[d^='M{head}L']")
  }
}

test "a diagonal mirror's patch is the cells on both sides, and not those under the glass" {
  tab = open_tab("/")
  choose(tab, "ruby")
  expect tab.count(css(".patch rect")) == 6
  for (x, y) in [(100, 0), (200, 0), (200, 100), (0, 100), (0, 200), (100, 200)] {
    expect has_one(tab, ".patch rect[x='{x}'][y='{y}']")
  }
}

test "each bead and thread shows its own pair's relation" {
  tab = open_tab("/")
  link(tab, "amber", "A1 and B1 as same")
  link(tab, "amber", "A3 and B3 as opposite")
  expect tab.attribute(css("[transform='translate(100 50)'] .sign"), "d") == sign(:same)
  expect tab.attribute(css("[transform='translate(100 250)'] .sign"), "d") == sign(:opposite)
  expect tab.attribute(css(".thread.opposite .cord"), "d") == "M50 250Q100 250 150 250"
  expect tab.attribute(css(".thread.open .cord"), "d") == "M50 150Q100 150 150 150"
}

test "a bead in an impossible circle keeps its sign" {
  tab = open_tab("/")
  link(tab, "amber", "A1 and B1 as same")
  tab.click("B1, blank")
  expect tab.attribute(css(".knotted-bead .sign"), "d") == sign(:same)
}

test "resting on a number shows that mirror, without selecting it" {
  tab = open_tab("/")
  choose(tab, "amber")
  tab.hover(css(".number-badge[data-gem=sky]"))
  expect tab.count(css(".patch rect")) == 8 and tab.is_visible("Amber mirror")
  tab.hover("D4, blank")
  expect tab.count(css(".patch rect")) == 6
}

test "links that cross each keep a bead of their own, in a circle or out of one" {
  tab = open_tab("/")
  link(tab, "ruby", "C2 and B3 as opposite")
  link(tab, "lime", "B2 and C3 as same")
  expect tab.attribute("B2 and C3, same", "transform") == "translate(174 226)"
  expect has_one(tab, ".pending .bead[transform^='translate(200 200)']")
  choose(tab, "ruby")
  expect has_one(tab, ".pending .bead[transform^='translate(174 226)']")
  expect tab.attribute(css(".pending .cord"), "d") == "M150 150Q148 252 250 250"

  for (name, key) in [("C2", "b"), ("B3", "b"), ("B2", "w")] { tab.press_in("{name}, blank", key) }

  for (place, relation) in [("200 200", Relation.opposite), ("174 226", :same)] {
    face = css(".knotted-bead[transform='translate({place})'] .sign")
    expect tab.attribute(face, "d") == sign(relation)
  }

  expect tab.count(css(".knot ~ .knot-beads")) == 2 and tab.count(css(".knot-beads ~ .knot")) == 0
}
