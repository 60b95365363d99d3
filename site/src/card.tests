import test_tabs { BrowserTab, css, open_tab }
import ./steps { choose }

with test_tabs

fn standing(tab: BrowserTab) -> Text { tab.texts(css(".standing")).join("") }

test "the card lists a mirror's pairs, and keeps count of them" {
  tab = open_tab("/")
  tab.click("Choose Sky mirror, 1 lie")
  expect tab.texts(css(".swatch")) == ["A3", "A4", "B3", "B4", "C3", "C4", "D3", "D4"]
  expect tab.attribute(css(".swatch", text: "C3"), "data-shade") == "black"
  expect standing(tab) == "Exactly 1 of its 4 pairs differs. You've found 0, with 4 unknown."
  tab.click("Link A3 and A4 as opposite")
  tab.click("B3, blank")
  expect standing(tab) == "Exactly 1 of its 4 pairs differs. You've found 1, with 2 unknown."
  expect tab.count(css(".tally [data-relation=opposite]")) == 1
  expect tab.count(css(".tally [data-relation=same]")) == 1
  tab.click("Link C3 and C4 as same")
  tab.click("Link D3 and D4 as same")
  expect standing(tab) == "Exactly 1 of its 4 pairs differs, just as you have it."
}

test "a link button that's pressed twice takes the link away" {
  tab = open_tab("/")
  choose(tab, "sky")
  tab.click("Link A3 and A4 as same")
  expect tab.is_visible("A3 and A4, same")
  tab.click("Link A3 and A4 as same")
  expect tab.is_visible("A3 and A4, unknown")
}

test "one mirror at a time can be named as honest, if it has no number" {
  tab = open_tab("/")
  choose(tab, "sky")
  expect not tab.is_visible("This one is honest")
  choose(tab, "amber")
  tab.click("This one is honest")
  expect tab.texts(css(".number-badge")) == ["?", "★", "5", "1"]
  choose(tab, "ruby")
  tab.click("This one is honest")
  expect tab.texts(css(".mirror-button .face")) == ["★", "?", "5", "1"]
  tab.click("This one is honest")
  expect tab.texts(css(".number-badge")) == ["?", "?", "5", "1"]
}

test "a mirror without a number is a suspect until it's caught or cleared" {
  tab = open_tab("/")
  choose(tab, "amber")
  tab.click("Link A1 and B1 as same")
  expect standing(tab) == "It could be the honest one. No lie so far, with 2 of 3 pairs unknown."
  tab.click("Link A2 and B2 as same")
  tab.click("Link A3 and B3 as same")
  expect standing(tab) == "As you have it, all 3 of its pairs match."
  tab.click("Link A3 and B3 as opposite")
  expect standing(tab) == "You've caught it in a lie, so it isn't the honest one."
}

test "a link button has the right sign, and is outlined when the shades agree with it" {
  tab = open_tab("/")
  choose(tab, "amber")
  expect tab.texts("Link A1 and B1 as same") == ["="] and tab.count(css(".shaded-so")) == 0
  tab.click("B1, blank")
  expect tab.attribute(css(".shaded-so"), "aria-label") == "Link A1 and B1 as opposite"
}

test "the card gives a mirror's number out of its pairs, and says when there are too many" {
  tab = open_tab("/?puzzle=4")
  choose(tab, "sky")
  expect standing(tab) == "Exactly 3 of its 4 pairs differ. You've found 0, with 4 unknown."
  choose(tab, "violet")
  tab.click("Link A3 and A4 as opposite")
  tab.click("Link B3 and B4 as opposite")
  expect standing(tab) == "Exactly 1 of its 6 pairs differs, but you have 2."
}
