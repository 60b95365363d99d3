// Show me, which tries a hint's supposition on the board.
import test_tabs { BrowserTab, css, open_tab }
import ./game { Link, Marks }
import ./mirror { Pair }
import ./progress { SavedGame }
import ./steps { notice, stored_progress, supposed }

with test_tabs

fn hourglass_at_its_supposition() -> BrowserTab {
  tab = open_tab("/?puzzle=6")
  tab.click("Walk me through it")
  for _ in 0..3 {
    expect not tab.is_visible("Show me")
    tab.click("Do it for me")
  }

  expect notice(tab).starts_with("Suppose… | Say D4 and C5 were opposite.")
  tab
}

test "Show me tries a hint's supposition until it's ruled out, and the walkthrough goes on" {
  tab = hourglass_at_its_supposition()
  expect tab.texts(css(".notice button")) == ["Do it for me", "Show me", "I'll take it from here"]
  before = stored_progress(tab).games[0].marks
  tab.click("Show me")
  expect supposed(tab) == "D4 and C5 are supposed opposite." and not tab.is_visible("Rule it out")
  while tab.is_visible("Do it for me") { tab.click("Do it for me") }

  expect notice(tab).starts_with("No honest mirror is left")
  expect tab.is_visible("C4 and D5, opposite, trial mark")
  tab.click("Rule it out")
  d4_is_c5 = Link { pair: Pair { front: 18, back: 22 }, relation: :same }
  expect stored_progress(tab).games[0]
    == SavedGame { puzzle: "6", marks: Marks { ..before, links: before.links + [d4_is_c5] } }
  expect notice(tab).contains("Your links run C4 = C5 = D4.")
}

test "a walkthrough comes back to its supposition when Show me's trial is dropped" {
  tab = hourglass_at_its_supposition()
  tab.click("Show me")
  tab.click("Drop it")
  expect notice(tab).starts_with("Suppose… | Say D4 and C5 were opposite.")
  expect tab.texts(css(".notice button")) == ["Do it for me", "Show me", "I'll take it from here"]
}

test "taking over in Show me's trial keeps it open, and ends the walkthrough too" {
  tab = hourglass_at_its_supposition()
  tab.click("Show me")
  tab.click("I'll take it from here")
  expect notice(tab).starts_with("Find the honest mirror")
  expect supposed(tab) == "D4 and C5 are supposed opposite."
  tab.click("Drop it")
  expect notice(tab).starts_with("Find the honest mirror") and supposed(tab) == ""
}

test "outside a walkthrough, Show me's hints end with its trial" {
  tab = hourglass_at_its_supposition()
  tab.click("I'll take it from here")
  tab.click("Hint")
  tab.click("Show me")
  ending = each("Undo", "Drop it", "Keep it", "Rule it out")
  expect tab.is_visible("Do it for me")
  if ending == "Rule it out" {
    while tab.is_visible("Do it for me") { tab.click("Do it for me") }
  }

  tab.click(ending)
  expect supposed(tab) == "" and notice(tab).starts_with("Find the honest mirror")
  tab.click("Suppose")
  expect notice(tab).starts_with("Find the honest mirror")
}

test "Show me can't suppose a link that the player has since made sure" {
  tab = hourglass_at_its_supposition()
  tab.click("Link D4 and C5 as opposite")
  expect tab.is_disabled("Show me")
}

test "every picture is won with Show me and Rule it out at each supposition" {
  set_time_limit(2m)
  number = each(1..=18)
  tab = open_tab("/?puzzle={number}")
  tab.click("Walk me through it")
  var ruled_out = 0
  while not notice(tab).contains("is the honest mirror") {
    if not notice(tab).starts_with("Suppose…") {
      tab.click("Do it for me")
      continue
    }

    tab.click("Show me")
    while not tab.is_visible("Rule it out") { tab.click("Do it for me") }

    expect tab.count(css(".notice.alarm")) == 1
    tab.click("Rule it out")
    expect not notice(tab).starts_with("A slip")
    ruled_out += 1
  }

  expect (ruled_out > 0) == [6, 9, 10, 11, 12, 14, 15, 16, 17, 18].has(number)
}
