// How the page is laid out on a phone. toolbar.tests has the commands' row.
import test_tabs { BrowserTab, css, open_tab, wait }
import ./gems { Gem }
import ./steps { is_within, open_by_touch, wait_for_board }

with test_tabs

fn phone_at(address: Str) -> BrowserTab { open_by_touch(address, 360, 740) }

// The masthead is among these, so the page hasn't been scrolled.
fn expect_on_first_screen(tab: BrowserTab, buttons: [Text]) {
  boxes = buttons.map(it => tab.bounding_box(it)) + tab.bounding_boxes(css(".link-button"))
  for box in boxes + tab.bounding_boxes(css(".masthead, .board")) {
    expect 0.0 <= box.x
      and box.x + box.width <= 360.0
      and 0.0 <= box.y
      and box.y + box.height <= 740.0
  }

  felt = tab.bounding_box(css(".felt"))
  expect tab.bounding_box(css(".board")).width == 360.0
  expect boxes.all(box => box.width >= 40.0 and box.height >= 32.0 and not box.overlaps(felt))
}

test "a phone shows the whole board, a mirror's link buttons and a trial's buttons at once" {
  set_time_limit(2m)
  tab = phone_at("/?puzzle=18")
  tab.tap("Suppose")
  tab.tap("Choose Lime mirror, 4 lies")
  expect tab.count(css(".link-button")) == 12
  expect_on_first_screen(tab, ["Drop it", "Keep it"])

  // An alarm moves no link button.
  places = tab.bounding_boxes(css(".link-button"))
  for two in ["A4 and D4", "B4 and C4", "B3 and C3"] { tab.tap("Link {two} as same") }

  expect tab.count(css(".notice.alarm")) == 1 and tab.bounding_boxes(css(".link-button")) == places
  expect_on_first_screen(tab, ["Drop it", "Keep it"])
}

test "a phone shows the whole of Saturday's button and name, and any mirror's links in a trial" {
  set_time_limit(2m)
  tab = phone_at("/")
  wait(24h * 5)
  tab.tap("Puzzles")
  tab.focus("Today's puzzle Fiendish 7×7")
  button = tab.bounding_box(css(".daily"))
  expect tab.bounding_boxes(css(".daily > *")).all(words => is_within(words, button))
  expect not tab.overflows_horizontally(css("dialog"))
  tab.tap("Today's puzzle Fiendish 7×7")
  wait_for_board(tab)

  name = css(".puzzle-name", text: "Daily 2027-03-06, Fiendish")
  expect is_within(tab.bounding_box(name), tab.bounding_box(css(".masthead")))
  expect not tab.overflows_horizontally(name) and not tab.overflows_horizontally(css("html"))
  expect not tab.bounding_box(name).overlaps(tab.bounding_box("How to play"))

  tab.tap("Suppose")
  for gem in Gem.all {
    tab.tap(css(".number-badge[data-gem={gem.name}]"))
    expect tab.is_visible("{gem.title} mirror")
    expect_on_first_screen(tab, ["Drop it", "Keep it"])
  }
}

test "a phone shows a hint's buttons too, and Rule it out" {
  set_time_limit(2m)
  tab = phone_at("/?puzzle=6")
  tab.tap("Walk me through it")
  while not tab.is_visible("Show me") { tab.tap("Do it for me") }

  expect_on_first_screen(tab, ["Do it for me", "Show me"])
  tab.tap("Show me")
  while tab.is_visible("Do it for me") {
    expect_on_first_screen(tab, ["Do it for me"])
    tab.tap("Do it for me")
  }

  expect_on_first_screen(tab, ["Rule it out", "Drop it", "Keep it"])
}

test "the largest puzzle and the dialogs fit a small phone" {
  tab = open_tab("/?puzzle=18")
  tab.resize(340, 640)
  tab.click("Hint")
  expect not tab.overflows_horizontally(css("html"))
    and not tab.overflows_horizontally(css(".mirror-row"))
  tab.tap("F6, blank")
  expect tab.is_visible("F6, black")
  for name in ["Puzzles", "How to play"] {
    tab.click(name)
    expect not tab.overflows_horizontally(css("dialog"))
    tab.click("Close")
  }
}
