import test_tabs { css, open_tab }
import ./steps { notice }

with test_tabs

test "a puzzle is chosen from the gallery, and Back returns" {
  tab = open_tab("/")
  expect tab.address() == "/?puzzle=1"
  tab.click("Puzzles")
  expect tab.count(css(".exhibits a")) == 18
  tab.click("No. 13")
  expect tab.address() == "/?puzzle=13" and not tab.is_visible("The gallery")
  expect tab.count(css(".tile")) == 49 and tab.texts(css(".puzzle-name")) == ["No. 13"]
  tab.back()
  expect tab.count(css(".tile")) == 16
}

test "nothing from a large puzzle lingers in a small one" {
  tab = open_tab("/?puzzle=18")
  tab.press_in("F6, blank", "b")
  tab.click("Hint")
  tab.click(css(".mirror-button:last-child"))
  tab.click("Puzzles")
  tab.click("No. 2")
  expect notice(tab).starts_with("Find the honest mirror") and tab.is_disabled("Undo")
  expect tab.count(css(".patch")) == 0 and tab.count(css(".tile[tabindex='0']")) == 1
}

test "an address that names no puzzle says so" {
  tab = open_tab("/?puzzle=99")
  expect tab.is_visible("There's no puzzle at that address.") and tab.address() == "/?puzzle=1"
}
