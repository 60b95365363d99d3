import test_tabs { css, open_tab }

test "the help's figures show true numbers, and keys don't reach the board behind it"
    with test_tabs {
  tab = open_tab("/")
  tab.click("How to play")
  expect tab.texts(css("figure text")) == ["2", "1", "?"] and tab.count(css("figure .disc")) == 9
  tab.press("h")
  tab.press("escape")
  expect not tab.is_visible("Impossible circles") and not tab.is_visible("Do it for me")
}

test "the help explains trials, and lists their key" with test_tabs {
  tab = open_tab("/")
  tab.click("How to play")
  expect tab.is_visible("Trials") and tab.has_text(css(".shortcuts"), "Suppose")
  expect tab.has_text(css(".topics"), each("Drop it", "Keep it", "Rule it out", "Show me"))
}
