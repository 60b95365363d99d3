// Things that a player does, for the page tests.
import test_tabs { BrowserTab, css }

// Chooses a mirror by its number on the board.
pub fn choose(tab: BrowserTab, gem: Str) { tab.click(css(".number-badge[data-gem={gem}]")) }
