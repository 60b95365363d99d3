// Undo and redo, with two tabs on one puzzle.
import random
import test_tabs { BrowserTab, css, open_tab }
import ./steps { supposed }

with test_tabs

test "two tabs on one puzzle see each other's marks, and neither can undo the other's" {
  first = open_tab("/")
  second = open_tab("/")
  first.click("D4, blank")
  second.click("C4, blank")
  expect first.is_visible("C4, black") and second.is_visible("D4, black")
  expect first.is_disabled("Undo")
}

test "a move in another puzzle's tab leaves this one's history alone" {
  first = open_tab("/")
  first.click("D4, blank")
  open_tab("/?puzzle=2").click("A1, blank")
  expect not first.is_disabled("Undo") and first.is_visible("D4, black")
}

test "a tab hears another open or keep a trial, though no mark comes or goes" {
  (first, second) = (open_tab("/"), open_tab("/"))
  first.click("Suppose")
  expect supposed(second) == "Shade or link what you suppose."
  second.click("D4, blank")
  first.click("Keep it")
  expect supposed(second) == "" and second.is_visible("D4, black") and second.is_disabled("Undo")
}

type Deed = click_b2 | click_d4 | undo | redo | start_over | reload

// B2 and D4, as how far each is round from blank to black to white.
data Shading { b2: Int = 0, d4: Int = 0 }
data Memory { past: List<Shading> = [], future: List<Shading> = [] }

fn Memory.act(edit self, deed: Deed, now: Shading) -> Shading {
  next = match deed {
    :click_b2 => Shading { ..now, b2: (now.b2 + 1) % 3 }
    :click_d4 => Shading { ..now, d4: (now.d4 + 1) % 3 }
    :start_over => Shading {}
    :undo => @past.pop() else now
    :redo => @future.pop() else now
    :reload => now
  }

  if deed == :reload { self = Memory {} }
  if next == now { return now }
  if deed == :undo { @future.push(now) } else { @past.push(now) }
  if deed is not :undo | :redo { @future.clear() }
  next
}

fn perform(tab: BrowserTab, deed: Deed) {
  match deed {
    :click_b2 => tab.click(css("#cell-5"))
    :click_d4 => tab.click(css("#cell-15"))
    :undo => if tab.is_enabled("Undo") { tab.click("Undo") }
    :redo => if tab.is_enabled("Redo") { tab.click("Redo") }
    :start_over => if tab.is_enabled("Start over") { tab.click("Start over") }
    :reload => tab.reload()
  }
}

test "two tabs that take turns agree with a plain model of undo and saving" {
  set_time_limit(2m)
  tabs = [open_tab("/?puzzle=1"), open_tab("/?puzzle=1")]
  states = ["blank", "black", "white"]
  var now = Shading {}, memories = [Memory {}, Memory {}]
  var rng = random.new(each(0..4)), actor = 0
  for _ in 0..60 {
    if rng.chance(0.15) { actor = 1 - actor }
    deed = Deed.all[rng.below(Deed.all.size)]
    perform(tabs[actor], deed)
    next = memories[actor].act(deed, now)
    if next != now { memories[1 - actor] = Memory {} }
    now = next
    for at, tab in tabs {
      expect tab.is_visible("B2, {states[now.b2]}") and tab.is_visible("D4, {states[now.d4]}")
      expect tab.is_disabled("Undo") == memories[at].past.is_empty()
      expect tab.is_disabled("Redo") == memories[at].future.is_empty()
    }
  }
}
