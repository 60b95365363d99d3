// Keeps the player's progress in the browser, where other tabs save theirs too.
import storage
import widgets/toasts
import ./ledger { Ledger }
import ./progress { Progress, SavedGame }
import ./salvage { from_text }

const name = "progress"

// After a save has failed, a slot stops hearing other tabs, and its `change` saves nothing once
// they've written. So the storage is read here. The slot writes, warns when it can't, and sets
// aside a text that can't be read.
pub helper keeper(on.outside_change) {
  live slot = storage.slot(name, Progress {}, from_text: from_text)
  live other_tabs = storage.watch(name, on.outside_change: hear_other_tab())
  var stored_text = Storage.get(:local, name)
  var ledger = Ledger { stored: @slot.value }

  pub live progress = @ledger.whole()

  task check_first_reading {
    if @slot.is_unreadable { report_unreadable() }
  }

  fn catch_up() {
    text = Storage.get(:local, name)
    if text == @stored_text { return }
    @stored_text = text
    newest = if text is some(written) { from_text(written) } else { Progress {} }
    if newest is none { report_unreadable() }
    @ledger.hear(newest else Progress {})
  }

  fn hear_other_tab() {
    catch_up()
    on.outside_change()
  }

  // Returns false if there's no room. The game is then saved with the next one that finds some.
  pub fn save(played: SavedGame, is_won: Bool) -> Bool {
    catch_up()
    @ledger.hold(played, is_won)
    @slot.set(@progress)
    if @slot.has_failed { return false }
    @ledger = Ledger { stored: @progress }
    @stored_text = Storage.get(:local, name)
    true
  }
}

fn report_unreadable() {
  toasts.show(
    "Your saved games couldn't be read, so you're starting afresh.",
    kind: :warning,
    duration: 0s,
  )
}
