// Keeps the player's progress in the browser, where other tabs save theirs too.
import storage
import widgets/toasts
import ./ledger { Ledger }
import ./progress { Progress, SavedGame }
import ./salvage { from_text }

const storage_key = "progress"

fn stored_text() -> Text? { Storage.get(:local, storage_key) }

pub helper keeper(on.outside_change) {
  // The slot makes the first reading, and after that it only writes. It also warns when it can't,
  // and sets aside a text that can't be read. It's no use as a memory: once a save has failed, it
  // stops hearing other tabs, and its `change` saves nothing after they've written.
  live slot = storage.slot(storage_key, Progress {}, from_text: from_text)
  live other_tabs = storage.watch(storage_key, on.outside_change: hear_other_tab())

  // This is all that the tab knows of the storage.
  var ledger = Ledger { text: stored_text(), stored: @slot.value }

  pub live progress = @ledger.whole()

  task check_first_reading {
    if @slot.is_unreadable { report_unreadable() }
  }

  // A text is read only once, so the player isn't told twice that it can't be.
  fn catch_up() {
    text = stored_text()
    if text == @ledger.text { return }
    newest = if text is some(written) { from_text(written) } else { Progress {} }
    if newest is none { report_unreadable() }
    @ledger.hear(text, newest else Progress {})
  }

  fn hear_other_tab() {
    catch_up()
    on.outside_change()
  }

  // Returns false if there's no room. The game is then saved with the next one that finds some.
  pub fn save(played: SavedGame, is_won: Bool) -> Bool {
    catch_up()
    @ledger.hold(played, is_won)
    @slot.set(@progress)
    if @slot.has_failed { return false }
    @ledger = Ledger { text: stored_text(), stored: @progress }
    true
  }
}

fn report_unreadable() {
  toasts.show(
    "Your saved games couldn't be read, so you're starting afresh.",
    kind: :warning,
    duration: 0s,
  )
}
