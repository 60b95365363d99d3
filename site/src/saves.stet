// Keeps the player's progress in the browser, where other tabs save theirs too.
import storage
import ./game { Marks }
import ./ledger { Ledger }
import ./progress { Progress }
import ./trial { SavedTrial }

const name = "progress"

// After a save has failed, a slot stops hearing other tabs, and its `change` saves nothing once
// they've written. So the slot is only used to write and to warn, and the storage is read here.
pub helper keeper(on.outside_change) {
  live slot = storage.slot(name, Progress {})
  live other_tabs = storage.watch(name, on.outside_change: hear_other_tab())
  var ledger = Ledger { stored: stored_progress() }

  pub live progress = @ledger.whole()

  fn hear_other_tab() {
    @ledger.hear(stored_progress())
    on.outside_change()
  }

  // Returns false if there's no room. The game is then saved with the next one that finds some.
  pub fn save(key: Str, marks: Marks, is_won: Bool, trial: SavedTrial?) -> Bool {
    @ledger.hear(stored_progress())
    @ledger.unsaved.record(key, marks, is_won, trial)
    @slot.set(@progress)
    if @slot.has_failed { return false }
    @ledger = Ledger { stored: @progress }
    true
  }
}

fn stored_progress() -> Progress {
  text = Storage.get(:local, name) else return Progress {}
  progress.from_text(text) else Progress {}
}
