// What one tab knows of the saved games, some of which it may have had no room to save.
import ./progress { Progress, SavedGame }

pub data Ledger {
  // What the storage held when this tab last looked, as it was written there and as it was read.
  text: Text?,
  stored: Progress,
  // The games and wins that are waiting for room, in any puzzle.
  unsaved: Progress = Progress {},
}

// Holds a game that has just been played, until it can be saved.
pub fn Ledger.hold(edit self, played: SavedGame, is_won: Bool) {
  claim @stored == old @stored and @unsaved.games.last() == played
  claim every key: Text {
    @unsaved.solved.has(key)
      == ((is_won and key == played.puzzle) or (old @unsaved.solved).has(key))
  }

  @unsaved.record(played)
  if is_won { @unsaved.record_win(played.puzzle) }
}

// An unsaved game gives way if another tab has since saved the same puzzle, but its win doesn't.
pub fn Ledger.hear(edit self, text: Text?, newest: Progress) {
  claim @text == text and @stored == newest and @unsaved.solved == old @unsaved.solved
  claim every game in @unsaved.games {
    newest.game_for(game.puzzle) is none
      or newest.game_for(game.puzzle) == (old @stored).game_for(game.puzzle)
  }

  @unsaved.games.retain(game => {
    theirs = newest.game_for(game.puzzle)
    theirs is none or theirs == @stored.game_for(game.puzzle)
  })

  @text = text
  @stored = newest
}

// What's to be saved.
pub fn Ledger.whole(self) -> Progress {
  // The game that was played last is there whole, and so is every win.
  claim if @unsaved.games.last() is some(game) { result.game_for(game.puzzle) == game }
  claim every key: Text {
    result.solved.has(key) == (@stored.solved.has(key) or @unsaved.solved.has(key))
  }

  // Nothing that's stored of another puzzle is undone, unless there would be over a hundred games.
  claim if @stored.games.size + @unsaved.games.size <= 100 {
    every game in @stored.games {
      result.games.has(game) or @unsaved.game_for(game.puzzle) is not none
    }
  }

  // The wins go in first, since they decide which game makes way.
  var whole = copy @stored
  for key in @unsaved.solved { whole.record_win(key) }

  for at, played in @unsaved.games {
    invariant whole.games.size <= @stored.games.size + at

    whole.record(played)
  }

  whole
}
