// What's kept between visits, and which game makes way for a new one. Puzzles are known here by
// their keys.
import json { Json }
import ./game { Marks }
import ./trial { SavedTrial }

// Only so many games are kept, since there's no end to the puzzles.
const most_games = 100

// The marks are just the sure ones, so a page that knows nothing of trials takes no others for
// sure.
pub data SavedGame { puzzle: Text, marks: Marks, trial: SavedTrial? = none }
SavedGame is Json

// The games are in the order that they were last played.
pub data Progress { games: List<SavedGame> = [], solved: List<Text> = [] }
Progress is Json

// A game that isn't kept is none, unlike one that was started over.
pub fn Progress.game_for(self, key: Str) -> SavedGame? {
  claim match result {
    some(game) => game.puzzle == key and @games.has(game)
    none => every game in @games { game.puzzle != key }
  }

  @games.first_where(game => game.puzzle == key)
}

pub fn Progress.last_played(self) -> Text? { @games.last()?.puzzle }

pub fn Progress.record(edit self, played: SavedGame) {
  // A puzzle stays solved, even if it's started over.
  claim @solved == old @solved

  // This game is kept, and so is every other unless there's no room. Unsolved work is never lost
  // while a solved game could go instead.
  spec others = (old @games).filter(game => game.puzzle != played.puzzle)
  spec finished = old @solved
  spec has_solved_other = any game in others { finished.has(game.puzzle) }
  claim @game_for(played.puzzle) == played and @last_played() == played.puzzle
  claim every game in others {
    @games.has(game) or (others.size >= 100 and (finished.has(game.puzzle) or not has_solved_other))
  }

  // Just one goes: the oldest that's solved, or else the oldest of all. The rest keep their order.
  claim if others.size < 100 { @games[..@games.size - 1] == others }
  claim if others.size >= 100 and not has_solved_other { @games[..@games.size - 1] == others[1..] }
  claim every at, game in others {
    is_oldest_solved = finished.has(game.puzzle)
      and every earlier in others[..at] { not finished.has(earlier.puzzle) }
    if others.size >= 100 and is_oldest_solved {
      @games[..@games.size - 1] == others[..at] + others[at + 1..]
    }
  }

  @games.retain(game => game.puzzle != played.puzzle)
  if @games.size >= most_games {
    oldest_solved = @games.find_where(game => @solved.has(game.puzzle))
    _ = @games.remove(oldest_solved else 0)
  }

  @games.push(played)
}

pub fn Progress.record_win(edit self, key: Str) {
  claim @games == old @games
  claim every other: Text {
    @solved.has(other) == (other == key or (old @solved).has(other))
  }

  if not @solved.has(key) { @solved.push(key) }
}
