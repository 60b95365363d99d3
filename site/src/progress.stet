// What's kept between visits. Puzzles are known here by their keys.
import json { Json }
import ./game { Marks }

// Only so many games are kept, since there's no end to the puzzles.
const most_games = 100

pub data SavedGame { puzzle: Text, marks: Marks }
SavedGame is Json

// The games are in the order that they were last played.
pub data Progress { games: List<SavedGame> = [], solved: List<Text> = [] }
Progress is Json

// A game that isn't kept is told apart from one that was started over.
pub fn Progress.marks_for(self, key: Str) -> Marks? {
  claim (result is none) == every game in @games { game.puzzle != key }

  @games.first_where(game => game.puzzle == key)?.marks
}

pub fn Progress.last_played(self) -> Text? { @games.last()?.puzzle }

pub fn Progress.record(edit self, key: Str, marks: Marks, is_won: Bool) {
  // A puzzle stays solved, even if it's started over.
  claim every solved in old @solved { @solved.has(solved) }
  claim @solved.has(key) == (is_won or (old @solved).has(key))
  claim every solved in @solved { solved == key or (old @solved).has(solved) }

  // This game is kept, and so is every other unless there's no room.
  claim @marks_for(key) == marks and @last_played() == key
  claim every at, game in old @games {
    game.puzzle == key
      or @games.has(game)
      or (old @games.size >= 100 and every earlier in (old @games)[..at] { earlier.puzzle == key })
  }

  // The others keep their order, so the one that goes next is still the one played longest ago.
  spec others = (old @games).filter(game => game.puzzle != key)
  claim @games[..@games.size - 1] == if others.size < 100 { others[..] } else { others[1..] }

  @games.retain(game => game.puzzle != key)
  if @games.size >= most_games { _ = @games.remove(0) }
  @games.push(SavedGame { puzzle: key, marks })
  if is_won and not @solved.has(key) { @solved.push(key) }
}

test "the game that was played longest ago makes way for a new one" {
  var progress = Progress {}
  marks = Marks { trusted: 1 }
  for number in 0..100 { progress.record("{number}", marks, false) }

  progress.record("0", marks, false)
  progress.record("new", marks, false)
  expect progress.games.size == 100 and progress.last_played() == "new"
  expect progress.marks_for("0") == marks and progress.marks_for("1") is none
}
