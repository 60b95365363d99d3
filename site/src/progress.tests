fn game_of(key: Str) -> SavedGame { SavedGame { puzzle: key, marks: Marks { trusted: 1 } } }

test "with none solved, the game that was played longest ago makes way for a new one" {
  var progress = Progress {}
  for number in 0..100 { progress.record(game_of("{number}")) }

  progress.record(game_of("0"))
  progress.record(game_of("new"))
  expect progress.games.size == 100 and progress.last_played() == "new"
  expect progress.game_for("0") == game_of("0") and progress.game_for("1") is none
}

test "a game that has just been won is kept, though it's the only one that's solved" {
  var progress = Progress {}
  progress.record_win("100")
  for number in 0..=100 { progress.record(game_of("{number}")) }

  expect progress.games.map(game => game.puzzle) == List.filled_by(100, at => "{at + 1}")
}
