// Reads a save that may be damaged, so that the damage costs only what can't be read.
import json { Json, RawJson }
import ./game { Marks }
import ./progress { Progress, SavedGame }

// A save whose entries haven't been read yet, and a game without its trial.
data Outline is Json { games: List<RawJson> = [], solved: List<RawJson> = [] }
data SureGame is Json { puzzle: Text, marks: Marks }

// An entry that can't be read is left out. Returns none if the lists themselves can't be.
pub fn from_text(text: Str) -> Progress? {
  if json.try_decode<Progress>(text) is some(sound) { return sound }
  outline = try json.try_decode<Outline>(text)
  Progress {
    games: outline.games.filter_map(game => game_from_text(game.text())),
    solved: outline.solved.filter_map(key => json.try_decode<Text>(key.text())),
  }
}

fn game_from_text(text: Str) -> SavedGame? {
  if json.try_decode<SavedGame>(text) is some(sound) { return sound }
  sure = try json.try_decode<SureGame>(text)
  SavedGame { puzzle: sure.puzzle, marks: sure.marks }
}
