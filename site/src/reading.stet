// What the player's marks say about each mirror. Nothing here looks at the answer.
import ./deduce { Breach }
import ./game { Game }
import ./mirror { Pair }
import ./ties { Relation }

// The first four are for a mirror with a number.
pub type Standing = open | met | too_many | too_few | suspect | spotless | caught

// A pair's relation is its link, or else how its shades compare.
pub data Reading { relations: List<Relation?>, differing: Int, open: Int, standing: Standing }

pub fn relation_shown(game: Game, pair: Pair) -> Relation? {
  if game.link_on(pair) is some(relation) { relation } else { game.shading_of(pair) }
}

pub fn of_mirrors(game: Game) -> List<Reading> {
  // Each pair is counted once, though it's both linked and shaded.
  claim result.size == game.puzzle.clues.mirrors.size
  claim every at, clue in game.puzzle.clues.mirrors {
    result[at].differing
        == clue.pairs.count(pair => relation_shown(game, pair) == Relation.opposite)
      and result[at].open == clue.pairs.count(pair => relation_shown(game, pair) is none)
  }

  // The beads and the tally's ticks are drawn from these, one for each pair and in its order.
  claim every at, clue in game.puzzle.clues.mirrors {
    result[at].relations == clue.pairs.map(pair => relation_shown(game, pair))
  }

  game.puzzle.clues.mirrors.map(clue => {
    relations = clue.pairs.map(pair => relation_shown(game, pair))
    differing = relations.count(relation => relation == :opposite)
    open = relations.count(relation => relation is none)
    Reading { relations, differing, open, standing: standing(clue.number, differing, open) }
  })
}

// Marks that are right break no number, never catch the honest mirror, and clear no other.
pub proof fn right_marks_read_well(game: Game, at: Int) {
  require game.marks.are_kept_by(game.puzzle.answer), 0 <= at < game.puzzle.clues.mirrors.size

  spec found = of_mirrors(game)[at].standing
  claim found is not :too_many | :too_few
  claim if at == game.puzzle.honest { found is :suspect | :spotless } else { found != :spotless }

  spec answer = game.puzzle.answer
  spec clue = game.puzzle.clues.mirrors[at]
  spec counts = of_mirrors(game)[at]
  prove every pair in clue.pairs {
    if relation_shown(game, pair) is some(shown) {
      (shown == :opposite) == (answer[pair.front] != answer[pair.back])
    }
  }

  prove counts.differing <= clue.lies(answer) <= counts.differing + counts.open
}

fn standing(number: Int?, differing: Int, open: Int) -> Standing {
  match number {
    some(lies) if differing > lies => :too_many
    some(lies) if differing + open < lies => :too_few
    some(_) => if open == 0 { :met } else { :open }
    none if differing > 0 => :caught
    none => if open == 0 { :spotless } else { :suspect }
  }
}

// The first rule that the marks break, if there is one.
pub fn breach(readings: [Reading]) -> Breach? {
  for at, reading in readings {
    if reading.standing == :too_many { return :too_many(at) }
    if reading.standing == :too_few { return :too_few(at) }
  }

  if not readings.any(it => it.standing is :suspect | :spotless) { return :none_honest }
  if readings.count(it => it.standing == :spotless) > 1 { return :two_honest }
  none
}
