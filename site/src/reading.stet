// What the player's marks say about each mirror. Nothing here looks at the answer.
import ./deduce { Breach }
import ./game { Game }
import ./mirror { Pair }
import ./ties { Relation }

// The first four are for a mirror with a number.
pub type Standing = open | met | too_many | too_few | suspect | spotless | caught

// A pair's relation is its link, or else how its shades compare.
pub data Reading { relations: List<Relation?>, differing: Int, open: Int, standing: Standing }

pub fn relation_shown(game: Game, pair: Pair) -> Relation? {
  if game.link_on(pair) is some(relation) { relation } else { game.shading_of(pair) }
}

pub fn of_mirrors(game: Game) -> List<Reading> {
  game.puzzle.clues.mirrors.map(clue => {
    relations = clue.pairs.map(pair => relation_shown(game, pair))
    differing = relations.count(relation => relation == :opposite)
    open = relations.count(relation => relation is none)
    Reading { relations, differing, open, standing: standing(clue.number, differing, open) }
  })
}

fn standing(number: Int?, differing: Int, open: Int) -> Standing {
  match number {
    some(lies) if differing > lies => :too_many
    some(lies) if differing + open < lies => :too_few
    some(_) => if open == 0 { :met } else { :open }
    none if differing > 0 => :caught
    none => if open == 0 { :spotless } else { :suspect }
  }
}

// The first rule that the marks break, if there is one.
pub fn breach(readings: [Reading]) -> Breach? {
  for at, reading in readings {
    if reading.standing == :too_many { return :too_many(at) }
    if reading.standing == :too_few { return :too_few(at) }
  }

  if not readings.any(it => it.standing is :suspect | :spotless) { return :none_honest }
  if readings.count(it => it.standing == :spotless) > 1 { return :two_honest }
  none
}
