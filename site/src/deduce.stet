// Reasons about a puzzle as a person would, one mirror at a time. Puzzles are made to yield to
// this, and hints are its steps.
import ./clues { Clue, Clues }
import ./grid { Cell, Shade }
import ./mirror { Pair }
import ./ties { Groups, Relation, Tie }

// How far ahead a solver will look. At 0 nothing is supposed. At 1 a supposed link has to break a
// rule at once, and at 2 another mirror may be followed first.
pub const most_foresight = 2
pub type Foresight = Int where 0 <= it <= most_foresight

// A rule that has been broken. The numbers are places in the list of mirrors.
pub type Breach = too_many(Int) | too_few(Int) | none_honest | two_honest

// Supposing a link and following these mirrors leads to a breach.
pub data Refutation { followed: List<Int>, breach: Breach }

pub type Reason = all_found | all_needed | last_suspect | must_lie | refuted(Refutation)

// These pairs of this mirror must all have the relation.
pub data Step { mirror: Int, pairs: List<Pair>, relation: Relation, reason: Reason }

pub fn link(pair: Pair, relation: Relation) -> Tie {
  Tie { from: pair.front, to: pair.back, relation }
}

pub fn shading(clues: Clues, cell: Cell, shade: Shade) -> Tie {
  Tie { from: cell, to: clues.cell_count(), relation: ties.relation_of(shade, :white) }
}

pub fn known_shade(clues: Clues, known: Groups, cell: Cell) -> Shade? {
  known.relation(cell, clues.cell_count()).map(to_white => match to_white {
    :same => Shade.white
    :opposite => Shade.black
  })
}

pub fn starting_knowledge(clues: Clues) -> Groups {
  var known = Groups(clues.cell_count() + 1)
  for cell, given in clues.givens {
    if given is some(shade) { known.add(shading(clues, cell, shade)) }
  }

  known
}

// Takes every step that it can, and returns them.
pub fn solve(clues: Clues, edit known: Groups, foresight: Foresight) -> List<Step> {
  var steps = List<Step>()
  loop {
    step = next_step(clues, known, foresight) else return steps
    step.apply(edit known)
    steps.push(step)
  }
}

// Returns the step that takes the least foresight.
pub fn next_step(clues: Clues, known: Groups, foresight: Foresight) -> Step? {
  survey = Survey(clues, known)
  for at in 0..clues.mirrors.size {
    if direct_step(clues, known, survey, at) is some(step) { return step }
  }

  for depth in 0..foresight {
    if supposed_step(clues, known, depth) is some(step) { return step }
  }

  none
}

fn Step.apply(self, edit known: Groups) {
  for pair in @pairs { known.add(link(pair, @relation)) }
}

data Tally { differing: Int = 0, open: Int = 0 }

// A suspect is a mirror with no number that hasn't been caught lying. It's proven once all of its
// pairs are known to match.
data Survey { tallies: List<Tally> = [], suspects: Int = 0, proven: Int = 0 }

fn Survey.new(clues: Clues, known: Groups) -> Survey {
  var survey = Survey {}
  for clue in clues.mirrors {
    counted = tally(clue, known)
    survey.tallies.push(counted)
    if clue.number is none and counted.differing == 0 {
      survey.suspects += 1
      if counted.open == 0 { survey.proven += 1 }
    }
  }

  survey
}

fn tally(clue: Clue, known: Groups) -> Tally {
  var counted = Tally {}
  for pair in clue.pairs {
    relation = known.relation(pair.front, pair.back)
    if relation is none {
      counted.open += 1
    } else if relation == :opposite {
      counted.differing += 1
    }
  }

  counted
}

fn open_pairs(clue: Clue, known: Groups) -> List<Pair> {
  clue.pairs.filter(pair => known.relation(pair.front, pair.back) is none)
}

fn direct_step(clues: Clues, known: Groups, survey: Survey, at: Int) -> Step? {
  Tally { differing, open } = survey.tallies[at]
  if open == 0 { return none }
  (relation, reason) = match clues.mirrors[at].number {
    some(number) if differing == number => (Relation.same, Reason.all_found)
    some(number) if differing + open == number => (:opposite, :all_needed)
    none if differing == 0 and survey.suspects == 1 => (:same, :last_suspect)
    none if differing == 0 and survey.proven == 1 and open == 1 => (:opposite, :must_lie)
    else => return none
  }

  Step { mirror: at, pairs: open_pairs(clues.mirrors[at], known), relation, reason }
}

fn supposed_step(clues: Clues, known: Groups, depth: Int) -> Step? {
  for at, clue in clues.mirrors {
    for pair in open_pairs(clue, known) {
      for supposed in Relation.all {
        var imagined = copy known
        imagined.add(link(pair, supposed))
        refutation = refute(clues, imagined, depth) else continue
        return Step {
          mirror: at,
          pairs: [pair],
          relation: supposed.other(),
          reason: :refuted(refutation),
        }
      }
    }
  }

  none
}

fn refute(clues: Clues, known: Groups, depth: Int) -> Refutation? {
  survey = Survey(clues, known)
  if find_breach(clues, survey) is some(breach) { return Refutation { followed: [], breach } }
  if depth == 0 { return none }

  for at in 0..clues.mirrors.size {
    step = direct_step(clues, known, survey, at) else continue
    var further = copy known
    step.apply(edit further)
    rest = refute(clues, further, depth - 1) else continue
    return Refutation { followed: [at] + rest.followed, breach: rest.breach }
  }

  none
}

fn find_breach(clues: Clues, survey: Survey) -> Breach? {
  for at, counted in survey.tallies {
    number = clues.mirrors[at].number else continue
    if counted.differing > number { return :too_many(at) }
    if counted.differing + counted.open < number { return :too_few(at) }
  }

  if survey.suspects == 0 { :none_honest } else if survey.proven > 1 { :two_honest } else { none }
}
