// Reasons about a puzzle as a person would, one mirror at a time. Puzzles are made to yield to
// this, and hints are its steps.
import ./clues { Clue, Clues }
import ./grid { Cell, Shade }
import ./mirror { Pair }
import ./ties { Groups, Relation, Tie }

// How far ahead a solver will look. At 0 nothing is supposed. At 1 a supposed link has to break a
// rule at once, and at 2 another mirror may be followed first.
pub const most_foresight = 2
pub type Foresight = Int where 0 <= it <= most_foresight

// A rule that has been broken. The numbers are places in the list of mirrors.
pub type Breach = too_many(Int) | too_few(Int) | none_honest | two_honest

// Supposing a link and following these mirrors leads to a breach.
pub data Refutation { followed: List<Int>, breach: Breach }

pub type Reason = all_found | all_needed | last_suspect | must_lie | refuted(Refutation)

// These pairs of this mirror must all have the relation.
pub data Step { mirror: Int, pairs: List<Pair>, relation: Relation, reason: Reason }

pub spec fn Step.is_true_of(self, pattern: [Shade]) -> Bool {
  every pair in @pairs { differs(pair, pattern) == (@relation == :opposite) }
}

spec fn differs(pair: Pair, pattern: [Shade]) -> Bool {
  ties.shade_of(pair.front, pattern) != ties.shade_of(pair.back, pattern)
}

spec fn is_within(clue: Clue, cell_count: Int) -> Bool {
  every pair in clue.pairs { 0 <= pair.front < cell_count and 0 <= pair.back < cell_count }
}

// Whether the pattern answers the clues, and agrees with all that's known.
pub spec fn is_possible(pattern: [Shade], clues: Clues, known: Groups) -> Bool {
  known.allows(pattern)
    and (every clue in clues.mirrors { is_within(clue, pattern.size) })
    and clues.is_answer(pattern)
}

// Whether the step is true of every answer that's still possible.
pub spec fn Step.follows(self, clues: Clues, known: Groups) -> Bool {
  0 <= @mirror < clues.mirrors.size and every pattern: List<Shade> {
    if is_possible(pattern, clues, known) {
      @is_true_of(pattern)
        and (@reason != :last_suspect or clues.mirrors[@mirror].lies(pattern) == 0)
    }
  }
}

spec fn is_hopeless(clues: Clues, known: Groups) -> Bool {
  every pattern: List<Shade> { not is_possible(pattern, clues, known) }
}

pub fn link_tie(pair: Pair, relation: Relation) -> Tie {
  Tie { from: pair.front, to: pair.back, relation }
}

pub fn shade_tie(clues: Clues, cell: Cell, shade: Shade) -> Tie {
  Tie { from: cell, to: clues.cell_count(), relation: ties.relation_of(shade, :white) }
}

pub fn known_shade(clues: Clues, known: Groups, cell: Cell) -> Shade? {
  known.relation(cell, clues.cell_count()).map(to_white => match to_white {
    :same => Shade.white
    :opposite => Shade.black
  })
}

pub fn starting_knowledge(clues: Clues) -> Groups {
  var known = Groups(clues.cell_count() + 1)
  for cell, given in clues.givens {
    if given is some(shade) { known.add(shade_tie(clues, cell, shade)) }
  }

  known
}

// Takes every step that it can, and returns them.
pub fn solve(clues: Clues, edit known: Groups, foresight: Foresight) -> List<Step> {
  claim every pattern: List<Shade> {
    if is_possible(pattern, clues, old known) { known.allows(pattern) }
  }

  var steps = List<Step>()
  loop {
    step = next_step(clues, known, foresight) else return steps
    step.apply(edit known)
    steps.push(step)
  }
}

// Whether plain steps, which suppose nothing, lead to a broken rule. A rule that's broken stays so
// whatever follows, so it's enough to look once the steps have run out.
pub fn leads_to_breach(clues: Clues, known: Groups) -> Bool {
  claim if result { is_hopeless(clues, known) }

  var further = copy known
  _ = solve(clues, edit further, 0)
  refute(clues, further, 0) is not none
}

// Returns the step that takes the least foresight.
pub fn next_step(clues: Clues, known: Groups, foresight: Foresight) -> Step? {
  claim if result is some(step) { step.follows(clues, known) }

  survey = Survey(clues, known)
  for at in 0..clues.mirrors.size {
    if direct_step(clues, known, survey, at) is some(step) { return step }
  }

  for depth in 0..foresight {
    if supposed_step(clues, known, depth) is some(step) { return step }
  }

  none
}

fn Step.apply(self, edit known: Groups) {
  claim every pattern: List<Shade> {
    if (old known).allows(pattern) and @is_true_of(pattern) { known.allows(pattern) }
  }

  for pair in @pairs { known.add(link_tie(pair, @relation)) }
}

data Tally { differing: Int = 0, open: Int = 0 }

// A suspect is a mirror with no number that hasn't been caught lying. It's proven once all of its
// pairs are known to match.
data Survey { tallies: List<Tally> = [], suspects: Int = 0, proven: Int = 0 }

spec fn Survey.is_of(self, clues: Clues, known: Groups) -> Bool {
  @tallies.size == clues.mirrors.size
    and (every at, clue in clues.mirrors {
      @tallies[at].differing == differing_in(clue, known)
        and @tallies[at].open == open_in(clue, known)
    })
    and @suspects == clues.mirrors.count(clue => is_suspect(clue, known))
    and @proven == clues.mirrors.count(clue => is_proven(clue, known))
}

spec fn differing_in(clue: Clue, known: Groups) -> Int {
  clue.pairs.count(pair => known.says(pair.front, pair.back) == Relation.opposite)
}

spec fn open_in(clue: Clue, known: Groups) -> Int {
  clue.pairs.count(pair => known.says(pair.front, pair.back) is none)
}

spec fn is_suspect(clue: Clue, known: Groups) -> Bool {
  clue.number is none and differing_in(clue, known) == 0
}

spec fn is_proven(clue: Clue, known: Groups) -> Bool {
  is_suspect(clue, known) and open_in(clue, known) == 0
}

// A mirror's lies are those that are known, and some of its open pairs.
proof fn lies_are_bounded(clue: Clue, known: Groups, pattern: [Shade]) {
  require known.allows(pattern), is_within(clue, pattern.size)

  spec hidden =
    clue.pairs.count(pair => known.says(pair.front, pair.back) is none and differs(pair, pattern))
  claim if clue.lies(pattern) returns lies { lies == differing_in(clue, known) + hidden }
  claim hidden <= open_in(clue, known)
  claim every pair in clue.pairs {
    if known.says(pair.front, pair.back) is none {
      if differs(pair, pattern) { hidden > 0 } else { hidden < open_in(clue, known) }
    }
  }
}

// The honest mirror is always a suspect, and a proven one is always honest.
proof fn honest_is_a_suspect(clues: Clues, known: Groups, pattern: [Shade]) {
  require is_possible(pattern, clues, known)
  claim every clue in clues.mirrors {
    if clue.lies(pattern) == 0 { is_suspect(clue, known) }
  }

  claim every clue in clues.mirrors {
    if is_proven(clue, known) { clue.lies(pattern) == 0 }
  }

  claim every clue in clues.mirrors {
    differing_in(clue, known)
      <= clue.lies(pattern)
      <= differing_in(clue, known) + open_in(clue, known)
  }

  claim clues.mirrors.count(clue => is_suspect(clue, known)) >= 1
  claim clues.mirrors.count(clue => is_proven(clue, known)) <= 1

  prove every clue in clues.mirrors {
    differing_in(clue, known)
      <= clue.lies(pattern)
      <= differing_in(clue, known) + open_in(clue, known)
  } by {
    lies_are_bounded(clue, known, pattern)
  }
}

fn Survey.new(clues: Clues, known: Groups) -> Survey {
  claim result.is_of(clues, known)

  var survey = Survey {}
  for clue in clues.mirrors {
    counted = tally(clue, known)
    survey.tallies.push(counted)
    if clue.number is none and counted.differing == 0 {
      survey.suspects += 1
      if counted.open == 0 { survey.proven += 1 }
    }
  }

  survey
}

fn tally(clue: Clue, known: Groups) -> Tally {
  claim result.differing == differing_in(clue, known) and result.open == open_in(clue, known)

  var counted = Tally {}
  for pair in clue.pairs {
    relation = known.relation(pair.front, pair.back)
    if relation is none {
      counted.open += 1
    } else if relation == :opposite {
      counted.differing += 1
    }
  }

  counted
}

fn open_pairs(clue: Clue, known: Groups) -> List<Pair> {
  clue.pairs.filter(pair => known.relation(pair.front, pair.back) is none)
}

fn direct_step(clues: Clues, known: Groups, survey: Survey, at: Int) -> Step? {
  proved require survey.is_of(clues, known)
  claim if result is some(step) { step.follows(clues, known) }

  Tally { differing, open } = survey.tallies[at]
  if open == 0 { return none }
  (relation, reason) = match clues.mirrors[at].number {
    some(number) if differing == number => (Relation.same, Reason.all_found)
    some(number) if differing + open == number => (:opposite, :all_needed)
    none if differing == 0 and survey.suspects == 1 => (:same, :last_suspect)
    none if differing == 0 and survey.proven == 1 and open == 1 => (:opposite, :must_lie)
    else => return none
  }

  step = Step { mirror: at, pairs: open_pairs(clues.mirrors[at], known), relation, reason }
  prove every pattern: List<Shade> {
    if is_possible(pattern, clues, known) {
      step.is_true_of(pattern)
        and (step.reason != :last_suspect or clues.mirrors[at].lies(pattern) == 0)
    }
  } by {
    lies_are_bounded(clues.mirrors[at], known, pattern)
    honest_is_a_suspect(clues, known, pattern)
  }

  step
}

fn supposed_step(clues: Clues, known: Groups, depth: Int) -> Step? {
  claim if result is some(step) { step.follows(clues, known) }

  for at, clue in clues.mirrors {
    for pair in open_pairs(clue, known) {
      for supposed in Relation.all {
        var imagined = copy known
        imagined.add(link_tie(pair, supposed))
        refutation = refute(clues, imagined, depth) else continue
        return Step {
          mirror: at,
          pairs: [pair],
          relation: supposed.other(),
          reason: :refuted(refutation),
        }
      }
    }
  }

  none
}

fn refute(clues: Clues, known: Groups, depth: Int) -> Refutation? {
  claim result is none or is_hopeless(clues, known)

  survey = Survey(clues, known)
  if find_breach(clues, survey) is some(breach) {
    prove every pattern: List<Shade> {
      if is_possible(pattern, clues, known) { false }
    } by {
      honest_is_a_suspect(clues, known, pattern)
    }

    return Refutation { followed: [], breach }
  }

  if depth == 0 { return none }

  for at in 0..clues.mirrors.size {
    step = direct_step(clues, known, survey, at) else continue
    var further = copy known
    step.apply(edit further)
    rest = refute(clues, further, depth - 1) else continue
    return Refutation { followed: [at] + rest.followed, breach: rest.breach }
  }

  none
}

fn find_breach(clues: Clues, survey: Survey) -> Breach? {
  for at, counted in survey.tallies {
    number = clues.mirrors[at].number else continue
    if counted.differing > number { return :too_many(at) }
    if counted.differing + counted.open < number { return :too_few(at) }
  }

  if survey.suspects == 0 { :none_honest } else if survey.proven > 1 { :two_honest } else { none }
}
