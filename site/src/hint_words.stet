// Hints, as sentences.
import ./deduce { Breach, Refutation, Step }
import ./game { Game, Move }
import ./gems { gem }
import ./grid { Side, cell_name }
import ./hint { Hint }
import ./ties { Tie }
import ./verdict
import ./words { adjective, pair_name }

// Returns a heading, and a sentence or two to go under it.
pub fn describe(game: Game, given: Hint) -> (Text, Text) {
  side = game.puzzle.clues.side
  name = given.mirror.map(at => gem(at).title) else ""
  match given.advice {
    :wrong_shade(cell) => ("A slip", "{cell_name(cell, side)} has the wrong shade.")
    :wrong_link(pair) => ("A slip", "The link between {pair_name(pair, side)} is wrong.")
    :wrong_trust => ("A slip", "{name} isn't the honest mirror.")
    :follow => (
      "Follow {name}'s links",
      "A shade is copied across = and flipped across ≠. So {shadings(given.moves, side)}.",
    )
    :chained(links) => (
      "From mirror to mirror",
      "Your links run {words.chain(links, side)}. That settles how the two ends compare, and they're "
        + "one of {name}'s pairs.",
    )
    :reasoned(step) => describe_step(game, step)
    :trust_it => ("Name the mirror", "Every one of {name}'s pairs matches, so it's the honest one.")
    :stuck(:no_supposition) => (
      "There's no supposition yet",
      "Shade a cell or link a pair that you'd like to try, and hints will go on from there.",
    )
    :stuck(:alarm) => (
      "An alarm is showing",
      "{words.describe(game, verdict.of(game)).0}. There's no next step until that's put right.",
    )
    :stuck(:no_plain_step) => (
      "No plain step is left",
      "Nothing more follows from these marks without another supposition. They break no rule, but "
        + "that doesn't make them right.",
    )
  }
}

fn shadings(moves: [Move], side: Side) -> Text {
  listed(moves.filter_map(move => {
    :shade(cell, some(shade)) = move else return none
    "{cell_name(cell, side)} is {shade.name}"
  }))
}

fn listed(items: [Text]) -> Text {
  if items.size < 2 { return items.join("") }
  "{items[..items.size - 1].join(", ")} and {items[items.size - 1]}"
}

fn describe_step(game: Game, step: Step) -> (Text, Text) {
  clue = game.puzzle.clues.mirrors[step.mirror]
  (name, number) = (gem(step.mirror).title, clue.number else 0)
  outcome = "Link {if step.pairs.size == 1 { "it" } else { "them" }} as {step.relation.name}."
  left = if step.pairs.size == 1 { "one unknown pair" } else { "{step.pairs.size} unknown pairs" }
  match step.reason {
    :all_found => (
      "{name} has told all its lies",
      "Its number is {number}, and you've found that many. So there's no lie in its {left}. {outcome}",
    )
    :all_needed if number == clue.pairs.size => (
      "{name} lies about every pair",
      "Its number is {number}, and it has just {number} pairs. So every one differs. {outcome}",
    )
    :all_needed => (
      "{name} must be lying",
      "Its number is {number}, and you've found {number - step.pairs.size}. It has only {left} left to lie "
        + "about. {outcome}",
    )
    :last_suspect => (
      "Only {name} can be honest",
      "Every other mirror has a number or has been caught lying. Name {name} as honest, and link its "
        + "{left} as same.",
    )
    :must_lie => (
      "{name} must be lying",
      "Another mirror has turned out honest, so this one lies about its {left}. {outcome}",
    )
    :refuted(refutation) => ("Suppose…", supposition(game, step, refutation))
  }
}

fn supposition(game: Game, step: Step, refutation: Refutation) -> Text {
  side = game.puzzle.clues.side
  (pair, supposed) = (step.pairs[0], step.relation.other())
  knock_ons = knock_ons_of(game, deduce.link_tie(pair, supposed), refutation)

  var text = "Say {pair_name(pair, side)} were {adjective(supposed)}. "
  if not knock_ons.is_empty() {
    text.add("Then your marks give {listed(knock_ons.map(tie => words.chain([tie], side)))}. ")
  }

  for at in refutation.followed {
    text.add("That settles the rest of {gem(at).title}'s pairs. ")
  }

  text
    + "But then {consequence(refutation.breach)}, so {pair_name(pair, side)} are {adjective(step.relation)}."
}

// The other pairs that a supposed link would settle, at the mirrors where the argument goes next.
// Whether a mirror with no number is honest depends on all the others that have none.
fn knock_ons_of(game: Game, supposed: Tie, refutation: Refutation) -> List<Tie> {
  mirrors = game.puzzle.clues.mirrors
  pairs = match (refutation.followed.first(), refutation.breach) {
    (some(at), _) | (none, :too_many(at)) | (none, :too_few(at))
      if mirrors[at].number is not none => mirrors[at].pairs
    else => mirrors.filter(clue => clue.number is none).flat_map(clue => clue.pairs)
  }

  known = game.knowledge()
  var imagined = copy known
  imagined.add(supposed)
  pairs
    .filter(pair => known.relation(pair.front, pair.back) is none)
    .filter_map(pair => deduce.link_tie(pair, try imagined.relation(pair.front, pair.back)))
    .filter(tie => tie != supposed)
}

fn consequence(breach: Breach) -> Text {
  match breach {
    :too_many(at) => "{gem(at).title} would tell too many lies"
    :too_few(at) => "{gem(at).title} couldn't reach its number"
    :none_honest => "every mirror would be lying"
    :two_honest => "two mirrors would be honest"
  }
}
