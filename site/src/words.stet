// The sentences that the page puts together.
import ./clues { Clue }
import ./deduce { Breach }
import ./game { Game }
import ./gems { gem }
import ./grid { Side, cell_name }
import ./mirror { Pair }
import ./position { Blame }
import ./reading { Reading }
import ./ties { Relation, Tie }
import ./trial { Supposition }
import ./verdict { Knot, Verdict }

pub fn pair_name(pair: Pair, side: Side) -> Text {
  "{cell_name(pair.front, side)} and {cell_name(pair.back, side)}"
}

pub table adjective(relation: Relation) -> Str {
  :same     => "the same"
  :opposite => "opposite"
}

// What's added to a spoken label, since a trial mark's diamond can't be heard.
pub fn trial_suffix(is_trial: Bool) -> Str {
  if is_trial { ", trial mark" } else { "" }
}

pub fn supposed(supposition: Supposition?, side: Side) -> Text {
  match supposition {
    none => "Shade or link what you suppose."
    some(:shade(cell, shade)) => "{cell_name(cell, side)} is supposed {shade.name}."
    some(:link(pair, relation)) => "{pair_name(pair, side)} are supposed {adjective(relation)}."
  }
}

// What an alarm in a trial says about the supposition.
pub fn blame(blamed: Blame) -> Text {
  named = "You named that mirror before the trial."
  culprit = match blamed {
    :supposition =>
      return "Your supposition breaks a rule without any other trial mark, so you can rule it out."
    :trust => "{named} The name"
    :other_mark => "Another trial mark"
    :trust_or_other_mark => "{named} The name or another trial mark"
  }

  "{culprit} may be to blame, so your supposition can't be ruled out."
}

// What's written on a mirror. The missing numbers are filled in once the game is won.
pub fn mirror_face(game: Game, at: Int) -> Text {
  clue = game.puzzle.clues.mirrors[at]
  if game.marks.trusted == at { return "★" }
  if game.is_won() { return "{clue.lies(game.puzzle.answer)}" }
  clue.number.map(number => "{number}") else "?"
}

pub fn mirror_label(at: Int, clue: Clue, has_trial_trust: Bool) -> Text {
  count = clue.number.map(number => number.with_noun("lie", "lies")) else "no number"
  naming = if has_trial_trust { ", named honest" } else { "" }
  "{gem(at).title} mirror, {count}{naming}{trial_suffix(has_trial_trust)}"
}

pub fn standing(clue: Clue, reading: Reading) -> Text {
  size = clue.pairs.size
  Reading { differing, open, .. } = reading
  rule = match clue.number {
    some(1) => "Exactly 1 of its {size} pairs differs"
    some(number) if number == size => "All {size} of its pairs differ"
    some(number) => "Exactly {number} of its {size} pairs differ"
    none => ""
  }

  match reading.standing {
    :open => "{rule}. You've found {differing}, with {open} unknown."
    :met => "{rule}, just as you have it."
    :too_many => "{rule}, but you have {differing}."
    :too_few => "{rule}, but you've left room for only {differing + open}."
    :suspect => "It could be the honest one. No lie so far, with {open} of {size} pairs unknown."
    :spotless => "As you have it, all {size} of its pairs match."
    :caught => "You've caught it in a lie, so it isn't the honest one."
  }
}

// Writes a chain of links as "A1 = B1 ≠ D3".
pub fn chain(links: [Tie], side: Side) -> Text {
  var text = cell_name(links[0].from, side)
  for link in links {
    text.add(" {if link.relation == :same { "=" } else { "≠" }} {cell_name(link.to, side)}")
  }

  text
}

// Returns a heading, and a sentence or two to go under it.
pub fn describe(game: Game, found: Verdict) -> (Text, Text) {
  match found {
    :playing => (
      "Find the honest mirror",
      "Each mirror pairs up cells that face each other across it, and its number counts the pairs that "
        + "differ. Just one ? mirror has none. Shade the grid, and name that mirror.",
    )
    :knotted(knots) => (
      if knots.size == 1 { "An impossible circle" } else { "{knots.size} impossible circles" },
      describe_knot(game, knots[0]),
    )
    :breached(breach) => describe_breach(game, breach)
    :trusts_liar(at) => (
      "{gem(at).title} isn't honest",
      "You've named it as the honest one, but your marks have it lying about a pair.",
    )
    :awaits_trust => ("The pattern fits", "Now, which mirror tells no lies?")
    :won => (
      "{gem(game.puzzle.honest).title} is the honest mirror",
      "Every cell that it faces matches its reflection, and each of the others lies.",
    )
  }
}

fn describe_knot(game: Game, knot: Knot) -> Text {
  side = game.puzzle.clues.side
  path = chain(knot.links, side)
  (first, last) = (knot.links[0].from, knot.links[knot.links.size - 1].to)
  (start, end) = (cell_name(first, side), cell_name(last, side))
  if knot.is_closed {
    return "Follow {path}, and {start} is its own opposite. One of these links is wrong."
  }

  (some(start_shade), some(end_shade)) = (game.marks.shades[first], game.marks.shades[last])
    else panic("an open knot has a shade at each end")
  "{start} is {start_shade.name} and {path}, which makes {end} {end_shade.opposite().name}. "
    + "But it's {end_shade.name}. A link or a shade is wrong."
}

fn describe_breach(game: Game, breach: Breach) -> (Text, Text) {
  match breach {
    :too_many(at) | :too_few(at) => (
      "{gem(at).title}'s number is broken",
      standing(game.puzzle.clues.mirrors[at], reading.of_mirrors(game)[at]),
    )
    :none_honest =>
      ("No honest mirror is left", "Your marks have every mirror lying, but one never does.")
    :two_honest =>
      ("Too many honest mirrors", "Your marks have more than one mirror telling no lies.")
  }
}
