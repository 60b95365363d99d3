import random
import test_tabs { open_tab }
import ./clues { Clues }
import ./deduce { Reason }
import ./endless { Level }
import ./gallery
import ./gems { Gem }
import ./helpers { designed, link, shade, stairs_after, stairs_pattern }
import ./mirror { Pair }
import ./puzzle { Puzzle }
import ./steps { notice }
import ./ties { Groups, Relation }

fn said_after(moves: [Move]) -> Text {
  game = stairs_after(moves)
  describe(game, hint.next(game) else panic("the game isn't won")).1
}

test "a slip is pointed out before anything else" {
  expect said_after([shade("B2", :black)]) == "B2 has the wrong shade."
  expect said_after([link("A3-B3", :same)]) == "The link between A3 and B3 is wrong."
  expect said_after([:trust(1)]) == "Amber isn't the honest mirror."
}

test "a hint gives its reason" {
  expect said_after([link("A3-B4", :opposite), link("B2-C3", :opposite)])
    == "A shade is copied across = and flipped across ≠. So B2 is white and A3 is white."
  expect said_after(stairs_pattern())
    == "Every one of Ruby's pairs matches, so it's the honest one."
}

test "the last hint names the honest mirror, whichever that is" {
  var game = Game(gallery.exhibits[3].puzzle())
  for at, color in copy game.puzzle.answer { game.play(:shade(at, color)) }

  given = hint.next(game) else panic("the game isn't won")
  expect describe(game, given).1 == "Every one of Amber's pairs matches, so it's the honest one."
}

// In Dog, Amber is honest. Sky pairs D2 to D5 with E2 to E5, and lies about all but D3.
test "a step is told with its own mirror, counts and relation" {
  game = Game(gallery.exhibits[3].puzzle())
  (mirror, count, relation, reason, said) = each(
    (
      3,
      2,
      Relation.opposite,
      Reason.all_needed,
      "Sky must be lying | Its number is 3, and you've found 1. It has only 2 unknown pairs left to lie about. Link them as opposite.",
    ),
    (
      3,
      1,
      Relation.same,
      Reason.all_found,
      "Sky has told all its lies | Its number is 3, and you've found that many. So there's no lie in its one unknown pair. Link it as same.",
    ),
    (
      1,
      4,
      Relation.same,
      Reason.last_suspect,
      "Only Amber can be honest | Every other mirror has a number or has been caught lying. Name Amber as honest, and link its 4 unknown pairs as same.",
    ),
    (
      0,
      1,
      Relation.opposite,
      Reason.must_lie,
      "Ruby must be lying | Another mirror has turned out honest, so this one lies about its one unknown pair. Link it as opposite.",
    ),
  )
  step = Step { mirror, pairs: game.puzzle.clues.mirrors[mirror].pairs[..count], relation, reason }
  (heading, detail) = describe(game, Hint { advice: :reasoned(step), mirror, moves: [] })
  expect "{heading} | {detail}" == said
}

// What the hints say, from the start of an exhibit to its end.
fn story(exhibit: Int) -> List<Text> {
  var game = Game(gallery.exhibits[exhibit].puzzle()), told = List<Text>()
  while hint.next(game) is some(given) {
    told.push(describe(game, given).1)
    for move in given.moves { game.play(move) }
  }

  told
}

test "a supposition shows its knock-on effect, and a chain is spelled out" {
  // In Hourglass, Jade has linked C4 to C5 and D4 to D5. Amber and Violet are the suspects.
  told = story(5)
  expect told[3]
    == "Say D4 and C5 were opposite. Then your marks give C4 ≠ D5. But then every mirror would be "
      + "lying, so D4 and C5 are the same."
  expect told[0]
    == "Its number is 2, and you've found 0. It has only 2 unknown pairs left to lie about. Link them "
      + "as opposite."
  expect told[4].starts_with("Your links run C4 = C5 = D4.")
}

test "a supposition says which way a number would break" {
  expect story(11)[3].contains("Lemon would tell too many lies, so A4 and D4 are the same.")
  expect story(17)
    .any(told => told.contains("Pearl couldn't reach its number, so E5 and E6 are opposite."))
}

test "a supposition names the mirror that it follows" {
  expect story(16).has(
    "Say D4 and F6 were opposite. That settles the rest of Lime's pairs. But then Lemon couldn't reach its number, so D4 and F6 are the same."
  )
}

// In Hand mirror, Sky and Rose are the last two suspects, and D3 and E4 are one of Sky's pairs.
test "a supposition that follows the last suspect says what caught the other" {
  expect story(17).has(
    "Say E4 and D5 were the same. Then your marks give D3 ≠ E4. That settles the rest of Rose's pairs. But then Lime would tell too many lies, so E4 and D5 are opposite."
  )
}

// Walks through an exhibit as far as this many suppositions, and returns what the last one says.
fn supposition_in(exhibit: Int, count: Int) -> Text {
  tab = open_tab("/?puzzle={exhibit}")
  tab.click("Walk me through it")
  for passed in 0..count {
    if passed > 0 { tab.click("Do it for me") }
    while not notice(tab).starts_with("Suppose…") { tab.click("Do it for me") }
  }

  notice(tab)
}

test "a supposition that breaks a number shows its middle" with test_tabs {
  expect supposition_in(9, 1)
    == "Suppose… | Say B2 and B5 were opposite. Then your marks give B5 ≠ E5 and B6 ≠ E6. But then "
      + "Jade would tell too many lies, so B2 and B5 are the same."
}

test "a supposition that follows a mirror shows what leads to it" with test_tabs {
  expect supposition_in(12, 2)
    == "Suppose… | Say B1 and D3 were the same. Then your marks give D3 ≠ D6. That settles the rest "
      + "of Lemon's pairs. But then Lemon would tell too many lies, so B1 and D3 are opposite."
}

// A reader follows a supposition's words as a player would, and checks each against the marks.
// `implied` is all that follows from the marks and the argument so far. `told` is just the pairs
// that the marks settled already, and those that the argument has named.
data Reader { clues: Clues, implied: Groups, told: Map<Pair, Relation> = Map() }

fn Reader.take_in_all_that_follows(edit self) {
  for pair in @clues.mirrors.flat_map(clue => clue.pairs) {
    if @implied.relation(pair.front, pair.back) is some(relation) { @told[pair] = relation }
  }
}

fn Reader.pair_named(self, front: Str, back: Str) -> Pair {
  @clues.mirrors
      .flat_map(clue => clue.pairs)
      .first_where(it => pair_name(it, @clues.side) == "{front} and {back}")
    else panic("{front} and {back} aren't a mirrored pair")
}

fn mirror_named(title: Str) -> Int {
  Gem.all.find_where(it => it.title == title) else panic("{title} isn't a gem")
}

// The fewest and the most lies that a mirror could be telling.
fn Reader.lies(self, at: Int) -> (Int, Int) {
  pairs = @clues.mirrors[at].pairs
  (pairs.count(it => @told.get(it) == :opposite), pairs.count(it => @told.get(it) != :same))
}

fn Reader.suspects(self) -> List<Int> {
  List
    .filled_by(@clues.mirrors.size, at => at)
    .filter(at => @clues.is_unnumbered(at) and @lies(at).0 == 0)
}

fn Reader.suppose(edit self, pair: Pair, relation: Relation) {
  expect not @told.has(pair)
  @implied.add(deduce.link_tie(pair, relation))
  @told[pair] = relation
}

// A knock-on follows, and is news.
fn Reader.check_knock_on(edit self, written: Str) {
  [front, sign, back] = written.words().list() else panic("{written} isn't a link")
  pair = @pair_named(front, back)
  relation = @implied.relation(pair.front, pair.back) else panic("{written} doesn't follow")
  expect sign == (if relation == :same { "=" } else { "≠" }) and not @told.has(pair)
  @told[pair] = relation
}

// What the rules make of a mirror's unknown pairs, if they leave no choice.
fn Reader.forced_on(self, at: Int) -> Relation? {
  (fewest, most) = @lies(at)
  match @clues.mirrors[at].number {
    some(number) if number == fewest => :same
    some(number) if number == most => :opposite
    none if @suspects() == [at] => :same
    none if (fewest, most) == (0, 1) and @suspects().any(it => @lies(it).1 == 0) => :opposite
    else => none
  }
}

// The words don't list what follows from a mirror that's been settled, so the reader works it out.
fn Reader.check_settled(edit self, at: Int) {
  relation = @forced_on(at) else panic("nothing that was said settles that mirror")
  rest = @clues.mirrors[at].pairs.filter(pair => not @told.has(pair))
  expect not rest.is_empty()
  for pair in rest { @implied.add(deduce.link_tie(pair, relation)) }

  @take_in_all_that_follows()
}

fn Reader.is_broken(self, rule: Str) -> Bool {
  if rule == "every mirror would be lying" { return @suspects().is_empty() }
  if rule == "two mirrors would be honest" { return @suspects().count(it => @lies(it).1 == 0) >= 2 }
  (title, fault) = rule.cut(' ')
  at = mirror_named(title)
  (fewest, most) = @lies(at)
  number = @clues.mirrors[at].number else return false
  (fault == "would tell too many lies" and fewest > number)
    or (fault == "couldn't reach its number" and most < number)
}

fn expect_true_argument(game: Game, given: Hint) {
  var reader = Reader { clues: game.puzzle.clues, implied: game.knowledge() }
  reader.take_in_all_that_follows()
  said = describe(game, given).1
  sentences = said.split_text(". ").list()

  [:link(pair, some(relation))] = given.moves else panic("a supposition makes one link")
  cells = pair_name(pair, reader.clues.side)
  (wrong, right) = if relation == :same {
    ("opposite", "the same")
  } else {
    ("the same", "opposite")
  }

  expect sentences[0] == "Say {cells} were {wrong}"
  reader.suppose(pair, relation.other())

  for sentence in sentences[1..sentences.size - 1] {
    if sentence.strip_prefix("Then your marks give ") is some(list) {
      for written in list.replace(" and ", ", ").split_text(", ") { reader.check_knock_on(written) }
    } else {
      reader.check_settled(mirror_named(inside(sentence, "That settles the rest of ", "'s pairs")))
    }
  }

  rule = inside(sentences[sentences.size - 1], "But then ", ", so {cells} are {right}.")
  expect reader.is_broken(rule)
}

fn inside(sentence: Str, start: Str, end: Str) -> Text {
  sentence.strip_prefix(start)?.strip_suffix(end) else panic("it doesn't say that: {sentence}")
}

// Plays by hints from a few right marks, and returns each supposition once it's been checked.
fn suppositions(puzzle: Puzzle, seed: Int, head_start: Int) -> List<Text> {
  var game = Game(puzzle), rng = random.new(seed), said = List<Text>()
  pairs = puzzle.clues.mirrors.flat_map(clue => clue.pairs)
  for _ in 0..head_start {
    (cell, pair) = (rng.below(puzzle.answer.size), pairs[rng.below(pairs.size)])
    relation = ties.relation_of(puzzle.answer[pair.front], puzzle.answer[pair.back])
    game.play(
      if rng.chance(0.3) { :shade(cell, puzzle.answer[cell]) } else { :link(pair, relation) }
    )
  }

  while hint.next(game) is some(given) {
    (heading, detail) = describe(game, given)
    if heading == "Suppose…" {
      expect_true_argument(game, given)
      said.push(detail)
    }

    for move in given.moves { game.play(move) }
  }

  said
}

test "every supposition in the gallery is a true argument, with its middle" {
  said = gallery.exhibits.flat_map(exhibit => suppositions(exhibit.puzzle(), 0, 0))
  for kind in ["marks give", "settles", "too many", "couldn't reach", "every mirror"] {
    expect said.any(it => it.contains(kind))
  }
}

// No walkthrough of the gallery comes to this ending.
test "a supposition that makes two mirrors honest is a true argument" {
  expect suppositions(gallery.exhibits[11].puzzle(), 26, 3).any(it => it.contains("two mirrors"))
}

// The first five exhibits need no supposition.
test "a supposition is a true argument, whatever was marked before it" (at: u8, seed: u32) {
  _ = suppositions(gallery.exhibits[5 + at % 13].puzzle(), seed, 1 + seed % 6)
}

test "every supposition in an endless puzzle is a true argument" {
  set_time_limit(2m)
  puzzle = designed(each(Level.tricky, Level.fiendish), each(60_000..60_004))
  expect not suppositions(puzzle, 0, 0).is_empty()
  for seed in 1..=6 { _ = suppositions(puzzle, seed, seed) }
}
