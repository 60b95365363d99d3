// These follow a supposition's words as a player would, and check each sentence against the marks.
import random
import ./clues { Clues }
import ./endless { Level }
import ./gallery
import ./gems { Gem }
import ./helpers { designed }
import ./mirror { Pair }
import ./puzzle { Puzzle }
import ./ties { Groups, Relation }

// `implied` is all that follows from the marks and the argument so far. `told` is just the pairs
// that the marks settled already, and those that the argument has named.
data Reader { clues: Clues, implied: Groups, told: Map<Pair, Relation> = Map() }

fn Reader.take_in_all_that_follows(edit self) {
  for pair in @clues.mirrors.flat_map(clue => clue.pairs) {
    if @implied.relation(pair.front, pair.back) is some(relation) { @told[pair] = relation }
  }
}

fn Reader.pair_named(self, front: Str, back: Str) -> Pair {
  @clues.mirrors
      .flat_map(clue => clue.pairs)
      .first_where(it => pair_name(it, @clues.side) == "{front} and {back}")
    else panic("{front} and {back} aren't a mirrored pair")
}

fn mirror_named(title: Str) -> Int {
  Gem.all.find_where(it => it.title == title) else panic("{title} isn't a gem")
}

// The fewest and the most lies that a mirror could be telling.
fn Reader.lies(self, at: Int) -> (Int, Int) {
  pairs = @clues.mirrors[at].pairs
  (pairs.count(it => @told.get(it) == :opposite), pairs.count(it => @told.get(it) != :same))
}

fn Reader.suspects(self) -> List<Int> {
  List
    .filled_by(@clues.mirrors.size, at => at)
    .filter(at => @clues.is_unnumbered(at) and @lies(at).0 == 0)
}

fn Reader.suppose(edit self, pair: Pair, relation: Relation) {
  expect not @told.has(pair)
  @implied.add(deduce.link(pair, relation))
  @told[pair] = relation
}

// A knock-on follows, and is news.
fn Reader.check_knock_on(edit self, written: Str) {
  [front, sign, back] = written.words().list() else panic("{written} isn't a link")
  pair = @pair_named(front, back)
  relation = @implied.relation(pair.front, pair.back) else panic("{written} doesn't follow")
  expect sign == (if relation == :same { "=" } else { "≠" }) and not @told.has(pair)
  @told[pair] = relation
}

// What the rules make of a mirror's unknown pairs, if they leave no choice.
fn Reader.forced_on(self, at: Int) -> Relation? {
  (fewest, most) = @lies(at)
  match @clues.mirrors[at].number {
    some(number) if number == fewest => :same
    some(number) if number == most => :opposite
    none if @suspects() == [at] => :same
    none if (fewest, most) == (0, 1) and @suspects().any(it => @lies(it).1 == 0) => :opposite
    else => none
  }
}

// The words don't list what follows from a mirror that's been settled, so the reader works it out.
fn Reader.check_settled(edit self, at: Int) {
  relation = @forced_on(at) else panic("nothing that was said settles that mirror")
  rest = @clues.mirrors[at].pairs.filter(pair => not @told.has(pair))
  expect not rest.is_empty()
  for pair in rest { @implied.add(deduce.link(pair, relation)) }

  @take_in_all_that_follows()
}

fn Reader.is_broken(self, rule: Str) -> Bool {
  if rule == "every mirror would be lying" { return @suspects().is_empty() }
  if rule == "two mirrors would be honest" { return @suspects().count(it => @lies(it).1 == 0) >= 2 }
  (title, fault) = rule.cut(' ')
  at = mirror_named(title)
  (fewest, most) = @lies(at)
  number = @clues.mirrors[at].number else return false
  (fault == "would tell too many lies" and fewest > number)
    or (fault == "couldn't reach its number" and most < number)
}

fn expect_true_argument(game: Game, given: Hint) {
  var reader = Reader { clues: game.puzzle.clues, implied: game.knowledge() }
  reader.take_in_all_that_follows()
  said = describe(game, given).1
  sentences = said.split_text(". ").list()

  [:link(pair, some(relation))] = given.moves else panic("a supposition makes one link")
  cells = pair_name(pair, reader.clues.side)
  (wrong, right) = if relation == :same {
    ("opposite", "the same")
  } else {
    ("the same", "opposite")
  }

  expect sentences[0] == "Say {cells} were {wrong}"
  reader.suppose(pair, relation.other())

  for sentence in sentences[1..sentences.size - 1] {
    if sentence.strip_prefix("Then your marks give ") is some(list) {
      for written in list.replace(" and ", ", ").split_text(", ") { reader.check_knock_on(written) }
    } else {
      reader.check_settled(mirror_named(inside(sentence, "That settles the rest of ", "'s pairs")))
    }
  }

  rule = inside(sentences[sentences.size - 1], "But then ", ", so {cells} are {right}.")
  expect reader.is_broken(rule)
}

fn inside(sentence: Str, start: Str, end: Str) -> Text {
  sentence.strip_prefix(start)?.strip_suffix(end) else panic("it doesn't say that: {sentence}")
}

// Plays by hints from a few right marks, and returns each supposition once it's been checked.
fn suppositions(puzzle: Puzzle, seed: Int, head_start: Int) -> List<Text> {
  var game = Game(puzzle), rng = random.new(seed), said = List<Text>()
  pairs = puzzle.clues.mirrors.flat_map(clue => clue.pairs)
  for _ in 0..head_start {
    (cell, pair) = (rng.below(puzzle.answer.size), pairs[rng.below(pairs.size)])
    relation = ties.relation_of(puzzle.answer[pair.front], puzzle.answer[pair.back])
    game.play(
      if rng.chance(0.3) { :shade(cell, puzzle.answer[cell]) } else { :link(pair, relation) }
    )
  }

  while hint.next(game) is some(given) {
    (heading, detail) = describe(game, given)
    if heading == "Suppose…" {
      expect_true_argument(game, given)
      said.push(detail)
    }

    for move in given.moves { game.play(move) }
  }

  said
}

test "every supposition in the gallery is a true argument, with its middle" {
  said = gallery.exhibits.flat_map(exhibit => suppositions(exhibit.puzzle(), 0, 0))
  for kind in ["marks give", "settles", "too many", "couldn't reach", "every mirror"] {
    expect said.any(it => it.contains(kind))
  }
}

// No walkthrough of the gallery comes to this ending.
test "a supposition that makes two mirrors honest is a true argument" {
  expect suppositions(gallery.exhibits[11].puzzle(), 26, 3).any(it => it.contains("two mirrors"))
}

// The first five exhibits need no supposition.
test "a supposition is a true argument, whatever was marked before it" (at: u8, seed: u32) {
  _ = suppositions(gallery.exhibits[5 + at % 13].puzzle(), seed, 1 + seed % 6)
}

test "every supposition in an endless puzzle is a true argument" {
  set_time_limit(2m)
  puzzle = designed(each(Level.tricky, Level.fiendish), each(60_000..60_004))
  expect not suppositions(puzzle, 0, 0).is_empty()
  for seed in 1..=6 { _ = suppositions(puzzle, seed, seed) }
}
