import ./helpers { cell, link, pair, shade, stairs_after, stairs_pattern }

fn circle_nodes(game: Game) -> List<List<Int>> {
  game.circles().map(circle => circle.steps.map(step => step.from).sorted())
}

test "winning takes both the pattern and the honest mirror" {
  expect stairs_after(stairs_pattern() + [:trust(0)]).is_won()
  expect not stairs_after(stairs_pattern()).is_won()
  expect not stairs_after(stairs_pattern() + [:trust(1)]).is_won()
  expect not stairs_after(stairs_pattern()[1..] + [:trust(0)]).is_won()
}

test "givens, strangers and numbered mirrors can't be marked" {
  moves = [shade("A1", :black), :shade(16, :black), link("A1-D4", :same), :trust(2), :trust(9)]
  expect stairs_after(moves).marks == stairs_after([]).marks
}

test "a pair has one link at most" {
  game = stairs_after([link("A1-B1", :same), link("A1-B1", :opposite)])
  expect game.marks.links == [Link { pair: pair("A1-B1"), relation: :opposite }]
  expect stairs_after([link("A1-B1", :same), :link(pair("A1-B1"), none)]).marks.links.is_empty()
}

test "a circle of links is found whole, though a given in it offers a shorter way round" {
  game = stairs_after([link("A3-B3", :same), link("B3-B4", :same), link("A3-B4", :opposite)])
  expect circle_nodes(game) == [[cell("A3"), cell("B3"), cell("B4")]]
}

test "links can also clash with the shades at their ends" {
  game = stairs_after([link("A3-A4", :same), link("A3-B4", :opposite)])
  expect circle_nodes(game) == [[cell("A3"), cell("A4"), cell("B4"), 16]]
  expect game.followed_links().is_empty()
}

test "following links shades the cells that they reach, and no others" {
  game = stairs_after([link("A3-B4", :opposite), link("C1-A3", :same), link("A2-C4", :opposite)])
  expect game.followed_links() == [shade("C1", :white), shade("A3", :white)]
}

test "a game is resumed as it was left" (moves: List<Move>) {
  game = stairs_after(moves + [link("A3-B4", :same), shade("B2", :black), :trust(1)])
  expect Game.resume(game.puzzle, game.marks).marks == game.marks
}

test "following links does what copying shades across one link at a time would" (chosen: u16) {
  puzzle = stairs_after([]).puzzle
  var game = Game(puzzle)
  for at, two in puzzle.clues.mirrors.flat_map(clue => clue.pairs) {
    relation = ties.relation_of(puzzle.answer[two.front], puzzle.answer[two.back])
    if (chosen >> at) & 1 == 1 { game.play(:link(two, relation)) }
  }

  var expected = copy game.marks.shades
  for _ in game.marks.links {
    for Link { pair: two, .. } in game.marks.links {
      if expected[two.front] is none and expected[two.back] is none { continue }
      for at in [two.front, two.back] { expected[at] = puzzle.answer[at] }
    }
  }

  for move in game.followed_links() { game.play(move) }

  expect game.marks.shades == expected
}
