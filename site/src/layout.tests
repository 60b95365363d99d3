import random
import ./endless { Level }
import ./gallery
import ./grid { cell_name }
import ./helpers { designed }
import ./notation
import ./placement

// A bead's radius is 18, and it takes clicks within 25. A number's radius is 23.
fn expect_all_to_show(clues: Clues) {
  places = beads(clues)
  expect places.size == clues.mirrors.sum(clue => clue.pairs.size)
  for pair, place in places {
    expect places.all((other, there) => other == pair or distance(place, there) >= 35.0)
    expect clues.mirrors.all(clue => distance(place, corner(clue.mirror.head)) >= 36.0)
    expect every cell in 0..clues.cell_count() { distance(place, center(cell, clues.side)) > 25.0 }
  }

  for clue in clues.mirrors {
    for pair in clue.pairs { expect_between(places[pair], pair, clue.mirror, clues.side) }
  }
}

// Each cell is nearer the bead than it is to its twin, and is further from the glass than the bead.
fn expect_between(place: Point, pair: Pair, mirror: Mirror, side: Side) {
  (front, back) = (center(pair.front, side), center(pair.back, side))
  for middle in [front, back] {
    expect distance(place, middle) < distance(front, back)
    expect distance_to_glass(place, mirror) < distance_to_glass(middle, mirror)
  }
}

fn distance_to_glass(point: Point, mirror: Mirror) -> F64 {
  head = corner(mirror.head)
  glass = List.filled_by(mirror.length * 10 + 1, step => {
    Point {
      x: head.x + 10 * step * mirror.slant.columns,
      y: head.y + 10 * step * mirror.slant.rows,
    }
  })

  glass.map(it => distance(point, it)).min() else panic("a glass has a head")
}

fn distance(a: Point, b: Point) -> F64 { F64((a.x - b.x).pow(2) + (a.y - b.y).pow(2)).sqrt() }

test "no bead hides another, a number or the middle of a cell, in the gallery" {
  expect_all_to_show(gallery.exhibits[each(0..18)].puzzle().clues)
}

test "no bead hides another where four mirrors cross" {
  blank = "...... ...... ...... ...... ...... ......"
  mirrors = `B2\4x2? D2|3x2? F2/4x2? B4-3x2?`
  expect_all_to_show(notation.read_clues(blank, mirrors) else panic("the mirrors fit"))
}

test "a bead that has to go far keeps off the numbers" {
  picture = "oo#### ##...X oo##.. .X##o. ###.#. XXX#.."
  mirrors = `C1|3x2 E1|2x2 B2\4x2? F2/4x2? G3/4x2? A4-2x2 E4|3x2 D5-3x2`
  expect_all_to_show(notation.read_clues(picture, mirrors) else panic("the mirrors fit"))
}

// Few puzzles are as crowded as these, where the deep mirrors through one corner are placed first.
test "every bead lies between its cells and hides nothing, however the mirrors stand" (
  level: Level,
  seed: u32,
) {
  var rng = random.new(seed), choices = placement.all(level.side)
  hub = Spot { row: rng.between(2, level.side - 2), column: rng.between(2, level.side - 2) }
  rng.shuffle(edit choices)
  choices.sort_by(choice => {
    mirror = choice.clue.mirror
    (-mirror.depth, not any steps in 1..=mirror.length { mirror.corner(steps) == hub })
  })

  var clues = Clues { side: level.side, mirrors: [], givens: [] }, taken = Set<Int>()
  for choice in choices {
    if clues.mirrors.size == level.mirrors or choice.plots.any(plot => taken.has(plot)) { continue }
    clues.mirrors.push(choice.clue)
    for plot in choice.plots { taken.add(plot) }
  }

  expect_all_to_show(clues)
}

test "where two diagonal mirrors cross, one bead moves along its glass" {
  places = beads(gallery.exhibits[0].puzzle().clues)
  expect places[Pair { front: 6, back: 9 }] == Point { x: 200, y: 200 }
  expect places[Pair { front: 5, back: 10 }] == Point { x: 174, y: 226 }
}

test "the daily puzzles' most crowded beads lie on the glass between their cells" {
  set_time_limit(2m)
  (day, cells, x, y) = each(
    (2027_03_24, "B2 C3", 174, 226),
    (2027_04_25, "D4 E5", 374, 426),
    (2027_05_18, "D4 E5", 374, 426),
    (2027_07_04, "D3 E4", 374, 326),
    (2027_07_19, "C3 D4", 274, 326),
    (2027_10_03, "C4 D5", 274, 426),
    (2027_12_21, "D4 E5", 374, 426),
  )
  clues = designed(:tricky, day).clues
  found =
    beads(clues).filter((it, _) => "{cell_name(it.front, 6)} {cell_name(it.back, 6)}" == cells)
  expect found.values() == [Point { x, y }]
  expect_all_to_show(clues)
}
