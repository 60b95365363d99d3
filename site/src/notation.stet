// Puzzles as text, for the gallery and the tests.
//
// A picture is its rows, with spaces between them. `#` is black and `.` is white, and `X` and `o`
// are a black and a white that are given. A mirror such as `C2|3x1` has its head at the top left
// corner of C2, runs down for 3 cells and faces a patch 1 deep. It ends in `?` if its number is
// missing. Other numbers are counted from the picture.
import ./clues { Clue, Clues, Lies }
import ./grid { Shade, Side, Spot }
import ./mirror { Mirror, Slant }
import ./puzzle { Puzzle }

pub fn read(picture: Str, mirrors: Str) -> Puzzle? {
  Puzzle.checked(try read_clues(picture, mirrors), read_pattern(picture))
}

pub fn read_pattern(picture: Str) -> List<Shade> {
  picture.replace(" ", "").bytes.map(mark => if mark is '#' | 'X' { Shade.black } else { :white })
}

pub fn read_clues(picture: Str, mirrors: Str) -> Clues? {
  side = try Side.of(picture.words().list().size)
  pattern = read_pattern(picture)
  if pattern.size != side * side { return none }

  var clues = Clues { side, mirrors: [], givens: [] }
  for cell, mark in picture.replace(" ", "").bytes {
    clues.givens.push(if mark is 'X' | 'o' { pattern[cell] } else { none })
  }

  for word in mirrors.words() { clues.mirrors.push(try read_clue(word, side, pattern)) }

  clues
}

fn read_clue(word: Str, side: Side, pattern: [Shade]) -> Clue? {
  [column, row, _, length, 'x', depth, ..] = word.bytes else return none
  mirror = Mirror {
    head: Spot { row: Int(row) - Int('1'), column: Int(column) - Int('A') },
    slant: try Slant.all.first_where(slant => word.contains(slant.symbol)),
    length: try length.to_digit(10),
    depth: try depth.to_digit(10),
  }

  if not mirror.fits(side) { return none }
  var clue = Clue(mirror, side, none)
  if not word.ends_with("?") { clue.number = try Lies.of(clue.lies(pattern)) }
  clue
}

// Returns the picture and the mirrors.
pub fn write(puzzle: Puzzle) -> (Text, Text) {
  var picture = ""
  for cell, shade in puzzle.answer {
    if cell > 0 and cell % puzzle.clues.side == 0 { picture.add(" ") }
    picture.add(cell_mark(shade, puzzle.clues.givens[cell] is not none))
  }

  (picture, puzzle.clues.mirrors.map(write_clue).join(" "))
}

table cell_mark(shade: Shade, is_given: Bool) -> Str {
  :black | true  => "X"
  :black | false => "#"
  :white | true  => "o"
  :white | false => "."
}

fn write_clue(clue: Clue) -> Text {
  Mirror { head, slant, length, depth } = clue.mirror
  column = "ABCDEFGHI"[head.column..head.column + 1]
  "{column}{head.row + 1}{slant.symbol}{length}x{depth}{if clue.number is none { "?" } else { "" }}"
}

test "a puzzle is written as it was read" {
  (picture, mirrors) = ("XoX #.# .#.", "B1|2x1? A2-3x1? A3-3x1")
  puzzle = read(picture, mirrors) else panic("it has one answer")
  expect puzzle.clues.mirrors.map(clue => clue.number) == [none, none, 3]
  expect puzzle.honest == 1
  expect write(puzzle) == (picture, mirrors)
}
