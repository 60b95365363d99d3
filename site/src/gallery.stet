// The picture puzzles. Each was the best of many that compose.stet made for its picture.
import ./compose
import ./notation
import ./puzzle { Puzzle }

pub data Exhibit { title: Text, picture: Text, mirrors: Text }

pub fn Exhibit.puzzle(self) -> Puzzle {
  notation.read(@picture, @mirrors) else panic("every exhibit has one answer")
}

// Whether plain steps alone leave each exhibit unfinished. This is worked out as the page is built.
pub const needs_supposition: List<Bool> = exhibits.map(it => {
  clues = notation.read_clues(it.picture, it.mirrors) else panic("every exhibit's mirrors fit")
  not compose.unsolved_cells(clues, 0).is_empty()
})

pub const exhibits: List<Exhibit> = [
  Exhibit {
    title: "Stairs",
    picture: "o..X ..## .#X# XX##",
    mirrors: `A1\3x2? B1|3x1? E1/4x2 A4-4x1`,
  },
  Exhibit {
    title: "Chair",
    picture: "#... #... ##XX Xo.X",
    mirrors: `A1\4x2 A2-4x1? B3-3x1 A4-4x1?`,
  },
  Exhibit {
    title: "Umbrella",
    picture: "o##Xo #X#X# .o#.. ..#.. o##.o",
    mirrors: `B1\4x2 C1|3x2 A2\4x2 E2|4x1? A5-4x1?`,
  },
  Exhibit {
    title: "Dog",
    picture: "o#..o ##..X o###X .XX#. o#.X.",
    mirrors: `B1|4x1? D1|4x1? E1/4x2 E2|4x1 A4-3x2`,
  },
  Exhibit {
    title: "Quaver",
    picture: ".o#Xo o.#.X ..#.o #X#o. ##X..",
    mirrors: `A1\4x2 C1\3x2? A2-3x1? F2/3x2? D3|3x2 A4-2x2`,
  },
  Exhibit {
    title: "Hourglass",
    picture: "X##XX .#o#o .o#.o oX##. X####",
    mirrors: `A1\4x1 A2\4x1? D2|3x2 A3-3x2 F3/3x2? A5-4x1`,
  },
  Exhibit {
    title: "Duck",
    picture: "o#X..o X##o.o o##..X .##### .##### .o##Xo",
    mirrors: `C1\4x2? D1|3x2 B2\4x2? F2/4x2? A3-3x2 E4|3x2 A5-3x2`,
  },
  Exhibit {
    title: "Sailboat",
    picture: "o.#.oo .o#Xoo ..###. ..#o.. X#X##X oX###o",
    mirrors: `B1|4x1? C2\4x2 F2|4x1? A3\4x2 C3-3x2 D4|3x2 E5-2x2?`,
  },
  Exhibit {
    title: "Cat",
    picture: "#.X.oo #XX..# ###..# o#XXoX o####. .##X#.",
    mirrors: `B1\4x2 C1|3x2 E1|3x2 G2/4x2? A4-2x2? D4|3x2 E5-2x2 A6-4x1?`,
  },
  Exhibit {
    title: "Moon",
    picture: "..###o o##o.o X#...X ##...o o##... ..##Xo",
    mirrors: `C1|3x2 E1|3x1? F1/4x2 B2-3x1? B3\4x2 B4|3x1? D4-3x2 A5-3x2`,
  },
  Exhibit {
    title: "Toadstool",
    picture: ".X###o XXoX## ####o# .o##.. ..##.. oXX#X.",
    mirrors: `D1|3x2 G1/4x2 B2\4x1? A3-3x2 C4|3x2 E4|2x2 G4/3x2? B5-3x1?`,
  },
  Exhibit {
    title: "Cottage",
    picture: "ooX#.X .####X ##X##X oX..X. .#..#. .#X##.",
    mirrors: `D1|2x2? E1/4x2 F1|4x1? B2-4x1? A3\4x2 G3/4x2 C4|3x2 D5-3x2`,
  },
  Exhibit {
    title: "Anchor",
    picture: "o..Xoo. ..###o. o..#oo. #..#.oX #.o#..# o#####o o..X.oo",
    mirrors: `C1\3x2? F1|3x2 B2\4x2 E2-3x1? A3-3x2 G3/4x2 A4\4x2 C4|3x2 H4/3x2? F5|3x2`,
  },
  Exhibit {
    title: "Swan",
    picture: "oX#.... #X#.... .o#..oX .Xo.##X ##.X### ###X### o##X##o",
    mirrors: `F1|3x2 H1/3x2? B2|4x1 C2-3x1? G3/4x2 C4-3x2 D5|3x2 F5|3x2 H5/3x2? A6-3x2`,
  },
  Exhibit {
    title: "Knight",
    picture: "o.#oX.. .#####. X#.##X# #X####X ..oX##X ..#XXXo .X##X##",
    mirrors: `F1/4x2 F2|3x2 H2/4x2? A3-3x2 E3-3x2 E4/4x2? H4/4x2? A5-3x2 E6-3x2 A7-4x1`,
  },
  Exhibit {
    title: "Teapot",
    picture: "o..#..o ..XX#.o X.####X XX##Xo# .####o# o####X# oo##X.o",
    mirrors: `C1|3x2 D1\3x2 E1/4x2 G1|4x1? D3\4x2 E3|2x2? D4-2x2? D5|3x2 H5/3x2 A6-3x2`,
  },
  Exhibit {
    title: "Skull",
    picture: ".###X#o XXX#### X..#..# #o.#.o# XX#.X#X .#XX##. .XoX.X.",
    mirrors: `B1\4x2 F1|3x2 H2/3x2? A3-3x2 B4|4x1 C4|4x1 G4/3x2? D5-3x2 A6-3x1? F6|2x2`,
  },
  Exhibit {
    title: "Hand mirror",
    picture: "...##X. ..#.o#X ..#.#.X o.X#..# ..####o .X#o... XXoo.o.",
    mirrors: `F1/4x2 B2\4x2? C2|3x2 G2/4x2? A3-3x2 E3-3x2 A4\4x2? A5-3x2 F5|3x2 E6-3x2`,
  },
]
