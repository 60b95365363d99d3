// Impossible circles, drawn in full over the board.
import ./grid
import ./layout
import ./mirror { Pair }
import ./session
import ./square { Square }
import ./threads { LinkedBead }
import ./ties { Tie }
import ./verdict { Knot }

pub view Knots(knots: [Knot]) {
  for index, knot in knots key index {
    <g class="knot">
      for cell in knot.cells() {
        <Square
          class="knotted-cell"
          data-cell={grid.cell_name(cell, session.clues.side)}
          transform={layout.center(cell, session.clues.side).transform()}
        />
      }
      for step, link in knot.links key step { <Rope link={link}/> }
    </g>
  }
}

pub view KnottedBeads(knots: [Knot]) {
  for index, knot in knots key index {
    <g class="knot-beads">
      for step, link in knot.links key step { <KnottedBead link={link}/> }
    </g>
  }
}

fn place_of(link: Tie) -> (Int, Pair) {
  session.clues.pair_between(link.from, link.to) else panic("only mirrored pairs are linked")
}

view Rope(link: Tie) {
  (_, pair) = place_of(link)
  path = layout.thread_path(pair, session.beads[pair], session.clues.side)

  <path class="glow" d={path}/>
  <path class="rope" d={path}/>
}

view KnottedBead(link: Tie) {
  (at, pair) = place_of(link)

  <LinkedBead
    class="knotted-bead"
    transform={session.beads[pair].transform()}
    at={at}
    pair={pair}
    relation={link.relation}
  />
}
