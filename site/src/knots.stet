// Impossible circles, drawn in full over the board.
import ./grid
import ./layout
import ./mirror { Pair }
import ./session
import ./threads { BeadFace }
import ./ties { Tie }
import ./verdict { Knot }

pub view Knots(knots: [Knot]) {
  for index, knot in knots key index {
    <g class="knot">
      for cell in knot.cells() {
        <rect
          class="knotted-cell"
          data-cell={grid.cell_name(cell, session.clues.side)}
          transform={layout.center(cell, session.clues.side).transform()}
          x="-44"
          y="-44"
          width="88"
          height="88"
          rx="11"
        />
      }
      for step, link in knot.links key step { <Rope link={link}/> }
    </g>
  }
}

pub view KnottedBeads(knots: [Knot]) {
  for index, knot in knots key index {
    <g class="knot-beads">
      for step, link in knot.links key step { <KnottedBead link={link}/> }
    </g>
  }
}

fn place_of(link: Tie) -> (Int, Pair) {
  session.clues.pair_between(link.from, link.to) else panic("only mirrored pairs are linked")
}

view Rope(link: Tie) {
  (_, pair) = place_of(link)
  path = layout.thread_path(pair, session.beads[pair], session.clues.side)

  <path class="glow" d={path}/>
  <path class="rope" d={path}/>
}

view KnottedBead(link: Tie) {
  (at, pair) = place_of(link)

  <g
    class="knotted-bead"
    role="presentation"
    transform={session.beads[pair].transform()}
    on.click={session.press_bead(at, pair, :same)}
    on.contextmenu.prevent={session.press_bead(at, pair, :opposite)}
  >
    <BeadFace
      relation={link.relation}
      is_linked={true}
      is_trial={session.position.has_trial_link(pair)}
    />
  </g>
}
