// Impossible circles, drawn in full over the board.
import ./grid
import ./layout
import ./session
import ./threads { BeadFace }
import ./ties { Tie }
import ./verdict { Knot }

pub view Knots(knots: [Knot]) {
  for index, knot in knots key index {
    <g class="knot">
      for cell in knot.cells() {
        <rect
          class="knotted-cell"
          data-cell={grid.cell_name(cell, session.clues.side)}
          transform={layout.center(cell, session.clues.side).transform()}
          x="-44"
          y="-44"
          width="88"
          height="88"
          rx="11"
        />
      }
      for step, link in knot.links key step { <KnottedLink link={link}/> }
    </g>
  }
}

view KnottedLink(link: Tie) {
  (at, pair) = session.clues.pair_between(link.from, link.to) else return
  mirror = session.clues.mirrors[at].mirror
  path = layout.thread_path(mirror, pair, session.clues.side)

  <path class="glow" d={path}/>
  <path class="rope" d={path}/>
  <g
    class="knotted-bead"
    role="presentation"
    transform={layout.bead(mirror, pair, session.clues.side).transform()}
    on.click={session.press_bead(at, pair)}
  >
    <BeadFace relation={link.relation} is_linked={true}/>
  </g>
}
