// The board, from the back to the front.
import ./coach
import ./finale { Gleam }
import ./glass { Arrows, Badge, Glass, NameTag }
import ./grid { Side }
import ./knots { Knots, KnottedBeads }
import ./layout { cell_size }
import ./session
import ./square { Square }
import ./threads { Beads, Patch, PendingLinks, Threads }
import ./tiles { Tiles }

const margin = 52

pub view Board() {
  // The mirror whose number has the focus ring.
  var ringed: Int? = none

  live side = session.clues.side
  live extent = @side * cell_size + 2 * margin

  <svg
    class="board"
    viewBox="{-margin} {-margin} {@extent} {@extent}"
    class.finished={session.is_won and session.spotlit is none}
    data-side={@side}
    role="group"
    aria-label="Board"
  >
    <rect
      class="felt"
      x="-12"
      y="-12"
      width={@side * cell_size + 24}
      height={@side * cell_size + 24}
      rx="20"
    />
    <Coordinates side={@side}/>
    if session.spotlit is some(at) {
      <Patch key={at} at={at} clue={session.clues.mirrors[at]}/>
    }
    <Tiles/>
    if session.is_won { <Gleam/> }
    <HintedCells side={@side}/>
    for at, clue in session.clues.mirrors key at { <Glass at={at} clue={clue}/> }
    for at, clue in session.clues.mirrors key at {
      <NameTag at={at} clue={clue} has_ring={@ringed == at}/>
    }
    for at, clue in session.clues.mirrors key at { <Arrows at={at} clue={clue}/> }
    for at, clue in session.clues.mirrors key at {
      if session.spotlit != at { <PendingLinks at={at} clue={clue}/> }
    }
    if session.spotlit is some(at) {
      <Threads key={at} at={at} clue={session.clues.mirrors[at]}/>
    }
    if session.verdict is :knotted(knots) { <Knots knots={knots}/> }

    // No thread, rope or outline is drawn over a number or a sign.
    for at, clue in session.clues.mirrors key at {
      <Badge at={at} clue={clue} ringed={edit @ringed}/>
    }
    if session.spotlit is some(at) {
      <Beads key={at} at={at} clue={session.clues.mirrors[at]}/>
    }
    if session.verdict is :knotted(knots) { <KnottedBeads knots={knots}/> }
  </svg>
}

view Coordinates(side: Side) {
  <g class="coordinates" aria-hidden="true">
    for line in 0..side {
      middle = line * cell_size + cell_size / 2
      <text x={middle} y="-32">{grid.column_name(line)}</text>
      <text class="row-number" x={-layout.row_number_gap} y={middle}>"{line + 1}"</text>
    }
  </g>
}

view HintedCells(side: Side) {
  for index, cell in coach.outlined_cells key index {
    <Square class="pointed" transform={layout.center(cell, side).transform()}/>
  }
}
