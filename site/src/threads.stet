// The threads that join mirrored cells, and the beads that say how each pair compares.
import ./clues { Clue }
import ./gems { gem }
import ./layout
import ./mirror { Pair }
import ./session
import ./ties { Relation }
import ./words

// A halo behind each cell that the mirror pairs up.
pub view Patch(at: Int, clue: Clue) {
  <g class="patch" style.color={gem(at).color}>
    for cell in clue.pairs.flat_map(pair => [pair.front, pair.back]) {
      center = layout.center(cell, session.clues.side)
      <rect x={center.x - 50} y={center.y - 50} width="100" height="100" rx="14"/>
    }
  </g>
}

// A mirror that isn't spotlit shows only the links that its cells' shades don't yet bear out.
pub view PendingLinks(at: Int, clue: Clue) {
  <g class="pending" class.dimmed={session.spotlit is not none} style.color={gem(at).color}>
    for index, pair in clue.pairs key index {
      relation = session.game.link_on(pair) else continue
      if session.game.shading_of(pair) == relation { continue }
      <Thread pair={pair} relation={relation}/>
      <LinkedBead
        class="bead"
        transform="{session.beads[pair].transform()} scale(0.72)"
        at={at}
        pair={pair}
        relation={relation}
      />
    }
  </g>
}

pub view Threads(at: Int, clue: Clue) {
  <g class="pairs" style.color={gem(at).color}>
    for index, pair in clue.pairs key index {
      <Thread pair={pair} relation={session.readings[at].relations[index]}/>
    }
  </g>
}

pub view Beads(at: Int, clue: Clue) {
  <g class="pairs" class.glimpsed={session.selected != at} style.color={gem(at).color}>
    for index, pair in clue.pairs key index {
      <Bead pair={pair} relation={session.readings[at].relations[index]}/>
    }
  </g>
}

view Thread(pair: Pair, relation: Relation?) {
  live path = layout.thread_path(pair, session.beads[pair], session.clues.side)

  <g class="thread" class.opposite={relation == :opposite} class.open={relation is none}>
    <path class="casing" d={@path}/>
    <path class="cord" d={@path}/>
    for cell in [pair.front, pair.back] {
      center = layout.center(cell, session.clues.side)
      <circle class="pin" cx={center.x} cy={center.y} r="8"/>
    }
  </g>
}

// The keyboard links pairs from the mirror's card, so a bead isn't a stop for the Tab key.
view Bead(pair: Pair, relation: Relation?) {
  live is_trial = session.position.has_trial_link(pair)
  live state = "{relation?.name else "unknown"}{words.trial_suffix(@is_trial)}"

  <g
    class="bead"
    transform={session.beads[pair].transform()}
    role="button"
    tabindex="-1"
    aria-label="{words.pair_name(pair, session.clues.side)}, {@state}"
    on.click={session.cycle_link(pair, :same)}
    on.keydown.enter={session.cycle_link(pair, :same)}
    on.contextmenu.prevent={session.cycle_link(pair, :opposite)}
  >
    <circle class="reach" r="25"/>
    <BeadFace
      relation={relation}
      is_linked={session.game.link_on(pair) is not none}
      is_trial={@is_trial}
    />
  </g>
}

// A link's bead that shows whichever mirror is selected. Only the pointer can press it.
pub view LinkedBead(at: Int, pair: Pair, relation: Relation, ...g) {
  <g
    role="presentation"
    on.click={session.press_bead(at, pair, :same)}
    on.contextmenu.prevent={session.press_bead(at, pair, :opposite)}
    ...
  >
    <BeadFace
      relation={relation}
      is_linked={true}
      is_trial={session.position.has_trial_link(pair)}
    />
  </g>
}

// A link is solid, and a relation that's only read from the shades is hollow. A trial link is a
// diamond.
pub view BeadFace(relation: Relation?, is_linked: Bool, is_trial: Bool = false) {
  <g class.linked={is_linked}>
    if is_trial {
      <path class="disc diamond" d={layout.diamond_path(25)}/>
    } else {
      <circle class="disc" r="18"/>
    }
    match relation {
      some(:same) => <path class="sign" d="M-8 -4H8M-8 4H8"/>
      some(:opposite) => <path class="sign" d="M-8 -4H8M-8 4H8M4 -10L-4 10"/>
      none => {}
    }
  </g>
}
