// The dialog that explains the game.
import widgets/shortcuts
import ./gems { Gem }
import ./layout
import ./notation
import ./sheet { Sheet }
import ./square { Square }
import ./threads { BeadFace }
import ./ties { relation_of }
import ./toolbar

pub view Help(on.close) {
  <Sheet title="How to play" on.close={on.close()}>
    <p class="lead">
      "Shade every cell black or white, and name the one mirror that tells no lies."
    </p>
    <div class="figures">
      <Figure picture="#.. .#. ##." mirror="B1|3x1" gem={:sky}>
        "A mirror pairs each cell in its patch with the one opposite. Its number is how many of those "
        "pairs differ."
      </Figure>
      <Figure picture=".#. ..# .##" mirror=`A1\3x2` gem={:lime}>
        "A diagonal mirror reflects across its slant, and ignores the cells that it cuts through."
      </Figure>
      <Figure picture="#.# #.# .#." mirror="A2-3x1?" gem={:amber}>
        "A few numbers are missing. Exactly one of those mirrors is honest: every pair matches."
      </Figure>
    </div>
    <div class="topics">
      <Instructions/>
      <div>
        <h3>"Keys"</h3>
        <p>"The arrows move over the cells. B is black, W is white, and Backspace clears."</p>
        <shortcuts.Sheet commands={toolbar.commands}/>
      </div>
    </div>
  </Sheet>
}

view Instructions() {
  <div>
    <h3>"Shading"</h3>
    <p>
      "Click a cell for black, again for white, and again to clear it. Cells with a gold line are "
      "given. Little arrows show which mirrors face a cell."
    </p>
    <h3>"Linking"</h3>
    <p>
      "You'll often know how a pair compares before you know its shades. Click a mirror's number, and "
      "then a bead: once for same (=), twice for opposite (≠). Links carry from mirror to mirror."
    </p>
    <h3>"Impossible circles"</h3>
    <p>
      "If your links go round and make a cell its own opposite, the whole circle turns red. Every "
      "puzzle has one answer, and none needs a guess."
    </p>
    <h3>"Trials"</h3>
    <p>
      "Press Suppose to try something out. Your marks so far are sure, and are locked. Your next shade "
      "or link is the supposition. It and the marks after it are trial marks, and have a diamond. "
      "Changing the supposition clears the others."
    </p>
    <p>
      "Drop it takes them all back, and Keep it makes them sure. If an alarm shows, and the supposition "
      "breaks a rule with only your sure marks, Rule it out makes its opposite sure. In a trial, a hint "
      "follows your marks, right or wrong. Show me tries a hint's own supposition."
    </p>
  </div>
}

// A solved three by three grid with one mirror.
view Figure(picture: Str, mirror: Str, gem: Gem, children: view()) {
  pattern = notation.read_pattern(picture)
  clue = notation.read_clues(picture, mirror)?.mirrors.first() else return
  head = layout.corner(clue.mirror.head)

  <figure>
    <svg viewBox="-30 -30 360 360" style.color={gem.color} aria-hidden="true">
      <rect class="felt" x="-10" y="-10" width="320" height="320" rx="18"/>
      for cell, shade in pattern key cell {
        <Square class={shade.name} transform={layout.center(cell, 3).transform()}/>
      }
      <path class="pane" d={layout.glass_path(clue.mirror)}/>
      for index, pair in clue.pairs key index {
        bead = layout.bead(clue.mirror, pair, 3)
        <path class="cord" d={layout.thread_path(pair, bead, 3)}/>
        <g transform={bead.transform()}>
          <BeadFace
            relation={relation_of(pattern[pair.front], pattern[pair.back])}
            is_linked={false}
          />
        </g>
      }
      <circle cx={head.x} cy={head.y} r="27" fill="currentColor"/>
      <text x={head.x} y={head.y}>{clue.number.map(number => "{number}") else "?"}</text>
    </svg>
    <figcaption>children()</figcaption>
  </figure>
}
