// A mirror on the board: its glass, its number, and the arrows that mark its patch.
import ./clues { Clue }
import ./gems { gem }
import ./layout
import ./session

pub view Arrows(at: Int, clue: Clue) {
  live side = session.clues.side

  <g class="arrows" data-gem={gem(at).name} style.color={gem(at).color}>
    for index, pair in clue.pairs key index {
      <Arrow transform={layout.arrow_transform(pair.front, pair.back, @side)}/>
      <Arrow transform={layout.arrow_transform(pair.back, pair.front, @side)}/>
    }
  </g>
}

view Arrow(transform: Str) { <path d="M-8 -8L9 0L-8 8L-4 0Z" transform={transform}/> }

pub view Glass(at: Int, clue: Clue) {
  live path = layout.glass_path(clue.mirror)

  <g class="glass" data-gem={gem(at).name} style.color={gem(at).color}>
    <path class="frame" d={@path}/>
    <path class="pane" d={@path}/>
    <path class="gleam" d={@path}/>
  </g>
}

pub view Badge(at: Int, clue: Clue) {
  <g
    class="number-badge"
    style.color={gem(at).color}
    transform={layout.corner(clue.mirror.head).transform()}
  >
    <circle r="23"/>
    <text>
      if clue.number is some(number) { "{number}" } else { "?" }
    </text>
  </g>
}
