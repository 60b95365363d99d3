// The cells, which are shaded by the pointer or the keyboard.
import ./grid { Cell, Shade, Spot }
import ./layout
import ./session
import ./square { Square }
import ./words

pub view Tiles() {
  // Only one cell is a stop for the Tab key, and the arrow keys move between them.
  var cursor = 0

  fn move_cursor(rows: Int, columns: Int) {
    side = session.clues.side
    here = grid.spot_of(@cursor, side)
    there = Spot { row: here.row + rows, column: here.column + columns }
    if there.is_on(side) { Window.focus("cell-{there.cell(side)}") }
  }

  // The gaps close at the end, unless a mirror's patch is being shown in them.
  <g
    class.finished={session.is_won and session.spotlit is none}
    on.keydown.left.prevent={move_cursor(0, -1)}
    on.keydown.right.prevent={move_cursor(0, 1)}
    on.keydown.up.prevent={move_cursor(-1, 0)}
    on.keydown.down.prevent={move_cursor(1, 0)}
  >
    for cell, shade in session.game.marks.shades key cell {
      <Tile cell={cell} shade={shade} has_cursor={cell == @cursor} on.enter={@cursor = cell}/>
    }
  </g>
}

view Tile(cell: Cell, shade: Shade?, has_cursor: Bool, on.enter) {
  live side = session.clues.side
  live is_given = not session.game.can_shade(cell)
  live is_trial = session.position.has_trial_shade(cell)
  live state = shade?.name else "blank"
  live kind = if @is_given { ", given" } else { words.trial_suffix(@is_trial) }

  fn shade_by_key(event: KeyEvent) {
    if event.ctrl or event.meta or event.alt { return }
    match event.key {
      " " | "Enter" => session.cycle_shade(cell, :black)
      "b" | "B" => session.play([:shade(cell, Shade.black)])
      "w" | "W" => session.play([:shade(cell, Shade.white)])
      "Backspace" | "Delete" => session.play([:shade(cell, none)])
      else => return
    }

    event.prevent_default()
  }

  <g
    id="cell-{cell}"
    class="tile"
    class.black={shade == :black}
    class.white={shade == :white}
    class.given={@is_given}
    class.locked={session.position.locks(:shade(cell, none))}
    transform={layout.center(cell, @side).transform()}
    role="button"
    tabindex={if has_cursor { 0 } else { -1 }}
    aria-label="{grid.cell_name(cell, @side)}, {@state}{@kind}"
    on.focus={on.enter()}
    on.click={session.cycle_shade(cell, :black)}
    on.contextmenu.prevent={session.cycle_shade(cell, :white)}
    on.keydown={shade_by_key(event)}
  >
    <Square class="face"/>
    if @is_given {
      <rect class="gilt" x="-39" y="-39" width="78" height="78" rx="7"/>
    }
    if @is_trial { <path class="diamond" d={layout.diamond_path(27)}/> }
  </g>
}
