// A mirror on the board: its glass, its number, and the arrows that mark its patch.
import ./clues { Clue }
import ./gems { gem }
import ./layout
import ./session
import ./words

fn is_dimmed(at: Int) -> Bool { session.spotlit is not none and session.spotlit != at }

// A mirror with nothing more to tell steps back, so the board clears as it's solved.
fn is_spent(at: Int) -> Bool {
  session.spotlit != at and session.readings[at].standing is :met | :caught
}

// Only the honest mirror stays on a finished picture.
fn is_retired(at: Int) -> Bool {
  session.is_won and session.spotlit != at and session.game.marks.trusted != at
}

pub view Arrows(at: Int, clue: Clue) {
  live side = session.clues.side

  <g
    class="arrows"
    class.retired={session.spotlit == at or session.is_won}
    class.dimmed={is_dimmed(at)}
    class.spent={is_spent(at)}
    data-gem={gem(at).name}
    style.color={gem(at).color}
  >
    for index, pair in clue.pairs key index {
      <Arrow transform={layout.arrow_transform(pair.front, pair.back, @side)}/>
      <Arrow transform={layout.arrow_transform(pair.back, pair.front, @side)}/>
    }
  </g>
}

view Arrow(transform: Str) {
  <g transform={transform}><path d={layout.arrow_path}/></g>
}

pub view Glass(at: Int, clue: Clue) {
  live path = layout.glass_path(clue.mirror)

  <g
    class="glass"
    class.honest={session.is_won and session.game.marks.trusted == at}
    class.retired={is_retired(at)}
    class.dimmed={is_dimmed(at)}
    class.spent={is_spent(at)}
    data-gem={gem(at).name}
    style.color={gem(at).color}
  >
    <path class="frame" d={@path}/>
    <path class="pane" d={@path}/>
    <path class="gleam" d={@path}/>
  </g>
}

pub view Badge(at: Int, clue: Clue, edit ringed: Int?) {
  live is_trial = session.position.has_trial_trust(at)

  <g
    class="number-badge"
    class.retired={is_retired(at)}
    class.dimmed={is_dimmed(at)}
    data-gem={gem(at).name}
    data-standing={session.readings[at].standing.name}
    style.color={gem(at).color}
    transform={layout.corner(clue.mirror.head).transform()}
    role="button"
    tabindex="-1"
    aria-label={words.mirror_label(at, clue, @is_trial)}
    aria-pressed={session.selected == at}
    on.click={session.toggle_selected(at)}
    on.keydown.enter={session.toggle_selected(at)}
    on.pointerenter={if not event.touch { session.glimpse(at) }}
    on.pointerleave={session.glimpse(none)}
    on.focus={@ringed = at}
    on.blur={@ringed = none}
  >
    <circle class="reach" r="32"/>
    <circle class="ring" r="30.5"/>
    if @is_trial {
      <path class="disc diamond" d={layout.diamond_path(31)}/>
    } else {
      <circle class="disc" r="23"/>
    }
    <text>{words.mirror_face(session.game, at)}</text>
  </g>
}

// Whether its number is drawn larger: it's chosen, has an alarm's thick edge, or is a diamond.
fn is_enlarged(at: Int) -> Bool {
  session.selected == at
    or session.readings[at].standing is :too_many | :too_few
    or session.position.has_trial_trust(at)
}

// An SVG rect can't fit itself to its text, so a tag's width is reckoned from its letters. This is
// about how wide one is, in the size of type that glass.css gives a tag.
const letter_width = 10
const tag_padding = 7

// Hints call a mirror by this. It's above the number, where none of the mirror's own beads is.
pub view NameTag(at: Int, clue: Clue, has_ring: Bool) {
  live width = letter_width * gem(at).title.size + 2 * tag_padding

  // At the left edge, a long name moves right to keep off its row's number.
  live middle = if clue.mirror.head.column == 0 {
    max(0, @width / 2 + 2 - layout.row_number_gap)
  } else {
    0
  }

  <g
    class="name-tag"
    class.raised={has_ring or is_enlarged(at)}
    class.retired={is_retired(at)}
    style.color={gem(at).color}
    transform={layout.corner(clue.mirror.head).transform()}
    aria-hidden="true"
  >
    <rect x={@middle - @width / 2} y="-44" width={@width} height="23" rx="8"/>
    <text x={@middle} y="-33">{gem(at).title}</text>
  </g>
}
