// The row of mirrors beside the board, and the card for the one that's selected.
import icons { Icon }
import ./clues { Clue }
import ./finale { Plaque }
import ./gems { gem }
import ./grid { Cell }
import ./legend { Legend }
import ./mirror { Pair }
import ./session
import ./ties { Relation }
import ./words

pub view MirrorRow() {
  <div class="mirror-row" role="group" aria-label="Mirrors">
    for at, clue in session.clues.mirrors key at { <MirrorButton at={at} clue={clue}/> }
  </div>
}

view MirrorButton(at: Int, clue: Clue) {
  live reading = session.readings[at]
  live is_trial = session.position.has_trial_trust(at)

  <button
    class="mirror-button plain"
    data-standing={@reading.standing.name}
    style.color={gem(at).color}
    aria-label="Choose {words.mirror_label(at, clue, @is_trial)}"
    aria-pressed={session.selected == at}
    on.click={session.toggle_selected(at)}
    on.pointerenter={if not event.touch { session.glimpse(at) }}
    on.pointerleave={session.glimpse(none)}
  >
    <span class="face" class.diamond={@is_trial}>{words.mirror_face(session.game, at)}</span>
    <span class="name">{gem(at).title}</span>
    <span class="tally">
      for index, relation in @reading.relations key index {
        <i data-relation={relation?.name else "unknown"}></i>
      }
    </span>
  </button>
}

pub view MirrorCard() {
  if session.selected is some(at) {
    clue = session.clues.mirrors[at]
    <section class="mirror-card" style.color={gem(at).color} aria-labelledby="mirror-name">
      <header>
        <h2 id="mirror-name">"{gem(at).title} mirror"</h2>
        if clue.number is none { <TrustButton at={at}/> }
      </header>
      <p class="standing">{words.standing(clue, session.readings[at])}</p>
      <ul>
        for index, pair in clue.pairs key index { <PairRow pair={pair}/> }
      </ul>
    </section>
  } else if session.is_won {
    <Plaque/>
  } else {
    <Legend/>
  }
}

view TrustButton(at: Int) {
  live is_trusted = session.game.marks.trusted == at
  live is_trial = session.position.has_trial_trust(at)

  <button
    class="small"
    aria-label="This one is honest{words.trial_suffix(@is_trial)}"
    aria-pressed={@is_trusted}
    disabled={session.is_won or session.position.locks(:trust(at))}
    on.click={session.play([:trust(if @is_trusted { none } else { at })])}
  >
    <Icon name={if @is_trial { icons.diamond } else { icons.star }}/>
    "This one is honest"
  </button>
}

view PairRow(pair: Pair) {
  <li>
    <Swatch cell={pair.front}/>
    for relation in Relation.all { <LinkButton pair={pair} relation={relation}/> }
    <Swatch cell={pair.back}/>
  </li>
}

view LinkButton(pair: Pair, relation: Relation) {
  live is_linked = session.game.link_on(pair) == relation
  live is_trial = @is_linked and session.position.has_trial_link(pair)
  live label = "Link {words.pair_name(pair, session.clues.side)} as {relation.name}"

  <button
    class="link-button plain"
    class.shaded-so={session.game.shading_of(pair) == relation}
    class.diamond={@is_trial}
    aria-label="{@label}{words.trial_suffix(@is_trial)}"
    aria-pressed={@is_linked}
    disabled={session.is_won or session.position.locks(:link(pair, relation))}
    on.click={session.play([:link(pair, if @is_linked { none } else { relation })])}
  >
    <span>
      if relation == :same { "=" } else { "≠" }
    </span>
  </button>
}

view Swatch(cell: Cell) {
  live shade = session.game.marks.shades[cell]?.name else "blank"
  live is_trial = session.position.has_trial_shade(cell)

  <span class="swatch" class.diamond={@is_trial} data-shade={@shade}>
    {grid.cell_name(cell, session.clues.side)}
    if @is_trial {
      <span class="sr-only">" {@shade}{words.trial_suffix(true)}"</span>
    }
  </span>
}
