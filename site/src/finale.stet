// What's shown when a game is won.
import icons { Icon }
import ./choice { Choice }
import ./endless { Level }
import ./gallery { exhibits }
import ./layout { cell_size }
import ./lobby
import ./session

// A band of light that passes over the finished picture, as it would over glass.
pub view Gleam() {
  live extent = session.clues.side * cell_size

  <svg width={@extent} height={@extent} viewBox="0 0 100 100" class="gleam" aria-hidden="true">
    <path d="M-25 0H0L-35 100H-60ZM4 0H9L-26 100H-31Z"/>
  </svg>
}

pub view NextButton() {
  match session.choice {
    :exhibit(number) if number < exhibits.size => {
      <a class="button small primary" href="?puzzle={Choice.exhibit(number + 1).key()}">
        "Next puzzle"
        <Icon name={icons.arrow_right}/>
      </a>
    }
    :exhibit(_) => <AnotherButton level={:fiendish}/>
    :daily(level, _) | :seeded(level, _) => <AnotherButton level={level}/>
  }
}

view AnotherButton(level: Level) {
  <button class="small primary" on.click={lobby.open_fresh(level)}>
    "Make me a {level.name} one"
    <Icon name={icons.arrow_right}/>
  </button>
}

// This takes the place of the mirror's card.
pub view Plaque() {
  live lies = session.clues.mirrors.sum(clue => clue.lies(session.game.puzzle.answer))
  live liars = session.clues.mirrors.size - 1

  <section class="plaque">
    <Icon name={icons.sparkles}/>
    <h2>
      if session.choice is :exhibit(number) { {exhibits[number - 1].title} } else { "Solved" }
    </h2>
    <p>"You saw through {@lies} lies, told by {@liars} mirrors."</p>
  </section>
}
