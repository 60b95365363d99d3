// The dialog in which a puzzle is chosen.
import icons { Icon }
import locale
import time { Date }
import ./choice { Choice }
import ./endless { Level }
import ./gallery { Exhibit }
import ./lobby
import ./session
import ./sheet { Sheet }

pub view Picker(on.close) {
  live total = gallery.exhibits.size
  live solved = List.filled_by(@total, at => Choice.exhibit(at + 1)).count(is_solved)

  <Sheet title="Puzzles" on.close={on.close()}>
    <div class="row">
      <h3>"The gallery"</h3>
      <span class="solved-count muted end">"{@solved} of {@total} solved"</span>
    </div>
    <p class="muted">"Each of these hides a picture. Those with a diamond need a supposition."</p>
    <ul class="exhibits">
      for at, exhibit in gallery.exhibits key at {
        <li><ExhibitLink number={at + 1} exhibit={exhibit} on.open={on.close()}/></li>
      }
    </ul>
    <EndlessPuzzles on.open={on.close()}/>
  </Sheet>
}

fn players_date() -> Date { locale.local_date(Clock.now()) else time.date(Clock.now()) }

fn level_and_size(level: Level) -> Text { "{level.title} {level.side}×{level.side}" }

view EndlessPuzzles(on.open) {
  var today = players_date()

  live daily = choice.puzzle_of(@today)

  // One long wait until midnight would be late if the device slept meanwhile.
  task follow_calendar {
    loop {
      await sleep(1s)
      @today = players_date()
    }
  }

  <h3>"Without end"</h3>
  <p class="muted">
    "These are made on the spot. Send a friend the address, and they get the same one. Today's "
    "puzzle is gentle on Monday and Tuesday, tricky from Wednesday to Friday, and fiendish on "
    "Saturday and Sunday."
  </p>
  <div class="endless">
    <a class="button daily" href="?puzzle={@daily.key()}" on.click={on.open()}>
      <span>
        "Today's puzzle"
        if is_solved(@daily) { " ✓" }
      </span>
      <small>{level_and_size(choice.daily_level(@today))}</small>
    </a>
    for level in Level.all {
      <button
        on.click={
          lobby.open_fresh(level)
          on.open()
        }
      >
        {level_and_size(level)}
      </button>
    }
  </div>
}

view ExhibitLink(number: Int, exhibit: Exhibit, on.open) {
  live choice = Choice.exhibit(number)

  <a
    href="?puzzle={@choice.key()}"
    aria-current={if session.choice == @choice { "page" }}
    on.click={on.open()}
  >
    <Thumbnail exhibit={exhibit} is_solved={is_solved(@choice)}/>
    <span>
      if is_solved(@choice) { {exhibit.title} } else { {@choice.title()} }
      if gallery.needs_supposition[number - 1] {
        <span class="supposing" role="img" aria-label="needs a supposition">
          <Icon name={icons.diamond}/>
        </span>
      }
    </span>
  </a>
}

fn is_solved(choice: Choice) -> Bool { session.progress.solved.has(choice.key()) }

// Until it's solved, a picture shows only its givens.
view Thumbnail(exhibit: Exhibit, is_solved: Bool) {
  live rows = exhibit.picture.words().map(row => Text(row))

  <svg class.solved={is_solved} viewBox="0 0 {@rows.size} {@rows.size}" aria-hidden="true">
    for row, marks in @rows key row {
      for column, mark in marks.bytes key column {
        <rect
          class.black={mark == 'X' or (is_solved and mark == '#')}
          class.white={mark == 'o' or (is_solved and mark == '.')}
          x={column}
          y={row}
          width="1"
          height="1"
        />
      }
    }
  </svg>
}
