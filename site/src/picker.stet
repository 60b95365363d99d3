// The dialog in which a puzzle is chosen.
import ./choice { Choice }
import ./gallery { Exhibit }
import ./session
import ./sheet { Sheet }

pub view Picker(on.close) {
  <Sheet title="Puzzles" on.close={on.close()}>
    <h3>"The gallery"</h3>
    <p class="muted">"Each of these hides a picture. They grow larger and harder as they go."</p>
    <ul class="exhibits">
      for at, exhibit in gallery.exhibits key at {
        <li><ExhibitLink number={at + 1} exhibit={exhibit} on.open={on.close()}/></li>
      }
    </ul>
  </Sheet>
}

view ExhibitLink(number: Int, exhibit: Exhibit, on.open) {
  live choice = Choice.exhibit(number)
  live rows = exhibit.picture.words().map(row => Text(row))

  <a
    href="?puzzle={@choice.key()}"
    aria-current={if session.choice == @choice { "page" }}
    on.click={on.open()}
  >
    <svg viewBox="0 0 {@rows.size * 10} {@rows.size * 10}" aria-hidden="true">
      for row, marks in @rows key row {
        for column, mark in marks.bytes key column {
          <rect
            class.black={mark == 'X'}
            class.white={mark == 'o'}
            x={column * 10}
            y={row * 10}
            width="9"
            height="9"
            rx="1.2"
          />
        }
      }
    </svg>
    <span>{@choice.title()}</span>
  </a>
}
