// The box that says how things stand, or gives a hint.
import ./coach
import ./finale { NextButton }
import ./gems { gem }
import ./hint_words
import ./session
import ./words

pub view Notice() {
  <section
    class="notice"
    class.alarm={session.verdict.is_alarm() and coach.told is none}
    class.hinting={coach.told is not none}
    class.patterned={session.game.has_pattern()}
    class.trying={session.position is :trying(_)}
    tabindex="-1"
  >
    <div role="status">
      (heading, detail) = match coach.told {
        some(given) => hint_words.describe(given.position.board(), given.hint)
        none => words.describe(session.game, session.verdict)
      }
      <h2>{heading}</h2>
      <p>{detail}</p>
      if session.blame is some(blamed) { <p class="aside">{words.blame(blamed)}</p> }
    </div>
    <div class="row">
      if coach.told is some(given) {
        if given.hint.advice is not :stuck(_) {
          <button class="small do-it" on.click={coach.carry_out()}>"Do it for me"</button>
        }
        if given.hint.supposed_link() is some(supposed) {
          <button
            class="small"
            disabled={not session.position.can_try(supposed)}
            on.click={coach.show_trial(supposed)}
          >
            "Show me"
          </button>
        }
        <button class="small ghost" on.click={coach.dismiss()}>
          if coach.is_guiding { "I'll take it from here" } else { "Hide the hint" }
        </button>
      } else if session.is_won {
        <NextButton/>
      } else if session.game.has_pattern() {
        <Suspects/>
      } else if session.position.is_untouched() {
        <button class="small primary" on.click={coach.walk_through()}>"Walk me through it"</button>
      }
    </div>
  </section>
}

view Suspects() {
  for at, clue in session.clues.mirrors key at {
    if clue.number is not none { continue }
    <button
      class="small"
      style.color={gem(at).color}
      disabled={session.position.locks(:trust(at))}
      on.click={session.play([:trust(at)])}
      on.pointerenter={if not event.touch { session.glimpse(at) }}
      on.pointerleave={session.glimpse(none)}
    >
      "It's {gem(at).title}"
    </button>
  }
}
