// The hint that's showing. A walkthrough gives one hint after another.
import ./game { Move }
import ./hint { Hint }
import ./position { Position }
import ./session

// A hint speaks of the game as it stood when the player asked.
pub data Lesson { hint: Hint, position: Position }

pub var current: Lesson? = none

// A walkthrough lasts until the game is won, and Show me only until its trial ends.
var is_walking_through = false
var is_showing_trial = false

pub live is_guiding = @is_walking_through or @is_showing_trial

pub fn ask() {
  given = hint.next_in(session.position) else return dismiss()
  @current = Lesson { hint: given, position: session.position }
  if given.advice is not :stuck(_) { session.select(given.mirror) }
}

pub fn walk_through() {
  @is_walking_through = true
  ask()
}

pub fn show_trial(supposed: Move) {
  session.suppose_that(supposed)
  @is_showing_trial = session.position is :trying(_)
  go_on()
}

pub fn dismiss() {
  @current = none
  @is_walking_through = false
  @is_showing_trial = false
}

pub fn carry_out() {
  lesson = @current else return
  session.play(copy lesson.hint.moves)
}

// A hint stays while the player works on it, until a mark that it may rest on is taken away.
pub fn notice_change() {
  if session.position is :plain(_) { @is_showing_trial = false }
  if @current is some(lesson) and lesson.hint.still_applies(lesson.position, session.position) {
    return
  }

  @current = none
  go_on()
}

// An alarm in a trial speaks for itself, so the hints wait until it's gone.
fn go_on() {
  is_at_trials_end = session.position is :trying(_) and session.verdict.is_alarm()
  if @is_guiding and not is_at_trials_end { ask() }
}
