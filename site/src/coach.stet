// The hint that's showing. A walkthrough gives one hint after another.
import ./game { Game }
import ./hint { Hint }
import ./session

// A hint speaks of the game as it stood when the player asked.
pub data Lesson { hint: Hint, game: Game }

pub var current: Lesson? = none
pub var is_walking_through = false

pub fn ask() {
  given = hint.next(session.game) else return dismiss()
  @current = Lesson { hint: given, game: session.game }
  session.select(given.mirror)
}

pub fn walk_through() {
  @is_walking_through = true
  ask()
}

pub fn dismiss() {
  @current = none
  @is_walking_through = false
}

pub fn carry_out() {
  lesson = @current else return
  session.play(copy lesson.hint.moves)
}

// A hint stays while the player works on it, until a mark that it may rest on is taken away.
pub fn notice_change() {
  lesson = @current else return
  if lesson.hint.still_applies(lesson.game, session.game) { return }
  if @is_walking_through { ask() } else { @current = none }
}
