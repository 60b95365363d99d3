// The hint that's showing. A walkthrough gives one hint after another.
import ./hint { Hint }
import ./session

pub var current: Hint? = none
pub var is_walking_through = false

pub fn ask() {
  @current = hint.next(session.game)
  if @current is some(given) { session.select(given.mirror) } else { @is_walking_through = false }
}

pub fn walk_through() {
  @is_walking_through = true
  ask()
}

pub fn dismiss() {
  @current = none
  @is_walking_through = false
}

pub fn carry_out() {
  given = @current else return
  session.play(copy given.moves)
}

// A hint stays while the player works on it. After an undo its reasons may be gone, so it goes too.
pub fn notice_change(is_step_back: Bool = false) {
  given = @current else return
  is_over = is_step_back
    or given.is_about_mistake()
    or given.is_carried_out(session.game)
    or session.game.is_won()
  if not is_over { return }
  if @is_walking_through { ask() } else { @current = none }
}
