// Decides which hint the player has, whether it's told or hidden, and when the next one comes.
import ./game { Move }
import ./grid { Cell }
import ./hint { Hint }
import ./position { Position }
import ./session
import ./verdict { Verdict }

// A hint speaks of the game as it stood when the player asked.
pub data Lesson { hint: Hint, position: Position }

// How long one hint follows another unasked: not at all, for Show me's trial, or for a walkthrough.
type Guidance = off | until_trial_ends | until_won

// The hint that the player is working on, even while an alarm hides its words.
var in_hand: Lesson? = none
var guidance = Guidance.off

// The hint whose words and buttons are showing.
pub live told = match @in_hand {
  some(lesson) if lesson.is_hidden_by(session.verdict) => none
  else => @in_hand
}

// A hint that's hidden keeps its outlines.
pub live outlined_cells: List<Cell> = @in_hand?.hint.cells() else []
pub live is_guiding = @guidance != :off

// An alarm matters more than a hint, unless the hint was given to deal with that very alarm.
fn Lesson.is_hidden_by(self, now: Verdict) -> Bool {
  if not now.is_alarm() { return false }
  not @hint.deals_with_alarms() or now.is_new_alarm_since(verdict.of(@position.board()))
}

pub fn ask() {
  given = hint.next_in(session.position) else return dismiss()
  @in_hand = Lesson { hint: given, position: session.position }
  if given.advice is not :stuck(_) { session.select(given.mirror) }
}

pub fn walk_through() {
  @guidance = :until_won
  ask()
}

// In a walkthrough, the hints already last longer than the trial will.
pub fn show_trial(supposed: Move) {
  session.suppose_that(supposed)
  if @guidance == :off and session.position is :trying(_) { @guidance = :until_trial_ends }
  go_on()
}

pub fn dismiss() {
  @in_hand = none
  @guidance = :off
}

pub fn carry_out() {
  lesson = @in_hand else return
  session.play(copy lesson.hint.moves)
}

// A hint stays while the player works on it, until a mark that it may rest on is taken away.
pub fn notice_change() {
  if @guidance == :until_trial_ends and session.position is :plain(_) { @guidance = :off }
  if @in_hand is some(lesson) and lesson.hint.still_applies(lesson.position, session.position) {
    return
  }

  @in_hand = none
  go_on()
}

// An alarm in a trial speaks for itself, so the hints wait until it's gone.
fn go_on() {
  is_at_trials_end = session.position is :trying(_) and session.verdict.is_alarm()
  if @is_guiding and not is_at_trials_end { ask() }
}
