// Keeps the puzzle on the board in step with the page's address.
import router
import worker
import widgets/toasts
import ./choice { Choice }
import ./endless { Level }
import ./gallery
import ./notation
import ./puzzle { Puzzle }
import ./session

// Makes a puzzle, in notation. It's unavailable if the code that makes them can't be fetched.
pub port Designer {
  design(level: Level, seed: Int) within forever -> made(picture: Text, mirrors: Text) | unavailable
}

// Making a puzzle would freeze the page for a moment, so it's done in a worker.
pub data InWorker {}

pub InWorker is Designer {
  fn design(self, level: Level, seed: Int) -> Designer.design {
    (picture, mirrors) =
      await worker.run(() => endless.design(level, seed)) else return :unavailable
    :made(picture, mirrors)
  }
}

// The puzzle that the player is waiting for, and whether the last try to make it failed.
pub var awaited: Choice? = none
pub var has_failed = false
var retries = 0

live requested = router.query("puzzle")

task follow_address {
  restart on @requested, @retries

  @has_failed = false
  @awaited = choice.from_key(@requested else "")
  wanted = @awaited else return resume_last_played()
  if await fetch(wanted) is some(puzzle) {
    session.open(wanted, puzzle)
    @awaited = none
  } else {
    @has_failed = true
  }
}

pub fn try_again() { @retries += 1 }

fn resume_last_played() {
  if @requested is not none {
    toasts.show("There's no puzzle at that address.", kind: :warning)
  }

  last = choice.from_key(session.progress.last_played() else "") else Choice.exhibit(1)
  router.replace("?puzzle={last.key()}")
}

// Returns none if the puzzle has to be made, and can't be just now.
fn fetch(wanted: Choice) -> Puzzle? {
  if wanted == session.choice { return session.game.puzzle }
  (level, seed) = match wanted {
    :exhibit(number) => return gallery.exhibits[number - 1].puzzle()
    :daily(level, date) => (level, choice.daily_seed(date))
    :seeded(level, seed) => (level, seed)
  }

  :made(picture, mirrors) = await Designer.design(level, seed) else return none
  notation.read(picture, mirrors) else panic("a design has one answer")
}

pub fn open_fresh(level: Level) {
  router.push("?puzzle={Choice.seeded(level, 10_000 + Random.below(90_000)).key()}")
}
