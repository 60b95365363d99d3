import icons { Icon }
import site
import widgets/shortcuts
import widgets/toasts { ToastList }
import widgets/tooltips { Tooltips }
import ./board { Board }
import ./card { MirrorCard, MirrorRow }
import ./help { Help }
import ./lobby
import ./notice { Notice }
import ./picker { Picker }
import ./session
import ./toolbar { Toolbar }
import ./trial_bar { TrialBar }

const config = site.Config { base: "./", wasm: ["site/src/endless"] }

with lobby.Designer = lobby.InWorker {}

view Page() {
  var keys = shortcuts.Listener()
  var is_picking = false
  var shows_help = false

  live title = (lobby.awaited else session.choice).title()

  fn run_shortcut(event: KeyEvent) {
    if lobby.awaited is not none { return }
    if @keys.press(event, toolbar.commands) is some(command) { toolbar.run(command) }
  }

  <div class="page dark" on.keydown={run_shortcut(event)}>
    <title>"One Honest Mirror: {@title}"</title>
    <header class="masthead">
      <hgroup>
        <h1>"One " <em>"Honest"</em> " Mirror"</h1>
        <p class="puzzle-name">{@title}</p>
      </hgroup>
      <button class="ghost" aria-label="How to play" on.click={@shows_help = true}>
        <Icon name={icons.book_open}/>
        <span class="wide-only">"How to play"</span>
      </button>
      <button aria-label="Puzzles" on.click={@is_picking = true}>
        <Icon name={icons.layout_grid}/>
        <span class="wide-only">"Puzzles"</span>
      </button>
    </header>
    if lobby.awaited is none {
      <Table key={session.choice.key()}/>
    } else {
      <Waiting/>
    }
    if @is_picking { <Picker on.close={@is_picking = false}/> }
    if @shows_help { <Help on.close={@shows_help = false}/> }
    <Tooltips/>
    <ToastList/>
  </div>
}

view Waiting() {
  <main class="waiting" role="status" tabindex="-1">
    if lobby.has_failed {
      <span>"That puzzle couldn't be made. Are you online?"</span>
      <button class="primary" on.click={lobby.try_again()}>"Try again"</button>
    } else {
      <span class="spinner"></span>
      <span>"Polishing the mirrors…"</span>
    }
  </main>
}

view Table() {
  <main class="table">
    <Board/>
    <div class="sidebar">
      <Toolbar/>
      <TrialBar/>
      <Notice/>
      <MirrorRow/>
      <MirrorCard/>
    </div>
  </main>
}
