import icons { Icon }
import site
import widgets/shortcuts
import widgets/toasts { ToastList }
import widgets/tooltips { Tooltips }
import ./board { Board }
import ./card { MirrorCard, MirrorRow }
import ./lobby
import ./notice { Notice }
import ./picker { Picker }
import ./session
import ./toolbar { Toolbar }

const config = site.Config { base: "./" }

view Page() {
  var keys = shortcuts.Listener()
  var is_picking = false

  fn run_shortcut(event: KeyEvent) {
    if @keys.press(event, toolbar.commands) is some(command) { toolbar.run(command) }
  }

  <div class="page dark" on.keydown={run_shortcut(event)}>
    <title>"One Honest Mirror: {session.choice.title()}"</title>
    <header class="masthead">
      <h1>"One " <em>"Honest"</em> " Mirror"</h1>
      <p class="puzzle-name">{session.choice.title()}</p>
      <button class="ghost" on.click={@is_picking = true}>
        <Icon name={icons.layout_grid}/><span>"Puzzles"</span>
      </button>
    </header>
    <main class="table" key={session.choice.key()}>
      <Board/>
      <div class="sidebar">
        <Toolbar/>
        <Notice/>
        <MirrorRow/>
        <MirrorCard/>
      </div>
    </main>
    if @is_picking { <Picker on.close={@is_picking = false}/> }
    <Tooltips/>
    <ToastList/>
  </div>
}
