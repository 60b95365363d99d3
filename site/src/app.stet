import widgets/shortcuts
import widgets/tooltips { Tooltips }
import ./board { Board }
import ./card { MirrorCard, MirrorRow }
import ./notice { Notice }
import ./toolbar { Toolbar }

view Page() {
  var keys = shortcuts.Listener()

  <div
    class="page dark"
    on.keydown={if @keys.press(event, toolbar.commands) is some(command) { toolbar.run(command) }}
  >
    <header class="masthead"><h1>"One " <em>"Honest"</em> " Mirror"</h1></header>
    <main class="table">
      <Board/>
      <div class="sidebar">
        <Toolbar/>
        <Notice/>
        <MirrorRow/>
        <MirrorCard/>
      </div>
    </main>
    <Tooltips/>
  </div>
}
