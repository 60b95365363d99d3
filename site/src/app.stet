import ./board { Board }
import ./card { MirrorCard, MirrorRow }
import ./notice { Notice }

view Page() {
  <div class="page dark">
    <header class="masthead"><h1>"One " <em>"Honest"</em> " Mirror"</h1></header>
    <main class="table">
      <Board/>
      <div class="sidebar">
        <Notice/>
        <MirrorRow/>
        <MirrorCard/>
      </div>
    </main>
  </div>
}
