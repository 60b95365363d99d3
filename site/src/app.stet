import ./board { Board }

view Page() {
  <div class="page dark">
    <header class="masthead"><h1>"One " <em>"Honest"</em> " Mirror"</h1></header>
    <main class="table"><Board/></main>
  </div>
}
