import ./views/board { Board }

view Page() {
  <div class="app dark">
    <header class="masthead">
      <h1>"Fish " <em>"into"</em> " Birds"</h1>
    </header>
    <main>
      <div class="stage"><Board/></div>
    </main>
  </div>
}
