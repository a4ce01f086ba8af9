import ./views/desert { Desert }

view Page() {
  <div class="page">
    <header><h1>"Wells Under Walking Dunes"</h1></header>
    <main>
      <div class="frame"><Desert/></div>
    </main>
  </div>
}
