import ./state/game
import ./views/desert { Desert }
import ./views/winds { Winds }

view Page() {
  <div class="page">
    <header><h1>"Wells Under Walking Dunes"</h1></header>
    <main>
      <hgroup>
        <h2>{game.tale.title}</h2>
        <p class="story">{game.tale.story}</p>
      </hgroup>
      <div class="frame"><Desert/></div>
      <div class="controls">
        <p class="lesson">{game.tale.lesson}</p>
        <Winds/>
      </div>
    </main>
  </div>
}
