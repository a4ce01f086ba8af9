import ./state/game
import ./views/commands
import ./views/controls { Controls }
import ./views/desert { Desert }
import ./views/ending { Ending }

view Page() {
  <div class="page" on.keydown={commands.hear(event)}>
    <header><h1>"Wells Under Walking Dunes"</h1></header>
    <main>
      <hgroup>
        <h2>{game.tale.title}</h2>
        <p class="story">{game.tale.story}</p>
      </hgroup>
      <div class="frame">
        <Desert/>
        if game.acting is none { <Ending/> }
      </div>
      <div class="controls"><Controls/></div>
    </main>
  </div>
}
