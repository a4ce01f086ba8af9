import icons { Icon }
import locale
import ./rules/chapters { chapters }
import ./state/game
import ./views/commands
import ./views/contents { Contents }
import ./views/controls { Controls }
import ./views/desert { Desert }
import ./views/ending { Ending }

var shows_contents = false

view Page() {
  <div class="page" on.keydown={commands.hear(event)}>
    <header>
      <h1>"Wells Under Walking Dunes"</h1>
      <button class="ghost" aria-label="Crossings" on.click={@shows_contents = true}>
        <Icon name={icons.map}/><span class="wide-only">"Crossings"</span>
      </button>
    </header>
    <main>
      <hgroup>
        <p class="which">
          match game.tale.id {
            :chapter(number) => "Crossing {number} of {chapters.size}"
            :mirage(date) => "{locale.date(date, style: :long)}"
          }
        </p>
        <h2>{game.tale.title}</h2>
        <p class="story">{game.tale.story}</p>
      </hgroup>
      <div class="frame">
        <Desert/>
        if game.acting is none { <Ending on.browse={@shows_contents = true}/> }
      </div>
      <div class="controls"><Controls/></div>
    </main>
    if @shows_contents { <Contents on.close={@shows_contents = false}/> }
  </div>
}
