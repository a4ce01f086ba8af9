import icons { Icon }
import locale
import site
import widgets/dialog
import ./picture/layout
import ./rules/chapters { chapters }
import ./state/animation
import ./state/copying { BrowserCopier, Copier }
import ./state/game
import ./state/open_crossing
import ./state/removal
import ./state/saved
import ./state/shelf
import ./state/sound
import ./state/trial
import ./state/workshop
import ./views/bench { Bench }
import ./views/board { Board }
import ./views/commands
import ./views/contents { Contents }
import ./views/controls { Controls }
import ./views/desert { Desert }
import ./views/ending { Ending }
import ./views/help { Help }
import ./views/invitation { Invitation }
import ./views/survey { Survey }
import ./views/switching

const config = site.Config { wasm: ["site/src/rules/bits"] }

with Copier = BrowserCopier {}

// No handler can go round these, and write over a journey or a record in some other way.
claim never uses Storage.set except [
  saved.store_journey,
  saved.store_and_bookmark,
  saved.forget,
  shelf.put,
  shelf.save_again,
  shelf.remove,
  sound.toggle,
  workshop.enter,
  workshop.leave,
  workshop.start,
  workshop.revise,
  workshop.keep,
  workshop.take_back,
]

claim never uses saved.forget except [removal.ask_to_remove]
claim never uses shelf.remove except [removal.ask_to_remove]

// Only a choice or a move makes a crossing the one that a reload opens.
claim never uses saved.store_and_bookmark except [
  open_crossing.choose,
  open_crossing.add_and_choose,
  open_crossing.make_move,
]

// A trial's arrival waits until its draft is kept.
claim never uses trial.record_best except [workshop.keep]

var shows_contents = false
var shows_help = false

fn show_game() {
  workshop.leave()
  @shows_contents = false
  @shows_help = false
}

view Page() {
  <div
    class="page"
    style.--picture-width={layout.width}
    style.--picture-height={layout.height}
    style.--horizon={layout.horizon}
    on.keydown={if workshop.is_open { board.hear(event) } else { commands.hear(event) }}
  >
    <Header/>
    if workshop.is_open { <Workshop/> } else { <Game/> }
    if @shows_help { <Help on.close={@shows_help = false}/> }
    if @shows_contents { <Contents on.close={@shows_contents = false}/> }
    <Invitation on.open={show_game()}/>
    <dialog.ConfirmDialog/>
  </div>
}

view Game() {
  <main>
    <Heading/>
    <div class="frame">
      <Desert/>
      <Survey/>
      if animation.acting is none { <Ending on.browse={@shows_contents = true}/> }
    </div>
    <div class="controls"><Controls/></div>
  </main>
}

view Workshop() {
  <main>
    <hgroup><h2>"The workshop"</h2></hgroup>
    <div class="frame">
      <Board/>
      <Survey/>
    </div>
    <div class="controls"><Bench/></div>
  </main>
}

view Header() {
  <header class.trial={trial.is_running}>
    <h1>"Wells Under Walking Dunes"</h1>
    if trial.is_running {
      <button id="back" on.click={switching.back_to_workshop()}>
        <Icon name={icons.arrow_left}/>"Back to the workshop"
      </button>
    }
    <button class="ghost" aria-label="Crossings" on.click={@shows_contents = true}>
      <Icon name={icons.map}/><span class="wide-only">"Crossings"</span>
    </button>
    <button class="ghost" aria-label="How to play" on.click={@shows_help = true}>
      <Icon name={icons.book_open}/><span class="wide-only">"How to play"</span>
    </button>
    <button
      class="ghost"
      aria-label={if sound.is_on { "Mute" } else { "Unmute" }}
      on.click={sound.toggle()}
    >
      <Icon name={if sound.is_on { icons.volume_2 } else { icons.volume_x }}/>
    </button>
  </header>
}

view Heading() {
  <hgroup class.trial={trial.is_running}>
    <p class="which" class.own={game.tale.id is :made(_) and not trial.is_running}>
      match game.tale.id {
        :chapter(number) => "Crossing {number} of {chapters.size}"
        :mirage(date) => "{locale.date(date, style: :long)}"
        :made(_) => if trial.is_running { "Trial" } else { "Your crossing" }
      }
    </p>
    <h2>{game.tale.title}</h2>
  </hgroup>
}
