// The card that's laid over the picture when a journey is over.
import ../rules/book
import ../rules/tale { stars_for }
import ../state/game
import ../state/open_crossing
import ../state/trial
import ./stars { Stars }
import ./switching

pub view Ending(on.browse) {
  match game.journey.fate() {
    :traveling => {}
    :arrived => <Arrival on.browse={on.browse()}/>
    :out_of_water => <Loss title="The waterskins are dry"/>
    :out_of_winds => <Loss title="The bag is empty"/>
  }
}

view Arrival(on.browse) {
  live winds = game.journey.days.size

  <section class="ending" aria-labelledby="ending">
    <div class="prize"><Stars count={stars_for(@winds, game.tale.par)}/></div>
    <h3 id="ending">"The gates swing open"</h3>
    <p>
      "You crossed with {@winds} winds. "
      if @winds == game.tale.par {
        "No guide could use fewer."
      } else {
        "It can be done with {game.tale.par}."
      }
    </p>
    <div class="row">
      <button on.click={game.start_over()}>"Cross again"</button>
      if trial.is_running {
        <button class="primary" autofocus on.click={switching.back_to_workshop()}>
          "Back to the workshop"
        </button>
      } else if book.after(game.tale.id) is some(next) {
        <button class="primary" autofocus on.click={open_crossing.choose(next)}>
          "Next crossing"
        </button>
      } else {
        <button class="primary" autofocus on.click={on.browse()}>"All crossings"</button>
      }
    </div>
  </section>
}

view Loss(title: Str) {
  <section class="ending lost" aria-labelledby="ending">
    <h3 id="ending">{title}</h3>
    <p>"“No, no,” says the storyteller. “That isn't how it went.”"</p>
    <div class="row">
      <button on.click={game.start_over()}>"Tell it again"</button>
      <button class="primary" autofocus on.click={game.take_back()}>"Take back a day"</button>
    </div>
  </section>
}
