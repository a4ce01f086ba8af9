// The list of tales, with the stars that each has earned.
import locale
import time
import ../rules/chapters { chapters }
import ../rules/mirage
import ../rules/tale { Tale }
import ../state/game
import ../state/saved
import ./overlay { Overlay }
import ./stars { Stars }

fn stars_earned(tale: Tale) -> Int {
  saved.fewest_winds(tale.id).map(winds => tale.stars_for(winds)) else 0
}

pub view Contents(on.close) {
  var today = locale.local_date(Clock.now()) else time.date(Clock.now())
  live todays_mirage = mirage.for_date(@today)

  <Overlay title="The crossings" on.close={on.close()}>
    <p id="total">
      "You have {chapters.sum(tale => stars_earned(tale))} of {3 * chapters.size} stars."
    </p>
    <ol>
      for i, tale in chapters key i {
        <li><Choice tale={tale} caption="{i + 1}" on.choose={on.close()}/></li>
      }
    </ol>
    <p>"And each day, the desert dreams up one more."</p>
    <Choice tale={@todays_mirage} caption={locale.date(@today)} on.choose={on.close()}/>
  </Overlay>
}

view Choice(tale: Tale, caption: Str, on.choose) {
  live is_open = tale.id == game.tale.id

  fn choose() {
    game.begin(tale)
    on.choose()
  }

  <button
    class="plain"
    aria-current={if @is_open { "true" }}
    autofocus={@is_open}
    on.click={choose()}
  >
    <small>{caption}</small>
    <Stars count={stars_earned(tale)}/>
    <strong>{tale.title}</strong>
  </button>
}
