// The list of tales, with the stars that each has earned.
import ../rules/chapters { chapters }
import ../rules/tale { Tale }
import ../state/game
import ../state/saved
import ./overlay { Overlay }
import ./stars { Stars }

fn stars_earned(tale: Tale) -> Int {
  saved.fewest_winds(tale.id).map(winds => tale.stars_for(winds)) else 0
}

pub view Contents(on.close) {
  fn choose(tale: Tale) {
    if tale.id != game.tale.id { game.begin(tale) }
    on.close()
  }

  <Overlay title="The crossings" on.close={on.close()}>
    <p id="total">
      "You have {chapters.sum(tale => stars_earned(tale))} of {3 * chapters.size} stars."
    </p>
    <ol>
      for i, tale in chapters key i {
        <li>
          <button
            class="plain"
            aria-current={if tale.id == game.tale.id { "true" }}
            autofocus={tale.id == game.tale.id}
            on.click={choose(tale)}
          >
            <small>"{i + 1}"</small>
            <Stars count={stars_earned(tale)}/>
            <strong>{tale.title}</strong>
          </button>
        </li>
      }
    </ol>
  </Overlay>
}
