// The player's own crossings, at the end of the list.
import icons { Icon }
import storage
import ../rules/made { Made }
import ../rules/tale { TaleId }
import ../state/removal
import ../state/saved
import ../state/shelf
import ./choice { Choice }
import ./drafting { Drafting }
import ./sharing { Sharing }

pub view Yours(used: Map<TaleId, Int>, on.choose) {
  var crossings: List<Made> = []
  task read_shelf { @crossings = shelf.newest_first() }
  live other_tabs =
    storage.watch(shelf.prefix, on.outside_change: @crossings = shelf.newest_first())

  action remove(made: Made) {
    skip if running

    await removal.ask_to_remove(made)
    @crossings = shelf.newest_first()
  }

  <section id="yours" aria-labelledby="yours-title" tabindex="-1">
    <h3 id="yours-title">"Your crossings"</h3>
    <Drafting on.choose={on.choose()}/>
    if @crossings.is_empty() {
      <p>"Those that you make, or that a friend sends you, will be here."</p>
    } else {
      <ul class="tiles">
        for made in @crossings key made.id().key() {
          <Own
            made={made}
            used={used.get(made.id())}
            on.choose={on.choose()}
            on.remove={remove(made)}
          />
        }
      </ul>
    }
  </section>
}

view Own(made: Made, used: Int?, on.choose, on.remove) {
  <li>
    <Choice
      id={made.id()}
      title={made.title}
      caption="par {made.par}"
      stars={saved.stars_earned(made.id(), made.par)}
      used={used}
      on.choose={on.choose()}
    />
    <Sharing made={made}>
      <button class="ghost small" on.click={on.remove()}>
        <Icon name={icons.trash_2}/>"Remove"
      </button>
    </Sharing>
  </li>
}
