// The list of tales, with the stars that each has earned, and the winds used on its journey.
import browser
import icons { Icon }
import locale
import storage
import time { Date }
import ../rules/book
import ../rules/chapters { chapters }
import ../rules/link
import ../rules/made { Made }
import ../rules/mirage
import ../rules/tale { Tale, TaleId, stars_for }
import ../state/copying { Copier }
import ../state/open_crossing
import ../state/removal
import ../state/saved
import ../state/shelf
import ../state/tales
import ../state/workshop
import ./overlay { Overlay }
import ./stars { Stars }

fn stars_earned(id: TaleId, par: Size) -> Int {
  saved.fewest_winds(id).map(winds => stars_for(winds, par)) else 0
}

pub view Contents(on.close) {
  var today = locale.local_date(Clock.now()) else time.date(Clock.now())
  var used = saved.unfinished()
  live other_tabs =
    storage.watch(saved.journey_prefix, on.outside_change: @used = saved.unfinished())
  live other_dates = book.other_mirages(@today, open_crossing.tale.id, @used.keys())

  <Overlay title="The crossings" on.close={on.close()}>
    <p id="total">
      "You have {chapters.sum(tale => stars_earned(tale.id, tale.par))} of {3 * chapters.size} stars."
    </p>
    if saved.has_unsaved {
      <p id="unsaved">"This browser wouldn't save every journey, so a reload will lose some."</p>
    }
    if shelf.has_unsaved {
      <p id="unkept">
        "This browser wouldn't save all of your crossings, so a reload will lose some."
      </p>
    }
    <ol>
      for i, tale in chapters key i {
        <li>
          <Choice
            id={tale.id}
            title={tale.title}
            caption="{i + 1}"
            stars={stars_earned(tale.id, tale.par)}
            used={@used.get(tale.id)}
            on.choose={on.close()}
          />
        </li>
      }
    </ol>
    <p>"And each day, the desert dreams up one more."</p>
    <Mirage date={@today} is_today used={@used.get(:mirage(@today))} on.choose={on.close()}/>
    if not @other_dates.is_empty() {
      <ul aria-label="Mirages of other days">
        for date in @other_dates key date.day_number() {
          <li><Mirage date={date} used={@used.get(:mirage(date))} on.choose={on.close()}/></li>
        }
      </ul>
    }
    <Yours used={@used} on.choose={on.close()}/>
  </Overlay>
}

view Yours(used: Map<TaleId, Int>, on.choose) {
  var crossings: List<Made> = []
  task read_shelf { @crossings = shelf.newest_first() }
  live other_tabs =
    storage.watch(shelf.prefix, on.outside_change: @crossings = shelf.newest_first())

  action remove(made: Made) {
    skip if running

    await removal.ask_to_remove(made)
    @crossings = shelf.newest_first()
  }

  <section id="yours" aria-labelledby="yours-title" tabindex="-1">
    <h3 id="yours-title">"Your crossings"</h3>
    <Drafting on.choose={on.choose()}/>
    if @crossings.is_empty() {
      <p>"Those that you make, or that a friend sends you, will be here."</p>
    } else {
      <ul>
        for made in @crossings key made.id().key() {
          <Own
            made={made}
            used={used.get(made.id())}
            on.choose={on.choose()}
            on.remove={remove(made)}
          />
        }
      </ul>
    }
  </section>
}

view Drafting(on.choose) {
  action start(original: Tale?) {
    skip if running

    if await workshop.start(original) { await on.choose() }
  }

  <div class="row">
    if workshop.has_draft {
      <button
        on.click={
          workshop.enter()
          on.choose()
        }
      >
        "Go on with your draft"
      </button>
    }
    <button on.click={start(none)}>"Start a blank draft"</button>
    <button on.click={start(open_crossing.tale)}>"Copy the open crossing"</button>
  </div>
}

view Own(made: Made, used: Int?, on.choose, on.remove) {
  // This is none until the player has asked for the link.
  var was_copied: Bool? = none
  var origin = window.origin
  live address = "{@origin}/#{link.write(made.title, made.crossing)}"

  <li>
    <Choice
      id={made.id()}
      title={made.title}
      caption="par {made.par}"
      stars={stars_earned(made.id(), made.par)}
      used={used}
      on.choose={on.choose()}
    />
    <div class="row" role="group" aria-label={made.title}>
      <button class="ghost small" on.click={@was_copied = (await Copier.put(@address)) is :copied}>
        <Icon name={icons.link}/>"Copy link"
      </button>
      <button class="ghost small" on.click={on.remove()}>
        <Icon name={icons.trash_2}/>"Remove"
      </button>
    </div>
    <p role="status">
      if @was_copied == true { "The link is copied." }
      if @was_copied == false { "This browser wouldn't copy the link, so here it is." }
    </p>
    if @was_copied == false {
      <textarea
        aria-label="Link"
        readonly
        autofocus
        value={@address}
        on.mount={element.select()}
      ></textarea>
    }
  </li>
}

// There may be hundreds of these, so a desert isn't searched for until it's chosen, and empty
// stars, which would take most of the time that's left, are only drawn for today.
view Mirage(date: Date, is_today: Bool = false, used: Int?, on.choose) {
  live stars = stars_earned(:mirage(date), mirage.par_for(date))

  <Choice
    id={:mirage(date)}
    title={mirage.title}
    caption={locale.date(date)}
    stars={if is_today or @stars > 0 { @stars } else { none }}
    used={used}
    on.choose={on.choose()}
  />
}

view Choice(id: TaleId, title: Str, caption: Str, stars: Int?, used: Int?, on.choose) {
  live is_open = id == open_crossing.tale.id

  // Another tab may just have removed it.
  fn choose() {
    if tales.find(id) is some(chosen) { open_crossing.choose(chosen) }
    workshop.leave()
    on.choose()
  }

  <button
    class="plain"
    aria-current={if @is_open { "true" }}
    autofocus={@is_open}
    on.click={choose()}
  >
    <small>{caption}</small>
    if stars is some(count) { <Stars count={count}/> }
    <strong>{title}</strong>
    if used is some(winds) {
      <span class="used">"{winds.with_noun("wind", "winds")} used"</span>
    }
  </button>
}
