// The list of tales, with the stars that each has earned, and the winds used on its journey.
import locale
import storage
import time { Date }
import ../rules/book
import ../rules/chapters { chapters }
import ../rules/mirage
import ../state/open_crossing
import ../state/saved
import ../state/shelf
import ./choice { Choice }
import ./overlay { Overlay }
import ./yours { Yours }

pub view Contents(on.close) {
  var today = locale.local_date(Clock.now()) else time.date(Clock.now())
  var used = saved.unfinished()
  live other_tabs =
    storage.watch(saved.journey_prefix, on.outside_change: @used = saved.unfinished())
  live other_dates = book.other_mirages(@today, open_crossing.tale.id, @used.keys())
  live stars = chapters.sum(tale => saved.stars_earned(tale.id, tale.par))

  <Overlay title="The crossings" on.close={on.close()}>
    <p id="total">"You have {@stars} of {3 * chapters.size} stars."</p>
    if saved.has_unsaved {
      <p id="unsaved">"This browser wouldn't save every journey, so a reload will lose some."</p>
    }
    if shelf.has_unsaved {
      <p id="unkept">
        "This browser wouldn't save all of your crossings, so a reload will lose some."
      </p>
    }
    <ol class="tiles">
      for i, tale in chapters key i {
        <li>
          <Choice
            id={tale.id}
            title={tale.title}
            caption="{i + 1}"
            stars={saved.stars_earned(tale.id, tale.par)}
            used={@used.get(tale.id)}
            on.choose={on.close()}
          />
        </li>
      }
    </ol>
    <p>"And each day, the desert dreams up one more."</p>
    <Mirage date={@today} is_today used={@used.get(:mirage(@today))} on.choose={on.close()}/>
    if not @other_dates.is_empty() {
      <ul class="tiles" aria-label="Mirages of other days">
        for date in @other_dates key date.day_number() {
          <li><Mirage date={date} used={@used.get(:mirage(date))} on.choose={on.close()}/></li>
        }
      </ul>
    }
    <Yours used={@used} on.choose={on.close()}/>
  </Overlay>
}

// There may be hundreds of these, so a desert isn't searched for until it's chosen, and empty
// stars, which would take most of the time that's left, are only drawn for today.
view Mirage(date: Date, is_today: Bool = false, used: Int?, on.choose) {
  live stars = saved.stars_earned(:mirage(date), mirage.par_for(date))

  <Choice
    id={:mirage(date)}
    title={mirage.title}
    caption={locale.date(date)}
    stars={if is_today or @stars > 0 { @stars } else { none }}
    used={used}
    on.choose={on.choose()}
  />
}
