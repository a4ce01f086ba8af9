// Two tabs play at random, beside a plain model of what the README says is kept.
import json
import random { Rng }
import test_tabs { BrowserTab, css }
import time { Date }
import ./helpers/player { in_words, open_game, supplies }
import ../rules/chapters { chapters }
import ../rules/crossing { Position }
import ../rules/grid { Wind }
import ../rules/mirage
import ../rules/solver
import ../rules/survey
import ../rules/tale { Tale }
import ../state/saved { SavedJourney }

with test_tabs

// The first is soon crossed, and the others are soon lost. A test's clock says March 1.
const tales: List<Tale> = [
  chapters[0],
  chapters[4],
  mirage.for_date(Date { year: 2027, month: 3, day: 1 }),
]

data Trip { tale: Int = 0, winds: List<Wind> = [] }

fn Trip.position(self) -> Position {
  crossing = tales[@tale].crossing
  var position = crossing.outset()
  for wind in @winds { position = crossing.after_day(position, wind) }
  position
}

fn Trip.unfinished(self) -> List<Wind> {
  if tales[@tale].crossing.fate(@position()) == :arrived { [] } else { @winds }
}

// What one tab has open, and what each press of Undo would bring back.
data Seat { trip: Trip = Trip {}, earlier: List<Trip> = [] }

fn resumed(trip: Trip) -> Seat {
  Seat {
    trip,
    earlier: List.filled_by(trip.winds.size, i => Trip { ..trip, winds: trip.winds[..i] }),
  }
}

data Kept { winds: List<List<Wind>> = [[], [], []], latest: Trip = Trip {} }

fn Kept.note(edit self, trip: Trip) {
  @winds[trip.tale] = trip.unfinished()
  @latest = trip
}

table key_for(wind: Wind) -> Str {
  :north => "up"
  :east  => "right"
  :south => "down"
  :west  => "left"
}

fn blow(tab: BrowserTab, wind: Wind, edit seat: Seat, edit kept: Kept) {
  tab.press(key_for(wind))
  if not tales[seat.trip.tale].crossing.allows(seat.trip.position(), wind) { return }
  seat.earlier.push(seat.trip)
  seat.trip.winds.push(wind)
  kept.note(seat.trip)
}

fn take_step(tab: BrowserTab, edit rng: Rng, edit seat: Seat, edit kept: Kept) {
  match rng.below(12) {
    0..=2 => for _ in 0..=rng.below(3) { blow(tab, Wind.all[rng.below(4)], edit seat, edit kept) }
    3..=4 => for _ in 0..=rng.below(3) {
      way = solver.shortest_way(tales[seat.trip.tale].crossing, seat.trip.position())
      blow(tab, way?.first() else :south, edit seat, edit kept)
    }
    5 => {
      tab.press("z")
      seat.trip = seat.earlier.pop() else return
      kept.note(seat.trip)
    }
    6 => {
      tab.press("r")
      if seat.trip.winds.is_empty() { return }
      seat.earlier.push(seat.trip)
      seat.trip.winds = []
      kept.note(seat.trip)
    }
    7..=10 => {
      tale = rng.below(tales.size)
      tab.click("Crossings")
      used = kept.winds.filter(it => it.size > 0).map(it => it.size.with_noun("wind", "winds"))
      expect tab.texts(css("dialog .used")) == used.map(it => "{it} used")
      tab.click(css("dialog strong", text: tales[tale].title))
      if tale != seat.trip.tale or kept.winds[tale] != seat.trip.unfinished() {
        seat = resumed(Trip { tale, winds: kept.winds[tale] })
      }

      kept.latest = seat.trip
    }
    else => {
      tab.reload()
      seat = resumed(kept.latest)
    }
  }
}

fn expect_shown(tab: BrowserTab, seat: Seat) {
  (tale, now) = (tales[seat.trip.tale], seat.trip.position())
  expect tab.texts(css("hgroup h2")) == [tale.title]
  expect supplies(tab) == [
    "{now.water} of {tale.crossing.skins}",
    "{now.stages_done} of {tale.crossing.stages.size}",
    "{seat.trip.winds.size} · par {tale.par}",
  ]
  expect tab.texts(css(".winds small")) == Wind.all.map(wind => "{now.bag.count(wind)} left")
  expect in_words(tab) == survey.sentences(tale.crossing, now)
  expect tab.is_disabled("Undo") == seat.earlier.is_empty()
}

// What a reload would open. Few of the steps are followed by one.
fn expect_marked(tab: BrowserTab, latest: Trip) {
  marked = json.decode<SavedJourney>(tab.stored(:local, "bookmark") else "\{}")
  expect marked == SavedJourney { tale: tales[latest.tale].id, winds: latest.winds }
}

test "whatever two tabs do, each crossing resumes where its own last move left it" {
  set_time_limit(300s)
  tabs = [open_game(), open_game()]
  for tab in tabs { tab.resize(400, 700) }
  var rng = random.new(1), seats = [Seat {}, Seat {}], kept = Kept {}
  var endings = Set<Text>()
  for _ in 0..80 {
    who = rng.below(2)
    take_step(tabs[who], edit rng, edit seats[who], edit kept)
    for i, seat in seats { expect_shown(tabs[i], seat) }
    expect_marked(tabs[who], kept.latest)
    trip = seats[who].trip
    endings.add(tales[trip.tale].crossing.fate(trip.position()).name)
  }

  expect endings.has("arrived") and endings.has("out_of_water")
}
