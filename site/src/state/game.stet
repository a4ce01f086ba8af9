// The crossing that's being played, which is the open one or a trial of the draft.
import storage
import widgets/dialog
import ../rules/book
import ../rules/chapters { chapters }
import ../rules/code
import ../rules/grid { Wind }
import ../rules/hoopoe
import ../rules/limits
import ../rules/made { Made, is_par }
import ../rules/play { Play }
import ../rules/tale { Tale, TaleId }
import ../rules/trials { Trials }
import ./animation
import ./cues
import ./saved
import ./shelf

var opened = Play(chapters[0])
pub live open_tale = @opened.tale

// A trial is played in front of the open crossing, which waits as it was.
var trial: Play? = none
var trials = Trials()
pub live is_trial = @trial is not none

live in_hand = @trial else @opened
pub live tale = @in_hand.tale
pub live journey = @in_hand.journey

// What the aimed wind would do. It isn't shown until the last one has died down.
pub live foreseen = if cues.aimed is some(wind) and not animation.is_blowing {
  @journey.forecast(wind)
} else {
  none
}

pub live can_undo = @in_hand.can_undo()

// A journey's result goes in the records under the open tale's name.
tested claim @journey.crossing == @tale.crossing and @opened.journey.crossing == @open_tale.crossing
tested claim if @tale.id is :made(word) { code.read(word) == @journey.crossing }

// Neither a hint nor a day's acting outlives the position that it was for.
tested claim if cues.advice is some(given) { hoopoe.advise(@journey) == given }
tested claim if animation.acting is some(playback) { @journey.days.last() == playback.day }

task resume {
  bookmark = copy saved.bookmark
  found = find(bookmark.tale)
  if found is some(marked) and not bookmark.winds.is_empty() {
    open(marked, bookmark.winds)

    // An earlier version of the page kept a journey in the bookmark alone.
    saved.shelve(@open_tale.id, @opened.journey)
  } else {
    first = found else chapters[0]
    open(first, saved.winds_on(first.id))
  }
}

pub fn find(id: TaleId) -> Tale? {
  claim if result is some(found) { found.id == id }

  // Whatever has been saved, one of the player's own is the crossing that its id names, keeps the
  // limits, and can be crossed in its par and in no fewer.
  claim if id is :made(word) and result is some(found) {
    code.write(found.crossing) == word
      and limits.are_kept(found.title, found.crossing)
      and is_par(found.crossing, found.par)
  }

  if id is :made(_) { shelf.find(id)?.tale() } else { book.find(id) }
}

// Adds a crossing to the player's own, or renames the one that's the same, and opens it.
pub fn adopt(made: Made) {
  shelf.put(made)
  open(made.tale(), saved.winds_on(made.id()))
  save()
}

pub fn start_trial(made: Made) {
  claim never uses Storage

  @trial = Play(made.tale(), @trials.winds_on(made.crossing))
  cues.clear()
}

pub fn leave_trial() {
  claim never uses Storage

  if not @is_trial { return }
  @trial = none
  cues.clear()
}

pub fn record_best_trial(made: Made) {
  if @trials.take_best(made.crossing) is some(best) { saved.note_arrival(made.id(), best) }
}

pub fn ask_to_remove(made: Made) {
  (id, question) = (made.id(), "Remove “{made.title}”?")
  detail = "Its journey and its stars will go with it."
  if not await dialog.confirm(question, detail, accept: "Remove", is_destructive: true) { return }
  saved.forget(id)
  shelf.remove(id)
  if id == @open_tale.id { fall_back() }
}

live other_tabs = storage.watch(shelf.prefix, on.outside_change: follow_shelf())

// Another tab may have renamed the open crossing, or removed it.
fn follow_shelf() {
  if @open_tale.id is not :made(_) { return }
  if find(@open_tale.id) is some(found) { @opened.tale = found } else { fall_back() }
}

// The player hasn't chosen this, so it doesn't change what a reload opens.
fn fall_back() { open(chapters[0], saved.winds_on(chapters[0].id)) }

// The crossing that's open keeps its journey and its Undo, unless another tab has played it since.
pub fn begin(chosen: Tale) {
  winds = saved.winds_on(chosen.id)
  if chosen.id != @open_tale.id or winds != @opened.journey.winds_to_resume() {
    open(chosen, winds)
  }

  save()
}

fn open(chosen: Tale, winds: [Wind]) {
  @opened = Play(chosen, winds)
  if not @is_trial { cues.clear() }
}

pub fn ask_hoopoe() {
  claim never uses Storage

  cues.give_hint(@journey)
}

// A trial and the open crossing take the same moves.
fn play<R>(move: pure fn(edit Play) -> R) -> R {
  if edit @trial is some(tried) { move(edit tried) } else { move(edit @opened) }
}

pub fn release(wind: Wind) {
  claim never uses Storage except [save_move]

  // A wind that's refused stays aimed, so that the page can say why.
  day = play(it => it.release(wind)) else return cues.aim(wind)
  settle()
  animation.start(@journey.crossing, day)
}

// Follows each change that the player makes to the journey.
fn settle() {
  if @trial is some(tried) { @trials.note(tried.journey) } else { save_move() }
  cues.clear()
}

// A move reaches storage by this alone, so a trial's moves save nothing.
fn save_move() {
  proved require @trial is none

  save()
}

fn save() {
  shelf.save_again(@open_tale.id)

  // A tab that hasn't heard of a removal mustn't bring back the journey or the record.
  if not shelf.has_lost(@open_tale.id) { saved.keep(@open_tale.id, @opened.journey) }
}

pub fn take_back() {
  claim never uses Storage except [save_move]

  if play(it => it.take_back()) { settle() }
}

pub fn start_over() {
  claim never uses Storage except [save_move]

  if play(it => it.start_over()) { settle() }
}
