// The open crossing and its journey. A reload opens the one that has the bookmark.
import storage
import ../rules/chapters { chapters }
import ../rules/grid { Wind }
import ../rules/made { Made }
import ../rules/play { Play }
import ../rules/tale { Tale }
import ./cues
import ./saved
import ./shelf
import ./tales
import ./trial

pub var play = Play(chapters[0])
pub live tale = @play.tale

// A journey's result goes in the records under this tale's name.
tested claim @play.journey.crossing == @tale.crossing

// The next three are the player's own doing, and they alone put the bookmark on a crossing.

// The crossing that's open keeps its journey and its Undo, unless another tab has played it since.
pub fn choose(chosen: Tale) {
  winds = saved.winds_on(chosen.id)
  if chosen.id != @tale.id or winds != @play.journey.winds_to_resume() { load(chosen, winds) }
  save_and_bookmark()
}

// Adds a crossing to the player's own, or renames the one that's the same.
pub fn add_and_choose(made: Made) {
  shelf.put(made)
  load(made.tale(), saved.winds_on(made.id()))
  save_and_bookmark()
}

// A move reaches storage by this alone, so a trial's moves save nothing.
pub fn make_move(move: pure fn(edit Play) -> Bool) -> Bool {
  proved require not trial.is_running

  if not move(edit @play) { return false }
  save_and_bookmark()
  true
}

fn save_and_bookmark() {
  shelf.save_again(@tale.id)

  // A tab that hasn't heard of a removal mustn't bring back the journey or the record.
  if not shelf.has_lost(@tale.id) { saved.store_and_bookmark(@tale.id, @play.journey) }
}

// The rest open a crossing that the player hasn't just chosen, and leave the bookmark alone.

task load_bookmarked {
  bookmark = copy saved.bookmark
  found = tales.find(bookmark.tale)
  if found is some(marked) and not bookmark.winds.is_empty() {
    load(marked, bookmark.winds)

    // An earlier version of the page kept a journey in the bookmark alone.
    saved.store_journey(@tale.id, @play.journey)
  } else {
    first = found else chapters[0]
    load(first, saved.winds_on(first.id))
  }
}

live other_tabs = storage.watch(shelf.prefix, on.outside_change: follow_shelf())

// Another tab may have renamed the open crossing, or removed it.
fn follow_shelf() {
  if @tale.id is not :made(_) { return }
  if tales.find(@tale.id) is some(found) { @play.tale = found } else { load_first_chapter() }
}

pub fn load_first_chapter() { load(chapters[0], saved.winds_on(chapters[0].id)) }

fn load(next: Tale, winds: [Wind]) {
  @play = Play(next, winds)
  if not trial.is_running { cues.clear() }
}
