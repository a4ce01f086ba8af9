// A trial of the draft. It's played in front of the open crossing, which waits as it was.
import ../rules/made { Made }
import ../rules/play { Play }
import ../rules/trials { Trials }
import ./cues
import ./saved

pub var play: Play? = none
pub live is_running = @play is not none

var trials = Trials()

pub fn start(made: Made) {
  claim never uses Storage

  @play = Play(made.tale(), @trials.winds_on(made.crossing))
  cues.clear()
}

pub fn leave() {
  claim never uses Storage

  if not @is_running { return }
  @play = none
  cues.clear()
}

pub fn make_move(move: pure fn(edit Play) -> Bool) -> Bool {
  if edit @play is some(tried) and move(edit tried) {
    @trials.note(tried.journey)
    return true
  }

  false
}

pub fn record_best(made: Made) {
  if @trials.take_best(made.crossing) is some(best) { saved.note_arrival(made.id(), best) }
}
