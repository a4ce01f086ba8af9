// The crossing that's being played, which is a trial of the draft or else the open one.
import ../rules/code
import ../rules/grid { Wind }
import ../rules/hoopoe
import ../rules/play { Play }
import ./animation
import ./cues
import ./open_crossing
import ./trial

live in_hand = trial.play else open_crossing.play
pub live tale = @in_hand.tale
pub live journey = @in_hand.journey
pub live can_undo = @in_hand.can_undo()

// What the aimed wind would do. It isn't shown until the last one has died down.
pub live foreseen = if cues.aimed is some(wind) and not animation.is_blowing {
  @journey.forecast(wind)
} else {
  none
}

tested claim @journey.crossing == @tale.crossing
tested claim if @tale.id is :made(word) { code.read(word) == @journey.crossing }

// Neither a hint nor a day's acting outlives the position that it was for.
tested claim if cues.advice is some(given) { hoopoe.advise(@journey) == given }
tested claim if animation.acting is some(playback) { @journey.days.last() == playback.day }

pub fn ask_hoopoe() {
  claim never uses Storage

  cues.give_hint(@journey)
}

pub fn release(wind: Wind) {
  claim never uses Storage except [open_crossing.make_move]

  if make_move(it => it.release(wind) is not none) and @journey.days.last() is some(day) {
    animation.start(@journey.crossing, day)
  } else {
    // A wind that's refused stays aimed, so that the page can say why.
    cues.aim(wind)
  }
}

pub fn take_back() {
  claim never uses Storage except [open_crossing.make_move]

  _ = make_move(it => it.take_back())
}

pub fn start_over() {
  claim never uses Storage except [open_crossing.make_move]

  _ = make_move(it => it.start_over())
}

// A trial and the open crossing take the same moves. A move returns false if it changed nothing.
fn make_move(move: pure fn(edit Play) -> Bool) -> Bool {
  is_made = if trial.is_running { trial.make_move(move) } else { open_crossing.make_move(move) }
  if is_made { cues.clear() }
  is_made
}
