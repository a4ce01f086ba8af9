// Acts a day out, in the picture and in sound. The journey has that day already.
import ../picture/playback { Playback }
import ../rules/crossing { Crossing }
import ../rules/journey { Day }
import ./sound

pub var acting: Playback? = none
pub live is_blowing = @acting is some(playback) and playback.blowing() < 1.0

pub fn prefers_stillness() -> Bool { Window.matches_media("(prefers-reduced-motion: reduce)") }

pub fn start(crossing: Crossing, day: Day) {
  sound.play_day(crossing, day)
  if not prefers_stillness() { act_out(day) }
}

pub fn stop() {
  sound.hush()
  act_out.stop()
  @acting = none
}

// A player who's in a hurry needn't wait, since the next wind cuts this short.
action act_out(day: Day) {
  restart if running

  var playback = Playback { day }
  @acting = playback
  first_frame = await Window.next_frame()
  while not playback.is_over() {
    @acting = playback
    now = await Window.next_frame()
    playback.seconds = (now - first_frame) / 1000.0
  }

  @acting = none
}
