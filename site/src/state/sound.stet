// The wind, the camels' bells and the tunes, which are all made as they're played.
import browser
import storage
import ../picture/playback { walk_seconds, wind_seconds }
import ../rules/crossing { Crossing }
import ../rules/journey { Day }
import ../rules/words

live setting = storage.slot("sound", true)
pub live is_on = @setting.value

// A browser allows sound only after a click or a key press, so this waits for the first wind.
var audio: AudioContext? = none

// All of a day's sounds pass through one node, so that they can be cut off together.
data Channel { context: AudioContext, output: GainNode }
var playing: Channel? = none

const bells: List<F64> = [1175, 880, 1175, 932, 1175]
const drops: List<F64> = [587, 740, 880, 1175]
const welcome: List<F64> = [294, 311, 370, 392, 440, 392, 440, 587]
const lament: List<F64> = [220, 196, 185, 156, 147]
const grumble: List<F64> = [156, 147]

pub fn toggle() {
  hush()
  @setting.set(not @is_on)
}

pub fn hush() {
  if @playing is some(channel) { channel.output.disconnect() }
  @playing = none
}

pub fn play_day(crossing: Crossing, day: Day) {
  channel = open_channel() else return
  channel.gust()
  channel.tune(if day.has_walked() { bells } else { grumble }, delay: wind_seconds)

  dusk = wind_seconds + walk_seconds
  match crossing.fate(day.dusk) {
    :arrived => channel.tune(welcome, delay: dusk)
    :out_of_water | :out_of_winds => channel.tune(lament, delay: dusk)
    :traveling if words.well_at_dusk(crossing, day) == :open => channel.tune(drops, delay: dusk)
    :traveling => {}
  }
}

fn open_channel() -> Channel? {
  if not @is_on or not window.supports("AudioContext") { return none }
  context = @audio else AudioContext()
  @audio = context
  output = GainNode(context, gain: 0.1)
  output.connect(context.destination)
  @playing = Channel { context, output }
  @playing
}

// A wind is noise, heard through a filter whose pitch rises and falls.
fn Channel.gust(self) {
  (start, length) = (@context.current_time, wind_seconds + 0.3)
  filter = BiquadFilterNode(@context, type: :bandpass)
  volume = GainNode(@context)
  for (control, low, high) in [(filter.frequency, 200.0, 800.0), (volume.gain, 0.0, 3.0)] {
    control.set_value_at_time(low, start)
    control.linear_ramp_to_value_at_time(high, start + 0.4 * length)
    control.linear_ramp_to_value_at_time(low, start + length)
  }

  source = AudioBufferSourceNode(@context, buffer: @noise(length))
  source.connect(filter)
  filter.connect(volume)
  volume.connect(@output)
  source.start(start)
}

fn Channel.noise(self, seconds: F64) -> AudioBuffer {
  rate = 8000.0
  count = (seconds * rate).to_int_clamped()
  buffer = @context.create_buffer(1, count, rate)
  buffer.copy_to_channel(Random.bytes(count).map(byte => F32(byte) / 128.0 - 1.0), 0)
  buffer
}

fn Channel.tune(self, pitches: [F64], delay: F64) {
  for i, pitch in pitches {
    start = @context.current_time + delay + 0.16 * F64(i)
    tone = OscillatorNode(@context, frequency: pitch, type: :triangle)
    volume = GainNode(@context)
    volume.gain.set_value_at_time(min(1.0, 400.0 / pitch), start)
    volume.gain.exponential_ramp_to_value_at_time(0.001, start + 0.9)
    tone.connect(volume)
    volume.connect(@output)
    tone.start(start)
    tone.stop(start + 0.9)
  }
}
