// A journey on a tale's crossing, with the steps that Undo can take back.
import extra/undo
import ./grid { Wind }
import ./journey { Day, Journey }
import ./tale { Tale }

pub type Play { pub tale: Tale, pub readonly journey: Journey, history: undo.History<Journey> }

// The winds are played again, so that Undo steps back through them.
pub fn Play.new(tale: Tale, winds: [Wind] = []) -> Play {
  var play = Play { tale, journey: Journey(tale.crossing), history: undo.History<Journey>.new() }
  for wind in winds { _ = play.release(wind) }
  play
}

pub fn Play.release(edit self, wind: Wind) -> Day? {
  before = copy @journey
  day = try @journey.release(wind)
  @history.record(before)
  day
}

pub fn Play.can_undo(self) -> Bool { @history.can_undo() }

// These two return false if there was nothing to do.
pub fn Play.take_back(edit self) -> Bool { @history.undo(edit @journey) }

// This can be undone too, so that a slip of the hand costs nothing.
pub fn Play.start_over(edit self) -> Bool {
  if @journey.days.is_empty() { return false }
  @history.record(@journey)
  @journey = Journey(@tale.crossing)
  true
}
