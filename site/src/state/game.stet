// The crossing that's being played.
import extra/undo
import ../rules/chapters { chapters }
import ../rules/grid { Wind }
import ../rules/journey { Journey }

pub var tale = chapters[0]
pub var journey = Journey(@tale.crossing)
var history = undo.History<Journey>.new()

pub live can_undo = @history.can_undo()

pub fn release(wind: Wind) {
  if not @journey.allows(wind) { return }
  @history.record(@journey)
  _ = @journey.release(wind)
}

pub fn take_back() { @history.undo(edit @journey) }

// This can be undone too, so that a slip of the hand costs nothing.
pub fn start_over() {
  if @journey.days.is_empty() { return }
  @history.record(@journey)
  @journey = Journey(@tale.crossing)
}
