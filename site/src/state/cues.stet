// The aim and the hint, which are only good for the position that's shown.
import ../rules/grid { Wind }
import ../rules/hoopoe { Advice }
import ../rules/journey { Journey }
import ./animation

// The wind that the player is thinking of.
pub var aimed: Wind? = none
pub var advice: Advice? = none

pub fn aim(wind: Wind?) {
  claim never uses Storage

  @aimed = wind
}

pub fn give_hint(journey: Journey) {
  @advice = hoopoe.advise(journey)
  if @advice is some(:blow(wind, _)) { aim(wind) }
}

// Call this whenever another position is shown. It ends the last day's animation too.
pub fn clear() {
  @aimed = none
  @advice = none
  animation.stop()
}
