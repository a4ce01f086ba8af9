import json { Json }
import ./journey { Journey }
import ./tale { TaleId }

// The fewest winds that the player has used, by each tale's key.
pub data Records { fewest_winds: Map<Text, Size> = Map() }
pub Records is Json

pub fn Records.best(self, tale: TaleId) -> Size? { @fewest_winds.get(tale.key()) }

pub fn Records.note(edit self, tale: TaleId, journey: Journey) {
  // Only an arrival earns a record, whoever calls this.
  proved require journey.fate() == :arrived
  claim @best(tale) == min(journey.days.size, (old self).best(tale) else journey.days.size)

  // What's saved is a score that was really made, now or before.
  claim @fewest_winds.get(tale.key()) is some(score)
    and (score == journey.days.size or (old @fewest_winds).get(tale.key()) == score)
    and @best(tale) == score

  // Playing again never loses a record, or makes one worse.
  claim every other, best in old @fewest_winds {
    @fewest_winds.get(other) is some(kept) and kept <= best
  }

  // One crossing's result never betters another's record, or invents one.
  claim every other: TaleId { other == tale or @best(other) == (old self).best(other) }

  winds = journey.days.size
  @fewest_winds[tale.key()] = min(winds, @best(tale) else winds)
}
