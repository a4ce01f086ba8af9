import json { Json }

// The fewest winds that the player has used, by each tale's key.
pub data Records { fewest_winds: Map<Text, Size> = Map() }
pub Records is Json

pub fn Records.note(edit self, key: Str, winds: Size) {
  claim @fewest_winds.get(key) == min(winds, (old @fewest_winds).get(key) else winds)

  // Playing again never loses a record, or makes one worse.
  claim every other, best in old @fewest_winds {
    @fewest_winds.get(other) is some(kept) and kept <= best
  }

  @fewest_winds[key] = min(winds, @fewest_winds.get(key) else winds)
}
