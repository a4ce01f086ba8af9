import json { Json }
import ./journey { Journey }
import ./tale { TaleId }

// The fewest winds that the player has used, by each tale's key.
pub data Records { fewest_winds: Map<Text, Size> = Map() }
pub Records is Json

// A record that can't be read costs only itself.
pub fn Records.read(text: Str) -> Records? { json.try_decode<Records>(text) else salvage(text) }

// The damage may have left the text no longer JSON, so it's cut at the marks that no record has in
// it, and each piece is read alone. The last piece is left out, since it may have been cut short.
fn salvage(text: Str) -> Records? {
  pieces = text.replace("\{", ",").replace("}", ",").split(',').list()
  var records = Records {}
  for piece in pieces[..pieces.size - 1] {
    sound = json.try_decode<Map<Text, Size>>("\{{piece}}") else continue
    for key, winds in sound { records.fewest_winds[key] = winds }
  }

  if records.fewest_winds.is_empty() { none } else { records }
}

pub fn Records.best(self, tale: TaleId) -> Size? { @fewest_winds.get(tale.key()) }

pub fn Records.note(edit self, tale: TaleId, journey: Journey) {
  // Only an arrival earns a record, whoever calls this.
  proved require journey.fate() == :arrived
  claim @best(tale) == min(journey.days.size, (old self).best(tale) else journey.days.size)

  // What's saved is a score that was really made, now or before.
  claim @fewest_winds.get(tale.key()) is some(score)
    and (score == journey.days.size or (old @fewest_winds).get(tale.key()) == score)
    and @best(tale) == score

  // Playing again never loses a record, or makes one worse.
  claim every other, best in old @fewest_winds {
    @fewest_winds.get(other) is some(kept) and kept <= best
  }

  // One crossing's result never betters another's record, or invents one.
  claim every other: TaleId { other == tale or @best(other) == (old self).best(other) }

  winds = journey.days.size
  @fewest_winds[tale.key()] = min(winds, @best(tale) else winds)
}

pub fn Records.forget(edit self, tale: TaleId) {
  claim @best(tale) is none
  claim every other: TaleId { other == tale or @best(other) == (old self).best(other) }

  _ = @fewest_winds.swap_remove(tale.key())
}
