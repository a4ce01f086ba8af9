// What the browser keeps between visits.
import json { Json }
import storage
import ../rules/grid { Wind }
import ../rules/journey { Journey }
import ../rules/records { Records }
import ../rules/tale { TaleId }

// A journey is kept as its winds, and played again on the next visit. So no saved text, whoever
// wrote it, can lead to a position that the rules don't.
pub data Bookmark { tale: TaleId = :chapter(1), winds: List<Wind> = [] }
pub Bookmark is Json

live bookmark_slot = storage.slot("bookmark", Bookmark {})
live records = storage.slot("records", Records {}, from_text: Records.read)

pub live bookmark = @bookmark_slot.value

pub fn fewest_winds(tale: TaleId) -> Size? { @records.value.best(tale) }

pub fn keep(tale: TaleId, journey: Journey) {
  winds = journey.days.map(day => day.wind)
  if journey.fate() == :arrived { @records.change(it => it.note(tale, journey)) }
  @bookmark_slot.set(Bookmark { tale, winds })
}
