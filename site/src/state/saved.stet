// What the browser keeps between visits.
import json { Json }
import storage
import ../rules/grid { Wind }
import ../rules/journey { Journey }
import ../rules/records { Records }
import ../rules/tale { TaleId, keys_differ }

// A journey is kept as its winds, and played again on the next visit. So no saved text, whoever
// wrote it, can lead to a position that the rules don't.
pub data Bookmark { tale: TaleId = :chapter(1), winds: List<Wind> = [] }
pub Bookmark is Json

// The journey that was last played or chosen, in any tab, even if it has arrived.
live bookmark_slot = storage.slot("bookmark", Bookmark {})
live records = storage.slot("records", Records {}, from_text: Records.read)

pub live bookmark = @bookmark_slot.value

pub fn fewest_winds(tale: TaleId) -> Size? { @records.value.best(tale) }

// Each unfinished journey is saved apart from the others, so that neither another tab's save nor
// damage to one of them can reach the rest.
pub const journey_prefix = "journey "

fn journey_key(tale: TaleId) -> Text { journey_prefix + tale.key() }

pub proof fn journey_keys_differ(a: TaleId, b: TaleId) {
  require a != b
  claim journey_key(a) != journey_key(b)

  keys_differ(a, b)
}

// What the browser wouldn't save still lasts until the page is closed.
var unsaved = Map<TaleId, List<Wind>>()
pub live has_unsaved = @unsaved.any((_, winds) => not winds.is_empty())

fn read_journey(key: Str) -> Bookmark? {
  claim if result is some(found) { journey_key(found.tale) == key }

  found = try json.try_decode<Bookmark>(try Storage.get(:local, key))
  if journey_key(found.tale) == key { found } else { none }
}

// The winds of a crossing's unfinished journey, whichever tab played them.
pub fn winds_on(tale: TaleId) -> List<Wind> {
  @unsaved.get(tale) else read_journey(journey_key(tale))?.winds else []
}

// The winds used on each unfinished journey of a day or more.
pub fn unfinished() -> Map<TaleId, Int> {
  keys = Storage.keys(:local).filter(key => key.starts_with(journey_prefix))
  var used = Map.of(keys.filter_map(key => read_journey(key)), it => (it.tale, it.winds.size))
  for tale, winds in @unsaved { used[tale] = winds.size }
  used.retain((_, winds) => winds > 0)
  used
}

pub fn shelve(tale: TaleId, journey: Journey) {
  // No other crossing's journey is written, and no record.
  claim before Storage.set(_, key, _) { key == journey_key(tale) }

  save_winds(tale, journey.winds_to_resume())
}

fn save_winds(tale: TaleId, winds: [Wind]) {
  text = if winds.is_empty() { none } else { json.encode(Bookmark { tale, winds }) }
  if Storage.set(:local, journey_key(tale), text) {
    _ = @unsaved.swap_remove(tale)
  } else {
    @unsaved[tale] = winds
  }
}

pub fn note_arrival(tale: TaleId, journey: Journey) {
  if journey.fate() == :arrived { @records.change(it => it.note(tale, journey)) }
}

pub fn keep(tale: TaleId, journey: Journey) {
  note_arrival(tale, journey)
  shelve(tale, journey)
  @bookmark_slot.set(Bookmark { tale, winds: journey.winds() })
}

// Nothing is left from which its journey or its record could come back.
pub fn forget(tale: TaleId) {
  @records.change(it => it.forget(tale))
  save_winds(tale, [])
  if @bookmark.tale == tale { @bookmark_slot.set(Bookmark {}) }
}
