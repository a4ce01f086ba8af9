// The records, the unfinished journeys and the bookmark, which the browser keeps between visits.
import json { Json }
import storage
import ../rules/grid { Wind }
import ../rules/journey { Journey }
import ../rules/records { Records }
import ../rules/tale { TaleId, keys_differ, stars_for }
import ./keyed_store { KeyedStore }

// A journey is kept as its winds, and played again on the next visit. So no saved text, whoever
// wrote it, can lead to a position that the rules don't.
pub data SavedJourney { tale: TaleId = :chapter(1), winds: List<Wind> = [] }
pub SavedJourney is Json

// The journey that was last played or chosen, in any tab, even if it has arrived.
live bookmark_slot = storage.slot("bookmark", SavedJourney {})
live records = storage.slot("records", Records {}, from_text: Records.read)

pub live bookmark = @bookmark_slot.value

pub fn stars_earned(tale: TaleId, par: Size) -> Int {
  @records.value.best(tale).map(winds => stars_for(winds, par)) else 0
}

pub const journey_prefix = "journey "

fn journey_key(tale: TaleId) -> Text { journey_prefix + tale.key() }

pub proof fn journey_keys_differ(a: TaleId, b: TaleId) {
  require a != b
  claim journey_key(a) != journey_key(b)

  keys_differ(a, b)
}

var journeys = KeyedStore<SavedJourney>.new(journey_prefix)
pub live has_unsaved = @journeys.unsaved.any((_, journey) => journey is not none)

fn read_journey(key: Str) -> SavedJourney? {
  claim if result is some(found) { journey_key(found.tale) == key }

  found = try @journeys.get(key)
  if journey_key(found.tale) == key { found } else { none }
}

// The winds of a crossing's unfinished journey, whichever tab played them.
pub fn winds_on(tale: TaleId) -> List<Wind> { read_journey(journey_key(tale))?.winds else [] }

// The winds used on each unfinished journey of a day or more.
pub fn unfinished() -> Map<TaleId, Int> {
  found = @journeys.keys().filter_map(key => read_journey(key))
  Map.of(found.filter(it => not it.winds.is_empty()), it => (it.tale, it.winds.size))
}

pub fn store_journey(tale: TaleId, journey: Journey) {
  // No other crossing's journey is written, and no record.
  claim before Storage.set(_, key, _) { key == journey_key(tale) }

  store_winds(tale, journey.winds_to_resume())
}

fn store_winds(tale: TaleId, winds: [Wind]) {
  @journeys.set(
    journey_key(tale),
    if winds.is_empty() { none } else { SavedJourney { tale, winds } },
  )
}

pub fn note_arrival(tale: TaleId, journey: Journey) {
  if journey.fate() == :arrived { @records.change(it => it.note(tale, journey)) }
}

pub fn store_and_bookmark(tale: TaleId, journey: Journey) {
  note_arrival(tale, journey)
  store_journey(tale, journey)
  @bookmark_slot.set(SavedJourney { tale, winds: journey.winds() })
}

// Nothing is left from which its journey or its record could come back.
pub fn forget(tale: TaleId) {
  @records.change(it => it.forget(tale))
  store_winds(tale, [])
  if @bookmark.tale == tale { @bookmark_slot.set(SavedJourney {}) }
}
