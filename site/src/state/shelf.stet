// The player's own crossings. Each is saved apart from the others, as a journey is.
import json { Json }
import ../rules/link
import ../rules/made { Made }
import ../rules/tale { TaleId }

// A crossing is saved as its link, and so is checked in the same way each time that it's read.
// The later it was first kept, the higher its rank.
data Entry { rank: Int, link: Text }
Entry is Json { is_saved = true }

pub const prefix = "crossing "

fn key_for(id: TaleId) -> Text { prefix + id.key() }

// What the browser wouldn't save, by key, still lasts until the page is closed. A removal is none.
var unsaved = Map<Text, Entry?>()
pub live has_unsaved = not @unsaved.is_empty()

fn entry_at(key: Str) -> Entry? {
  if @unsaved.get(key) is some(entry) { return entry }
  json.try_decode<Entry>(try Storage.get(:local, key))
}

fn entries() -> List<(Text, Entry)> {
  keys = Set.of(Storage.keys(:local).filter(key => key.starts_with(prefix)) + @unsaved.keys())
  keys.filter_map(key => entry_at(key).map(entry => (key, entry)))
}

// Working out a par takes a moment, so it's done once a visit for each saved link.
var opened = Map<Text, Made>()

fn read(key: Str, entry: Entry) -> Made? {
  claim if result is some(found) { key_for(found.id()) == key }

  found = copy @opened.get(entry.link) else (link.read(entry.link) catch _ { return none })
  @opened[entry.link] = found
  if key_for(found.id()) == key { found } else { none }
}

pub fn find(id: TaleId) -> Made? {
  // Whatever is saved, a journey or a record never gets another crossing than its own.
  claim if result is some(found) { found.id() == id }

  read(key_for(id), try entry_at(key_for(id)))
}

pub fn newest_first() -> List<Made> {
  oldest_first = entries().sorted_by(((_, entry)) => entry.rank)
  oldest_first.reversed().filter_map(((key, entry)) => read(key, entry))
}

// A crossing that's here already keeps its place, and only takes the title.
pub fn put(made: Made) {
  claim before Storage.set(_, key, _) { key == key_for(made.id()) }

  key = key_for(made.id())
  rank = entry_at(key)?.rank else next_rank()
  save(key, Entry { rank, link: link.write(made.title, made.crossing) })
}

// Only damage could make a rank so high that there's no next one.
fn next_rank() -> Int {
  entries().filter_map(((_, entry)) => entry.rank.checked_add(1)).max() else 1
}

fn save(key: Str, entry: Entry?) {
  if Storage.set(:local, key, entry.map(it => json.encode(it))) {
    _ = @unsaved.swap_remove(key)
  } else {
    @unsaved[key] = entry
  }
}

pub fn remove(id: TaleId) {
  claim before Storage.set(_, key, _) { key == key_for(id) }

  save(key_for(id), none)
}

pub fn has_lost(id: TaleId) -> Bool { id is :made(_) and entry_at(key_for(id)) is none }

pub fn save_again(id: TaleId) {
  claim before Storage.set(_, key, _) { key == key_for(id) }

  if copy @unsaved.get(key_for(id)) is some(entry) { save(key_for(id), entry) }
}
