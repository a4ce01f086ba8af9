// The player's own crossings.
import json { Json }
import ../rules/link
import ../rules/made { Made }
import ../rules/tale { TaleId }
import ./keyed_store { KeyedStore }

// A crossing is saved as its link, and so is checked in the same way each time that it's read.
// The later it was first kept, the higher its rank.
data Entry { rank: Int, link: Text }
Entry is Json { is_saved = true }

pub const prefix = "crossing "

fn key_for(id: TaleId) -> Text { prefix + id.key() }

var store = KeyedStore<Entry>.new(prefix)
pub live has_unsaved = not @store.unsaved.is_empty()

fn entries() -> List<(Text, Entry)> {
  @store.keys().filter_map(key => @store.get(key).map(entry => (key, entry)))
}

// Working out a par takes a moment, so it's done once a visit for each saved link.
var checked_links = Map<Text, Made>()

fn read(key: Str, entry: Entry) -> Made? {
  claim if result is some(found) { key_for(found.id()) == key }

  found = copy @checked_links.get(entry.link) else (link.read(entry.link) catch _ { return none })
  @checked_links[entry.link] = found
  if key_for(found.id()) == key { found } else { none }
}

pub fn find(id: TaleId) -> Made? {
  // Whatever is saved, a journey or a record never gets another crossing than its own.
  claim if result is some(found) { found.id() == id }

  read(key_for(id), try @store.get(key_for(id)))
}

pub fn newest_first() -> List<Made> {
  oldest_first = entries().sorted_by(((_, entry)) => entry.rank)
  oldest_first.reversed().filter_map(((key, entry)) => read(key, entry))
}

// A crossing that's here already keeps its place, and only takes the title.
pub fn put(made: Made) {
  claim before Storage.set(_, key, _) { key == key_for(made.id()) }

  key = key_for(made.id())
  rank = @store.get(key)?.rank else next_rank()
  @store.set(key, Entry { rank, link: link.write(made.title, made.crossing) })
}

// Only damage could make a rank so high that there's no next one.
fn next_rank() -> Int {
  entries().filter_map(((_, entry)) => entry.rank.checked_add(1)).max() else 1
}

pub fn remove(id: TaleId) {
  claim before Storage.set(_, key, _) { key == key_for(id) }

  @store.set(key_for(id), none)
}

pub fn has_lost(id: TaleId) -> Bool { id is :made(_) and @store.get(key_for(id)) is none }

pub fn save_again(id: TaleId) {
  claim before Storage.set(_, key, _) { key == key_for(id) }

  if copy @store.unsaved.get(key_for(id)) is some(entry) { @store.set(key_for(id), entry) }
}
