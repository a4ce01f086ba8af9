// Values that each have their own key in the browser's storage, so that neither another tab's save
// nor damage to one of them can reach the rest.
import json { Json }

pub type KeyedStore<T: Json + Copy + Owned> {
  // Every key starts with this.
  prefix: Text,
  // What the browser wouldn't save still lasts until the page is closed. A removal is none.
  pub readonly unsaved: Map<Text, T?>,
}

pub fn KeyedStore.new(prefix: Str) -> KeyedStore<T> { KeyedStore { prefix, unsaved: Map() } }

// There's none for a value that can't be read.
pub fn KeyedStore.get(self, key: Str) -> T? {
  if @unsaved.get(key) is some(value) { return value }
  json.try_decode<T>(try Storage.get(:local, key))
}

// The keys that may have a value.
pub fn KeyedStore.keys(self) -> Set<Text> {
  Set.of(Storage.keys(:local).filter(key => key.starts_with(@prefix)) + @unsaved.keys())
}

pub fn KeyedStore.set(edit self, key: Str, value: T?) {
  if Storage.set(:local, key, value.map(it => json.encode(it))) {
    _ = @unsaved.swap_remove(key)
  } else {
    @unsaved[key] = value
  }
}
